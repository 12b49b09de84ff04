// Decides whether a grid with spills may replace the best one so far.

import ../columns { Item, Options }
import ./grid { Grid, Slot }
import ./invariants { are_placed, is_band, is_measured }
import ./rules { heads_entry }
import ./titles

pub type Verdict =
  | accepted(Grid)
  // Its only fault is that a spill is alone in its row, which narrower spans may mend.
  | needs_neighbors(Grid)
  | refused

// A grid of these slots, or of the first of them, is accepted if it does better than `best`, fits
// the width and wouldn't mislead a reader.
pub fn judge(best: Grid, run: [Item], slots: [Slot], options: Options) -> Verdict {
  proved require slots.size <= run.size and every i, slot in slots { slot.row <= i }
  claim if result is :needs_neighbors(found) { found.slots.size <= slots.size }
  claim if result is :accepted(found) {
    best.slots.size <= found.slots.size <= slots.size
      and is_measured(found, run, options)
      and every i, slot in found.slots { slot.span <= slots[i].span }
  }

  claim every max_rows: Size {
    if result is :accepted(found) and are_placed(slots, run, max_rows, options.direction) {
      is_band(found, run, max_rows, options)
    }
  }

  count = count_that_beats(best, run, slots, options) else return :refused
  found = grid.measure(run, slots[..count], options) else return :refused

  // A column with no item of its own would have no width, so a reader couldn't tell it from the
  // next.
  if not every_column_has_item(found) { return :refused }

  // Reading down, a spill that's alone in its row would look like a band of its own, below which
  // the columns start again.
  if options.direction is :down and not spills_have_neighbors(found) {
    return :needs_neighbors(found)
  }

  :accepted(found)
}

// How many of the slots to use, so as to hold more of the run than `best` does, or all of it in
// fewer rows. Returns none if they can't.
fn count_that_beats(best: Grid, run: [Item], slots: [Slot], options: Options) -> Size? {
  proved require slots.size <= run.size and every i, slot in slots { slot.row <= i }
  claim if result is some(count) {
    best.slots.size <= count <= slots.size and not heads_entry(run, count - 1)
  }

  if best.slots.size == run.size {
    if slots.size < run.size or slots.any(slot => slot.row + 1 >= best.rows) { return none }
    return slots.size
  }

  // Most tries can't take even one more item, so that's tested before bisecting.
  var low = best.slots.size + titles.rows_needed(run, best.slots.size), high = slots.size
  if low > high or grid.measure(run, slots[..low], options) is none { return none }
  while low < high {
    middle = (low + high + 1) / 2
    if grid.measure(run, slots[..middle], options) is none {
      high = middle - 1
    } else {
      low = middle
    }
  }

  titles.break_before(run, low)
}

// An item that spills counts for none of its columns.
fn every_column_has_item(found: Grid) -> Bool {
  proved require found.edges.size >= 1
  proved require every slot in found.slots { slot.column + slot.span < found.edges.size }

  var has_item = List.filled(found.edges.size - 1, false)
  for slot in found.slots {
    if slot.span == 1 { has_item[slot.column] = true }
  }

  not has_item.has(false)
}

fn spills_have_neighbors(found: Grid) -> Bool {
  proved require every slot in found.slots { slot.row < found.rows }
  claim if result { invariants.slot_spills_share_rows(found.slots) }

  slots = found.slots
  var counts = List.filled(found.rows, 0)
  for done, slot in slots {
    invariant every at in 0..done {
      counts[slots[at].row] <= 1 or any i in 0..done { i != at and slots[i].row == slots[at].row }
    }

    counts[slot.row] += 1
  }

  slots.all(slot => slot.span == 1 or counts[slot.row] >= 2)
}
