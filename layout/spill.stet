// Lets rare, very long items spill across their neighbors. This is a heuristic: it tries a spread
// of grids, and keeps one only if it beats the grid without spills.

import ../columns { Item, Options }
import ./across
import ./down
import ./grid { Grid, Slot, Span }
import ./invariants { is_band, only_long_slots_spill }
import ./lemmas
import ./rules { is_rare_and_long }
import ./verdict as verdicts { judge }

// The usual widths of a listing's items. An entry that's wider than `widest` may spill.
pub data Usual { median: Size, widest: Size }

// An item is unusual if it's over twice the median width, and among the widest tenth. Returns none
// if no item is.
pub fn find_usual(take widths: List<Size>) -> Usual? {
  claim if (old widths).size >= 2 {
    every width in old widths {
      is_rare_and_long(width, old widths) == (result is some(usual) and width > usual.widest)
    }
  }

  claim result is none or (old widths).size >= 2

  if widths.size < 2 { return none }
  widths.sort()
  median = widths[(widths.size - 1) / 2]
  limit = max(2 * median, widths[widths.size - 1 - widths.size.ceil_div(10)])
  prove every width in widths { is_rare_and_long(width, widths) == (width > limit) } by {
    lemmas.ranks(widths, (widths.size - 1) / 2, width)
    lemmas.ranks(widths, widths.size - 1 - widths.size.ceil_div(10), width)
  }

  count = widths.partition_point(width => width <= limit)
  if count == widths.size { none } else { Usual { median, widest: widths[count - 1] } }
}

// A title never spills, since it would stand over the entries of other sections.
fn may_spill(item: Item, usual: Usual) -> Bool { item.width > usual.widest and not item.is_title }

// Returns a grid that holds more of the run than `plain` does, or all of it in fewer rows. If it
// finds none, it returns `plain`.
pub fn improve(
  run: [Item],
  take plain: Grid,
  max_rows: Size,
  usual: Usual,
  options: Options,
) -> Grid {
  proved require is_band(plain, run, max_rows, options) and plain.slots.size >= 1
  proved require rules.is_run(run, options)
    and only_long_slots_spill(usual.widest, plain.slots, run)
  claim is_band(result, run, max_rows, options) and result.slots.size >= (old plain).slots.size
  claim only_long_slots_spill(usual.widest, result.slots, run)

  rows = if plain.slots.size == run.size { plain.rows - 1 } else { max_rows }
  items = run[..most_items(run, rows, options)]
  if items.size < plain.slots.size or not items.any(item => may_spill(item, usual)) { return plain }

  // Some item here has a width, so the rows that hold it aren't empty.
  prove rows >= 1 and options.width >= 1 and items.size >= 1
  prove every item in items { item.width <= options.width }

  // Spans are chosen before the columns are sized, so they rest on a guess at a column's width.
  var guesses: List<Size> = [usual.widest, (usual.widest + usual.median) / 2, usual.median]
  guesses.dedup()

  fewest_rows = if items.size == run.size { least_rows(items, options) } else { rows }
  spec plain_size = plain.slots.size
  var best = plain
  for guess in guesses {
    invariant only_long_slots_spill(usual.widest, best.slots, run)
    invariant is_band(best, run, max_rows, options) and best.slots.size >= plain_size

    spans = spans_for(items, usual, guess, options)
    match options.direction {
      :down => for size in spread(fewest_rows, rows) {
        // Without these, the proof needs a long search.
        invariant only_long_slots_spill(usual.widest, best.slots, run)
        invariant is_band(best, run, max_rows, options) and best.slots.size >= plain_size

        if try_down(best, run, spans, size, options) is some(found) { best = found }
        if best.slots.size == run.size and best.rows <= size { break }
      }
      :across => {
        all_spans = spans.sum(span => i128(span))
        most_columns = Size(min(all_spans / max(fewest_rows - 1, 1), items.size))
        for size in spread(plain.slots.size.ceil_div(rows), most_columns) {
          invariant only_long_slots_spill(usual.widest, best.slots, run)
          invariant is_band(best, run, max_rows, options) and best.slots.size >= plain_size

          slots = across.slots(spans, size, rows)
          if judge(best, run, slots, options) is :accepted(found) { best = found }
        }
      }
    }
  }

  best
}

// The most items that these rows could hold, if no space were wasted.
fn most_items(run: [Item], rows: Size, options: Options) -> Size {
  claim result <= run.size
  claim if rows == 0 {
    every item in run[..result] { item.width == 0 }
  }

  var room: i128 = rows * (options.width + options.gap)
  for index, item in run {
    invariant room >= 0
      and if rows == 0 {
        room == 0 and every i in 0..index { run[i].width == 0 }
      }

    room -= item.width + options.gap
    if room < 0 { return index }
  }

  run.size
}

// The fewest rows that could hold these items, if no space were wasted.
fn least_rows(items: [Item], options: Options) -> Size {
  proved require options.width >= 1 and every item in items { item.width <= options.width }

  Size((area_of(items, options) - 1) / (options.width + options.gap) + 1)
}

// The items' widths added up, each with a gap.
fn area_of(items: [Item], options: Options) -> i128 {
  proved require every item in items { item.width <= options.width }
  claim result == items.sum(item => item.width + options.gap)
  claim 0 <= result <= items.size * (options.width + options.gap)

  var area: i128 = 0
  for item in items { area += item.width + options.gap }

  area
}

fn spans_for(items: [Item], usual: Usual, column_width: Size, options: Options) -> List<Span> {
  proved require items.size >= 1 and options.width >= 1
  proved require every item in items { item.width <= options.width }
  claim result.size == items.size
  claim every i, span in result { span == 1 or may_spill(items[i], usual) }

  // A try passes over every cell that's spanned, so their count mustn't grow with the unit.
  claim result.sum() <= 33 * items.size

  // There can't be more columns than items, so a narrower guess would only make empty ones.
  by_count = (options.width + options.gap).ceil_div(items.size)

  // If most items are blank and there's no gap, a guess can be as narrow as the unit allows. So
  // none is under a 32nd of the average item.
  area = area_of(items, options)
  by_area = Int((area - 1) / (32 * items.size) + 1)
  pitch = max(column_width + options.gap, max(by_count, by_area))
  prove pitch >= 1 and pitch * items.size >= options.width + options.gap
  prove area <= pitch * 32 * items.size

  var spans = List<Span>()
  for index, item in items {
    invariant (spans.sum() - index) * pitch <= items[..index].sum(each => each.width + options.gap)

    span = if may_spill(item, usual) { Span((item.width + options.gap).ceil_div(pitch)) } else { 1 }
    spans.push(span)
  }

  spans
}

// Numbers from `low` to `high`, with both ends. Each try takes a pass over the items, so from 32 on
// they're about 3% apart.
fn spread(low: Size, high: Size) -> List<Size> {
  claim every size in result { size <= high }

  var sizes = List<Size>(), size: Int = low
  while size < high {
    sizes.push(size)
    size += 1 + size / 32
  }

  if low <= high { sizes.push(high) }
  sizes
}

// Deals the spans down columns of this many rows. If that leaves a spill alone in its row, it deals
// them once more, with room for a neighbor.
fn try_down(best: Grid, run: [Item], spans: [Span], rows: Size, options: Options) -> Grid? {
  proved require spans.size <= run.size and options.direction is :down
  claim if result is some(found) {
    is_band(found, run, rows, options)
      and best.slots.size <= found.slots.size <= spans.size
      and every i, slot in found.slots { slot.span <= spans[i] }
  }

  var verdict = judge(best, run, down.slots(run, spans, rows), options)
  if verdict is :needs_neighbors(refused) {
    narrowed = leave_neighbors(spans, refused.slots)
    verdict = judge(best, run, down.slots(run, narrowed, rows), options)
  }

  if take verdict is :accepted(found) { found } else { none }
}

// Narrows each span in the first column, so that it stops before the last column that reaches its
// row.
//
// The other columns can be left alone, since a spill there has the first column's item to its left.
// Only a title that moves on from the foot of the first column leaves a row without one. If a spill
// is alone there, `judge` refuses the grid again.
fn leave_neighbors(spans: [Span], slots: [Slot]) -> List<Span> {
  proved require slots.size <= spans.size
  claim result.size == spans.size and every i, span in result { span <= spans[i] }

  var narrowed = copy spans
  last = slots.last() else return narrowed
  for index, slot in slots {
    if slot.column > 0 { break }
    last_column = if slot.row <= last.row { last.column } else { last.column - 1 }
    narrowed[index] = min(spans[index], max(last_column, 1))
  }

  narrowed
}
