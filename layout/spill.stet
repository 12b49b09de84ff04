// Lets rare, very long items spill across their neighbors. This is a heuristic: it tries a spread
// of grids, and keeps one only if it beats the grid without spills.

import ../columns { Item, Options }
import ./across
import ./down
import ./grid { Grid, Slot, Span }
import ./guesses
import ./invariants { is_band, may_replace, only_long_slots_spill }
import ./rarity { Usual, may_spill }
import ./rules
import ./verdict as verdicts { judge }

// The grids that are worth trying. One with fewer items or more rows wouldn't beat the grid without
// spills. Fewer rows than the most are only tried if they might hold the whole run.
data Bounds { fewest_items: Size, fewest_rows: Size, most_rows: Size }

// Returns a grid that holds more of the run than `plain` does, or all of it in fewer rows. If it
// finds none, it returns `plain`.
pub fn improve(
  run: [Item],
  take plain: Grid,
  max_rows: Size,
  usual: Usual,
  options: Options,
) -> Grid {
  proved require is_band(plain, run, max_rows, options) and plain.slots.size >= 1
  proved require rules.is_run(run, options)
    and only_long_slots_spill(usual.widest, plain.slots, run)
  claim is_band(result, run, max_rows, options) and result.slots.size >= (old plain).slots.size
  claim only_long_slots_spill(usual.widest, result.slots, run)

  rows = if plain.slots.size == run.size { plain.rows - 1 } else { max_rows }
  items = run[..guesses.most_items(run, rows, options)]
  if items.size < plain.slots.size or not items.any(item => may_spill(item, usual)) { return plain }

  // Some item here has a width, so the rows that hold it aren't empty.
  prove rows >= 1 and options.width >= 1 and items.size >= 1
  prove every item in items { item.width <= options.width }

  bounds = Bounds {
    fewest_items: plain.slots.size,
    fewest_rows: if items.size == run.size { guesses.least_rows(items, options) } else { rows },
    most_rows: rows,
  }

  var best = plain
  for column_width in guesses.column_widths(usual) {
    invariant only_long_slots_spill(usual.widest, best.slots, run)
    invariant is_band(best, run, max_rows, options) and best.slots.size >= bounds.fewest_items

    spans = guesses.spans_for(items, usual, column_width, options)
    match options.direction {
      :down => search_down(edit best, run, spans, bounds, options)
      :across => search_across(edit best, run, spans, bounds, options)
    }
  }

  best
}

// Tries columns of more and more rows, and keeps each grid that's the best so far.
fn search_down(edit best: Grid, run: [Item], spans: [Span], bounds: Bounds, options: Options) {
  proved require spans.size <= run.size and options.direction is :down
  claim best == old best or may_replace(best, old best, run, spans, bounds.most_rows, options)

  for rows in guesses.spread(bounds.fewest_rows, bounds.most_rows) {
    invariant best == old best or may_replace(best, old best, run, spans, bounds.most_rows, options)

    if try_down(best, run, spans, rows, options) is some(found) { best = found }
    if best.slots.size == run.size and best.rows <= rows { break }
  }
}

// Tries rows of more and more columns, and keeps each grid that's the best so far.
fn search_across(edit best: Grid, run: [Item], spans: [Span], bounds: Bounds, options: Options) {
  proved require spans.size <= run.size and options.direction is :across
  proved require rules.is_run(run, options) and bounds.most_rows >= 1
  claim best == old best or may_replace(best, old best, run, spans, bounds.most_rows, options)

  all_spans = spans.sum(span => i128(span))
  fewest_columns = bounds.fewest_items.ceil_div(bounds.most_rows)
  most_columns = Size(min(all_spans / max(bounds.fewest_rows - 1, 1), spans.size))
  for count in guesses.spread(fewest_columns, most_columns) {
    slots = across.slots(spans, count, bounds.most_rows)
    if judge(best, run, slots, options) is :accepted(found) { best = found }
  }
}

// Deals the spans down columns of this many rows. If that leaves a spill alone in its row, it deals
// them once more, with room for a neighbor.
fn try_down(best: Grid, run: [Item], spans: [Span], rows: Size, options: Options) -> Grid? {
  proved require spans.size <= run.size and options.direction is :down
  claim if result is some(found) { may_replace(found, best, run, spans, rows, options) }

  var verdict = judge(best, run, down.slots(run, spans, rows), options)
  if verdict is :needs_neighbors(refused) {
    narrowed = leave_neighbors(spans, refused.slots)
    verdict = judge(best, run, down.slots(run, narrowed, rows), options)
  }

  if take verdict is :accepted(found) { found } else { none }
}

// Narrows each span in the first column, so that it stops before the last column that reaches its
// row.
//
// The other columns can be left alone, since a spill there has the first column's item to its left.
// Only a title that moves on from the foot of the first column leaves a row without one. If a spill
// is alone there, `judge` refuses the grid again.
fn leave_neighbors(spans: [Span], slots: [Slot]) -> List<Span> {
  proved require slots.size <= spans.size
  claim result.size == spans.size and every i, span in result { span <= spans[i] }

  var narrowed = copy spans
  last = slots.last() else return narrowed
  for index, slot in slots {
    if slot.column > 0 { break }
    last_column = if slot.row <= last.row { last.column } else { last.column - 1 }
    narrowed[index] = min(spans[index], max(last_column, 1))
  }

  narrowed
}
