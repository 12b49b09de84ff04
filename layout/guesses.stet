// Says what the search for spills should try: how many items, in what spans, and in how many rows
// or columns.

import ../columns { Item, Options }
import ./grid { Span }
import ./rarity { Usual, may_spill }

// A column is never guessed so narrow that an item of average width would cover more than this
// many.
const max_columns_per_item = 32

// Rounding a span up adds at most one column to it.
const max_average_span = max_columns_per_item + 1

// Each try takes a pass over the items, so only the counts of rows or columns up to this are all
// tried. Larger ones are about one part in this many apart, which is 3%.
const spread_precision = 32

// The most items that these rows could hold, if no space were wasted.
pub fn most_items(run: [Item], rows: Size, options: Options) -> Size {
  claim result <= run.size
  claim if rows == 0 {
    every item in run[..result] { item.width == 0 }
  }

  var room: i128 = rows * (options.width + options.gap)
  for index, item in run {
    invariant room >= 0
      and if rows == 0 {
        room == 0 and every i in 0..index { run[i].width == 0 }
      }

    room -= item.width + options.gap
    if room < 0 { return index }
  }

  run.size
}

// The fewest rows that could hold these items, if no space were wasted.
pub fn least_rows(items: [Item], options: Options) -> Size {
  proved require options.width >= 1 and every item in items { item.width <= options.width }

  Size((area_of(items, options) - 1) / (options.width + options.gap) + 1)
}

// The items' widths added up, each with a gap.
fn area_of(items: [Item], options: Options) -> i128 {
  proved require every item in items { item.width <= options.width }
  claim result == items.sum(item => item.width + options.gap)
  claim 0 <= result <= items.size * (options.width + options.gap)

  var area: i128 = 0
  for item in items { area += item.width + options.gap }

  area
}

// Spans are chosen before the columns are sized, so they rest on a guess at a column's width.
pub fn column_widths(usual: Usual) -> List<Size> {
  var widths: List<Size> = [usual.widest, (usual.widest + usual.median) / 2, usual.median]
  widths.dedup()
  widths
}

// The columns that each item would take, if they were all of this width.
pub fn spans_for(items: [Item], usual: Usual, column_width: Size, options: Options) -> List<Span> {
  proved require items.size >= 1 and options.width >= 1
  proved require every item in items { item.width <= options.width }
  claim result.size == items.size
  claim every i, span in result { span == 1 or may_spill(items[i], usual) }

  // A try passes over every cell that's spanned, so their count mustn't grow with the unit.
  claim result.sum() <= max_average_span * items.size

  // There can't be more columns than items, so a narrower guess would only make empty ones.
  by_count = (options.width + options.gap).ceil_div(items.size)

  // If most items are blank and there's no gap, a guess can be as narrow as the unit allows. So
  // none is under a fixed share of the average item.
  area = area_of(items, options)
  by_area = Int((area - 1) / (max_columns_per_item * items.size) + 1)
  pitch = max(column_width + options.gap, max(by_count, by_area))
  prove pitch >= 1 and pitch * items.size >= options.width + options.gap
  prove area <= pitch * max_columns_per_item * items.size

  var spans = List<Span>()
  for index, item in items {
    invariant (spans.sum() - index) * pitch <= items[..index].sum(each => each.width + options.gap)

    span = if may_spill(item, usual) { Span((item.width + options.gap).ceil_div(pitch)) } else { 1 }
    spans.push(span)
  }

  spans
}

// The counts of rows or columns to try, from `low` to `high`, with both ends.
pub fn spread(low: Size, high: Size) -> List<Size> {
  claim every size in result { size <= high }

  var sizes = List<Size>(), size: Int = low
  while size < high {
    sizes.push(size)
    size += 1 + size / spread_precision
  }

  if low <= high { sizes.push(high) }
  sizes
}
