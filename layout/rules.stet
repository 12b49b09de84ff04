// The terms that the claims are written in. They're never compiled, and share nothing with the
// code.

import ../columns { Item, Options }

pub spec fn heads_entry(items: [Item], index: Int) -> Bool {
  0 <= index and index + 1 < items.size and items[index].is_title and not items[index + 1].is_title
}

// The widest of the items in `start..end`.
pub spec fn widest(items: [Item], start: Int, end: Int) -> Int {
  claim result >= 0
  claim if 0 <= start and end <= items.size {
    (every index in start..end { items[index].width <= result })
      and (result == 0 or any index in start..end { items[index].width == result })
  }

  if start < 0 or end <= start or end > items.size { return 0 }
  max(widest(items, start, end - 1), items[end - 1].width)
}

// Whether the items in `start..end` fit in `room`, dealt down columns of this many rows. A title
// can't end a column unless its section is empty, so it starts the next.
pub spec fn fits_down(items: [Item], start: Int, end: Int, rows: Int, room: Int, gap: Int) -> Bool {
  decreases end - start

  if start >= end { return true }
  foot = min(start + rows, end)
  next = if heads_entry(items, foot - 1) { foot - 1 } else { foot }
  width = widest(items, start, next)
  next > start and width <= room and fits_down(items, next, end, rows, room - width - gap, gap)
}

// The widest item in one column, when the first `count` items are dealt across rows.
pub spec fn column_width(items: [Item], count: Int, columns: Int, column: Int) -> Int {
  claim result >= 0

  if count <= 0 or count > items.size or columns <= 0 { return 0 }
  above = column_width(items, count - 1, columns, column)
  if (count - 1) % columns == column { max(above, items[count - 1].width) } else { above }
}

// The widths of the first `used` columns, added up.
pub spec fn total_width(items: [Item], count: Int, columns: Int, used: Int) -> Int {
  if used <= 0 { return 0 }
  total_width(items, count, columns, used - 1) + column_width(items, count, columns, used - 1)
}

// Whether the first `count` items fit in this many rows, dealt across this many columns.
pub spec fn fits_across(
  items: [Item],
  count: Int,
  columns: Int,
  rows: Int,
  options: Options,
) -> Bool {
  used = min(count, columns)
  count <= rows * columns
    and total_width(items, count, columns, used) + (used - 1) * options.gap <= options.width
}
