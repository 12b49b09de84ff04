// Bands that are read down each column in turn.

import ../columns { Item, Options }
import ./grid { Fit, Slot, Span }
import ./titles

// Fits as many items as it can from `start` on, in the fewest rows that hold that many.
//
// It tries every count of rows. Bisecting would miss some, since items that fit in four rows
// needn't fit in five. So would going by the count of columns, since 6 + 4 items may fit where
// 5 + 5 don't.
pub fn search(
  items: [Item],
  next_wider: [Int],
  start: Size,
  max_rows: Size,
  options: Options,
) -> Fit {
  var best = Fit { end: start, line_size: 1 }
  for rows in 1..=max_rows {
    end = reach(items, next_wider, start, rows, options)
    if end > best.end { best = Fit { end, line_size: rows } }
    if end == items.size { break }
  }

  best
}

// For each item, the position of the next one that's wider, or the count of items if none is. These
// links lead to a column's widest item in a few steps, however tall the column is.
pub fn find_next_wider(items: [Item]) -> List<Int> {
  var next_wider = List.filled(items.size, items.size)
  for index in reverse 0..items.size {
    var next = index + 1
    while next < items.size and items[next].width <= items[index].width { next = next_wider[next] }
    next_wider[index] = next
  }

  next_wider
}

// Returns the position of the first item that doesn't fit, in columns of this many rows.
fn reach(items: [Item], next_wider: [Int], start: Size, rows: Size, options: Options) -> Size {
  var top = start, room: Int = options.width
  while top < items.size {
    end = titles.break_before(items, min(top + rows, items.size))
    if end == top { return top }

    var at = top, widest = 0
    while at < end {
      if items[at].width > room { return titles.break_before(items, at) }
      widest = max(widest, items[at].width)
      at = next_wider[at]
    }

    room -= widest + options.gap
    top = end
  }

  items.size
}

// Fills columns of this many rows, with a slot for each span. It passes over a cell that an item
// to the left spills across, and over one where a title's entry couldn't go below it.
pub fn slots(items: [Item], spans: [Span], rows: Size) -> List<Slot> {
  var placed = List<Slot>(), row = 0, column = 0
  var first_free_column = List.filled(rows, 0)
  for index, span in spans {
    needed = titles.rows_needed(items, index)
    if needed > rows { break }

    while row + needed > rows or first_free_column[row..row + needed].any(free => free > column) {
      row += 1
      if row >= rows {
        row = 0
        column += 1
      }
    }

    placed.push(Slot { row, column, span })
    first_free_column[row] = column + span
    row += 1
  }

  placed
}
