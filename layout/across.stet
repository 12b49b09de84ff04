// Bands that are read across each row in turn.

import ../columns { Item, Options }
import ./grid { Fit, Slot, Span }

// Fits as many of the first items as it can, in the most columns that hold that many. More columns
// never take more rows.
//
// It tries every count of columns, since items that fit in four columns needn't fit in three.
pub fn search(items: [Item], max_rows: Size, options: Options) -> Fit {
  in_first_row = reach(items, items.size, 1, options)
  var best = Fit { end: 0, line_size: 1 }
  for columns in reverse 1..=in_first_row {
    end = reach(items, columns, max_rows, options)
    if end > best.end { best = Fit { end, line_size: columns } }
    if end == items.size { break }
  }

  best
}

// Returns the position of the first item that doesn't fit, in rows of this many columns.
fn reach(items: [Item], columns: Size, max_rows: Size, options: Options) -> Size {
  var widths = List<Int>(), room = options.width + options.gap, row = 0, column = 0
  for index, item in items {
    if row == max_rows { return index }
    if column == widths.size {
      widths.push(0)
      room -= options.gap
    }

    growth = max(item.width - widths[column], 0)
    if growth > room { return index }
    widths[column] += growth
    room -= growth

    column += 1
    if column == columns {
      column = 0
      row += 1
    }
  }

  items.size
}

// Fills rows of this many columns, with a slot for each span until the rows run out. A span that's
// longer than what's left of a row starts the next.
pub fn slots(spans: [Span], columns: Size, max_rows: Size) -> List<Slot> {
  var placed = List<Slot>(), row = 0, column = 0
  for span in spans {
    if column > 0 and column + span > columns {
      row += 1
      column = 0
    }

    if row == max_rows { break }
    placed.push(Slot { row, column, span })
    column += span
  }

  placed
}
