// Bands that are read across each row in turn.

import ../columns { Item, Options }
import ./grid { Slot }

// Returns the most columns that hold the items, none of which may be too wide. More columns never
// take more rows.
//
// It tries every count of columns, since items that fit in four columns needn't fit in three.
pub fn most_columns(items: [Item], options: Options) -> Size {
  in_first_row = reach(items, items.size, options)
  for columns in reverse 2..=in_first_row {
    if reach(items, columns, options) == items.size { return columns }
  }

  1
}

// Returns the position of the first item that doesn't fit, in rows of this many columns.
fn reach(items: [Item], columns: Size, options: Options) -> Size {
  var widths = List<Int>(), room = options.width + options.gap, column = 0
  for index, item in items {
    if column == widths.size {
      widths.push(0)
      room -= options.gap
    }

    growth = max(item.width - widths[column], 0)
    if growth > room { return index }
    widths[column] += growth
    room -= growth
    column = if column + 1 == columns { 0 } else { column + 1 }
  }

  items.size
}

// Fills rows of this many columns.
pub fn slots(items: [Item], columns: Size) -> List<Slot> {
  List.filled_by(items.size, index => Slot { row: index / columns, column: index % columns })
}
