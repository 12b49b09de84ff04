// Sizes the columns of a band, once each of its items has a row and a column.

import ../columns { Item, Options }

pub data Slot { row: Size, column: Size }

// What a search found: the items before `end` fit, with this many in each column (down) or row
// (across).
pub data Fit { end: Size, line_size: Size }

pub data Grid {
  slots: List<Slot>,
  rows: Size,
  // The offset of each column, and then the offset that one more would have.
  edges: List<Int>,
}

// Makes each column as narrow as its items allow. Returns none if they're still too wide together.
pub fn measure(items: [Item], take slots: List<Slot>, options: Options) -> Grid? {
  var rows = 0, columns = 0
  for slot in slots {
    rows = max(rows, slot.row + 1)
    columns = max(columns, slot.column + 1)
  }

  var widths = List.filled(columns, 0)
  for index, slot in slots {
    widths[slot.column] = max(widths[slot.column], items[index].width)
  }

  var edges: List<Int> = [0]
  for column, width in widths {
    if edges[column] + width > options.width { return none }
    edges.push(edges[column] + width + options.gap)
  }

  Grid { slots, rows, edges }
}
