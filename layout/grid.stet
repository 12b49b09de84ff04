// Sizes the columns of a band, once each of its items has a row and a column.

import ../columns { Item, Options }

pub type Span = Size where it >= 1

// An item's place, which takes `span` columns from `column` on.
pub data Slot { row: Size, column: Size, span: Span }

// What a search found: the items before `end` fit, with this many in each column (down) or row
// (across).
pub data Fit { end: Size, line_size: Size }

pub data Grid {
  slots: List<Slot>,
  rows: Size,
  // The offset of each column, and then the offset that one more would have.
  edges: List<Int>,
}

// Makes each column as narrow as its items allow. Returns none if they're still too wide together.
// An item that spans several columns widens the last of them, if they aren't enough for it.
pub fn measure(items: [Item], wanted: [Slot], options: Options) -> Grid? {
  var rows = 0, columns = 0
  for slot in wanted {
    rows = max(rows, slot.row + 1)
    columns = max(columns, slot.column + 1)
  }

  // Past the last column, there are no neighbors to spill across.
  slots = wanted.map(slot => Slot { ..slot, span: min(slot.span, columns - slot.column) })

  var ending_in = List.filled(columns, List<Size>())
  for index, slot in slots { ending_in[slot.column + slot.span - 1].push(index) }

  var edges: List<Int> = [0]
  for column, indexes in ending_in {
    var edge = edges[column]
    for index in indexes {
      edge = max(edge, edges[slots[index].column] + items[index].width + options.gap)
    }

    if edge > options.width + options.gap { return none }
    edges.push(edge)
  }

  Grid { slots, rows, edges }
}
