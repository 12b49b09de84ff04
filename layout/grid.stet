// Sizes the columns of a band, once each of its items has a row and a column.

import ../columns { Item, Options }
import ./invariants { are_plain, is_measured, is_tight, plain_edge, slots_fit }
import ./lemmas

pub type Span = Size where it >= 1

// An item's place, which takes `span` columns from `column` on.
pub data Slot { row: Size, column: Size, span: Span }

// What a search found: the items before `end` fit, with this many in each column (down) or row
// (across).
pub data Fit { end: Size, line_size: Size }

pub data Grid {
  slots: List<Slot>,
  rows: Size,
  // The offset of each column, and then the offset that one more would have.
  edges: List<Int>,
}

// Makes each column as narrow as its items allow. Returns none if they're still too wide together.
// An item that spans several columns widens the last of them, if they aren't enough for it.
pub fn measure(items: [Item], wanted: [Slot], options: Options) -> Grid? {
  proved require wanted.size <= items.size and every i, slot in wanted { slot.row <= i }
  claim if result is some(grid) {
    is_measured(grid, items, options)
      and grid.slots.size == wanted.size
      and every i, slot in grid.slots {
        slot.row == wanted[i].row
          and slot.column == wanted[i].column
          and slot.span <= wanted[i].span
      }
  }

  claim if result is some(grid) and are_plain(wanted) { is_tight(grid, items, options.gap) }
  spec should_fit = are_plain(wanted) and slots_fit(wanted, items, 0, options)
  claim if should_fit { result is not none }

  var rows = 0, columns = 0
  for done, slot in wanted {
    invariant every i in 0..done { wanted[i].row < rows and wanted[i].column < columns }
    invariant rows == 0 or any i in 0..done { wanted[i].row + 1 == rows }

    rows = max(rows, slot.row + 1)
    columns = max(columns, slot.column + 1)
  }

  // Past the last column, there are no neighbors to spill across.
  slots = wanted.map(slot => Slot { ..slot, span: min(slot.span, columns - slot.column) })

  var ending_in = List.filled(columns, List<Size>())
  for index, slot in slots {
    invariant every i in 0..index { ending_in[slots[i].column + slots[i].span - 1].has(i) }
    invariant every column, indexes in ending_in {
      every i in indexes {
        i < slots.size and slots[i].column + slots[i].span - 1 == column
      }
    }

    ending_in[slot.column + slot.span - 1].push(index)
  }

  var edges: List<Int> = [0]
  for column, indexes in ending_in {
    invariant edges.size == column + 1 and edges[0] == 0
    invariant every each in edges { 0 <= each <= options.width + options.gap }
    invariant every j in 0..edges.size {
      every i in 0..j { edges[i] <= edges[j] }
    }

    invariant every i, slot in slots {
      if slot.column + slot.span <= column {
        edges[slot.column] + items[i].width + options.gap <= edges[slot.column + slot.span]
      }
    }

    // A column is only as wide as some item makes it.
    invariant every at in 0..column {
      edges[at + 1] == edges[at] or any i, slot in slots {
        slot.column + slot.span == at + 1
          and edges[slot.column] + items[i].width + options.gap == edges[at + 1]
      }
    }

    invariant if should_fit {
      edges[column] <= plain_edge(wanted, items, column, options.gap)
    }

    var edge = edges[column]
    for done, index in indexes {
      invariant edge >= edges[column]
      invariant if should_fit { edge <= plain_edge(wanted, items, column + 1, options.gap) }
      invariant edge == edges[column] or any i in indexes[..done] {
        edges[slots[i].column] + items[i].width + options.gap == edge
      }

      invariant every i in indexes[..done] {
        i < slots.size
          and slots[i].column <= column
          and edges[slots[i].column] + items[i].width + options.gap <= edge
      }

      edge = max(edge, edges[slots[index].column] + items[index].width + options.gap)
    }

    if edge > options.width + options.gap { return none }
    edges.push(edge)
  }

  Grid { slots, rows, edges }
}
