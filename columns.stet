// Arranges short items in as few rows as a width allows, with each column only as wide as it needs.
//
// The caller measures the items, in any whole unit such as terminal cells or pixels, and draws
// them.

pub module

import ./layout/across
import ./layout/down
import ./layout/grid { Grid }

pub data Item { width: Size }

pub fn entry(width: Size) -> Item { Item { width } }

// The order in which a band is read: down each column, or across each row.
pub type Direction = down | across

pub data Options {
  width: Size,
  // The least space between neighbors in a row.
  gap: Size = 2,
  direction: Direction = :down,
}

// Where one item goes. Rows, columns and bands count from 0.
pub data Cell {
  // A band is a stack of rows that share their columns. An item that has a row to itself is a band
  // of its own, so it ends the band above it.
  band: Size,
  row: Size,
  column: Size,
  // The distance from the left edge.
  offset: Size,
  // The room that the item has, which is the width of its column.
  width: Size,
  // The item is wider than the whole space, so the caller has to cut it or let it overflow.
  is_too_wide: Bool,
}

pub data Layout {
  // One for each item, in the items' order.
  cells: List<Cell>,
}

pub fn arrange(items: [Item], options: Options) -> Layout {
  var sheet = Sheet {}, start = 0
  while start < items.size {
    if items[start].width > options.width {
      sheet.add_lone(items[start], options)
      start += 1
      continue
    }

    var end = start + 1
    while end < items.size and items[end].width <= options.width { end += 1 }
    sheet.add_grid(tightest_grid(items[start..end], options), options)
    start = end
  }

  Layout { cells: take sheet.cells }
}

fn tightest_grid(items: [Item], options: Options) -> Grid {
  slots = match options.direction {
    :down => down.slots(items, down.fewest_rows(items, options))
    :across => across.slots(items, across.most_columns(items, options))
  }

  grid.measure(items, slots, options) else panic("the search found that these items fit")
}

// The cells so far, and where the next band goes.
type Sheet { cells: List<Cell> = [], band: Size = 0, top: Size = 0 }

fn Sheet.add_lone(edit self, item: Item, options: Options) {
  @cells.push(Cell {
    band: @band,
    row: @top,
    column: 0,
    offset: 0,
    width: min(item.width, options.width),
    is_too_wide: item.width > options.width,
  })

  @band += 1
  @top += 1
}

fn Sheet.add_grid(edit self, band: Grid, options: Options) {
  for slot in band.slots {
    offset = band.edges[slot.column]
    @cells.push(Cell {
      band: @band,
      row: @top + slot.row,
      column: slot.column,
      offset,
      width: band.edges[slot.column + 1] - options.gap - offset,
      is_too_wide: false,
    })
  }

  @band += 1
  @top += band.rows
}
