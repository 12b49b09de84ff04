// Terms that only the proofs inside the package need. Those of its promises are in rules.stet. Like
// them, these are never compiled, and share nothing with the code.

import ../columns { Cell, Direction, Item, Options, Screen }
import ./grid { Grid, Slot, Span }
import ./rules {
  has_section, has_title_before, heads_entry, is_title_of, opens_screen, stands_alone,
}

// --- Where slots go ---

// Slot `a` is read before slot `b`, and doesn't run into it.
pub spec fn slot_precedes(a: Slot, b: Slot, direction: Direction) -> Bool {
  (if a.row == b.row { a.column + a.span <= b.column }) and match direction {
    :down => a.column < b.column or (a.column == b.column and a.row < b.row)
    :across => a.row <= b.row
  }
}

// No slot goes in a row until the row above it has one.
pub spec fn slots_skip_no_row(slots: [Slot]) -> Bool {
  every j, slot in slots {
    slot.row <= j and (slot.row == 0 or any i in 0..j { slots[i].row + 1 == slot.row })
  }
}

// The slots are for the first items. They start at the top left, go in order, stay within the rows,
// skip none and put each title directly above its entry, if that has a slot.
pub spec fn are_placed(slots: [Slot], items: [Item], max_rows: Int, direction: Direction) -> Bool {
  slots.size <= items.size
    and (slots.size == 0 or (slots[0].row == 0 and slots[0].column == 0))
    and (every slot in slots { slot.row < max_rows })
    and slots_skip_no_row(slots)
    and (every j in 0..slots.size {
      every i in 0..j { slot_precedes(slots[i], slots[j], direction) }
    })
    and every i in 1..slots.size {
      if heads_entry(items, i - 1) {
        slots[i].row == slots[i - 1].row + 1 and slots[i].column == slots[i - 1].column
      }
    }
}

// Nothing spills, and no column is left empty.
pub spec fn are_plain(slots: [Slot]) -> Bool {
  every slot in slots {
    slot.span == 1 and (slot.column == 0 or any left in slots { left.column + 1 == slot.column })
  }
}

// Each slot is below the one before, unless the column is too full for it and a title's entry.
pub spec fn are_dealt_down(slots: [Slot], items: [Item], rows: Int) -> Bool {
  every i in 1..slots.size {
    (above, slot) = (slots[i - 1], slots[i])
    if above.row + (if heads_entry(items, i) { 2 } else { 1 }) < rows {
      slot.row == above.row + 1 and slot.column == above.column
    } else {
      slot.row == 0 and slot.column == above.column + 1
    }
  }
}

// Each slot that spans several columns has another slot in its row.
pub spec fn slot_spills_share_rows(slots: [Slot]) -> Bool {
  opaque

  every index, slot in slots {
    slot.span == 1 or any i, other in slots { i != index and other.row == slot.row }
  }
}

// A title takes one column, and so does an entry that's no wider than `limit`.
pub spec fn only_long_slots_spill(limit: Int, slots: [Slot], items: [Item]) -> Bool {
  slots.size <= items.size and every i, slot in slots {
    slot.span == 1 or (items[i].width > limit and not items[i].is_title)
  }
}

// --- Grids whose columns are sized ---

// Each slot has room for its item and a gap, and the columns go from left to right within the
// width.
pub spec fn is_measured(grid: Grid, items: [Item], options: Options) -> Bool {
  edges = grid.edges
  grid.slots.size <= items.size
    and edges.size >= 1
    and edges[0] == 0
    and (grid.rows == 0 or any slot in grid.slots { slot.row + 1 == grid.rows })
    and (every edge in edges { 0 <= edge <= options.width + options.gap })
    and (every j in 0..edges.size {
      every i in 0..j { edges[i] <= edges[j] }
    })
    and every i, slot in grid.slots {
      slot.row < grid.rows
        and slot.column + slot.span < edges.size
        and edges[slot.column] + items[i].width + options.gap <= edges[slot.column + slot.span]
    }
}

// The widest of the items whose slots start in this column.
pub spec fn widest_in(slots: [Slot], items: [Item], column: Int) -> Int {
  claim result >= 0
  claim if slots.size <= items.size {
    (every i, slot in slots { slot.column != column or items[i].width <= result })
      and (result == 0
        or any i, slot in slots { slot.column == column and items[i].width == result })
  }

  if slots.size == 0 or slots.size > items.size { return 0 }
  last = slots.size - 1
  above = widest_in(slots[..last], items, column)
  if slots[last].column == column { max(above, items[last].width) } else { above }
}

// Where a column starts, if those before it are each as wide as their widest item.
pub spec fn plain_edge(slots: [Slot], items: [Item], column: Int, gap: Int) -> Int {
  if column <= 0 { return 0 }
  plain_edge(slots, items, column - 1, gap) + widest_in(slots, items, column - 1) + gap
}

// The slots from `start` on end within the width, if nothing spills.
pub spec fn slots_fit(slots: [Slot], items: [Item], start: Int, options: Options) -> Bool {
  every i, slot in slots {
    i < start
      or plain_edge(slots, items, slot.column + 1, options.gap) <= options.width + options.gap
  }
}

// Nothing spills, and each column has an item that fills it.
pub spec fn is_tight(grid: Grid, items: [Item], gap: Int) -> Bool {
  opaque

  grid.slots.size <= items.size and are_plain(grid.slots) and every slot in grid.slots {
    slot.column + 1 < grid.edges.size and any i, other in grid.slots {
      other.column == slot.column
        and grid.edges[slot.column] + items[i].width + gap == grid.edges[slot.column + 1]
    }
  }
}

// The grid can go on a screen as a band: it's placed and measured, and doesn't end between a title
// and its entry. Reading down, no spill is alone in its row.
pub spec fn is_band(grid: Grid, items: [Item], max_rows: Int, options: Options) -> Bool {
  are_placed(grid.slots, items, max_rows, options.direction)
    and is_measured(grid, items, options)
    and grid.rows <= max_rows
    and not heads_entry(items, grid.slots.size - 1)
    and (options.direction is :across or slot_spills_share_rows(grid.slots))
}

// The grid is a band that holds at least the items of `best`, none in more columns than its span.
pub spec fn may_replace(
  grid: Grid,
  best: Grid,
  items: [Item],
  spans: [Span],
  max_rows: Int,
  options: Options,
) -> Bool {
  is_band(grid, items, max_rows, options)
    and best.slots.size <= grid.slots.size <= spans.size
    and every i, slot in grid.slots { slot.span <= spans[i] }
}

// --- Sheets and screens, as they're filled ---

// A screen has room for a title above its entry, if any title has one. `arrange` fails otherwise.
pub spec fn is_tall_enough(items: [Item], options: Options) -> Bool {
  options.height != 1 or every index in 0..items.size { not heads_entry(items, index) }
}

// In blocks, an item has a title before it just if it's after `first_title`. No other item is.
pub spec fn are_indented_after(first_title: Int, items: [Item], options: Options) -> Bool {
  opaque

  every index in 0..items.size {
    (index > first_title) == (options.sections is not :flowing and has_title_before(items, index))
  }
}

// No cell goes on a screen until the one before it has a cell. After a screen's first cell, none
// starts a row until the one above has a cell.
pub spec fn skips_nothing(cells: [Cell]) -> Bool {
  opaque

  every j, cell in cells {
    (if j == 0 { cell.screen == 0 } else { cell.screen <= cells[j - 1].screen + 1 })
      and (opens_screen(cells, j) or any i in 0..j {
        cells[i].screen == cell.screen and cells[i].row <= cell.row <= cells[i].row + 1
      })
  }
}

// A title takes one column, and so does an entry that stands alone or is no wider than `limit`.
pub spec fn only_long_cells_spill(
  limit: Int,
  cells: [Cell],
  items: [Item],
  options: Options,
) -> Bool {
  cells.size <= items.size and every i, cell in cells {
    cell.span == 1
      or (cell.span > 1
        and items[i].width > limit
        and not items[i].is_title
        and not stands_alone(items, i, none, options))
  }
}

// If a screen's first cell isn't in row 0, it's in row 1 and has a title that could go above it.
pub spec fn can_fill_free_rows(cells: [Cell], items: [Item]) -> Bool {
  opaque

  every index, cell in cells {
    if opens_screen(cells, index) and cell.row > 0 { cell.row == 1 and has_section(items, index) }
  }
}

// A screen repeats the title of its first item just if that item isn't in row 0, and then no item
// is.
pub spec fn repeats_in_free_rows(screens: [Screen], cells: [Cell], items: [Item]) -> Bool {
  every index, cell in cells {
    cell.screen < screens.size
      and if screens[cell.screen].repeated_title is some(at) {
        cell.row > 0 and (not opens_screen(cells, index) or is_title_of(items, at, index))
      } else {
        cell.row == 0 or not opens_screen(cells, index)
      }
  }
}
