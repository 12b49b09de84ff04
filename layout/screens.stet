// Lists the items in each row of each screen, once they all have their cells.

import ../columns { Cell, Item, Screen }
import ./invariants
import ./rules

// In either direction, the items of a row come in the order of their offsets.
pub fn screens_of(cells: [Cell], items: [Item]) -> List<Screen> {
  proved require cells.size == items.size and invariants.skips_nothing(cells)
  proved require every j in 0..cells.size {
    every i in 0..j { cells[i].screen <= cells[j].screen }
  }

  proved require invariants.can_fill_free_rows(cells, items)

  claim rules.shows_repeats(result) and invariants.repeats_in_free_rows(result, cells, items)
  claim rules.lists_every_cell(result, cells) and rules.lists_only_cells(result, cells)
  claim rules.has_no_blanks(result) and result.size == rules.screens_taken(cells)
  claim rules.row_count(result) == rules.rows_taken(cells)

  var screens = List<Screen>(), last_title: Size? = none
  for index, cell in cells {
    invariant if last_title is some(at) {
      rules.is_title_of(items, at, index)
    } else {
      every i in 0..index { not items[i].is_title }
    }

    invariant invariants.repeats_in_free_rows(screens, cells[..index], items)
    invariant rules.lists_every_cell(screens, cells[..index])
    invariant rules.lists_only_cells(screens, cells[..index])
    invariant rules.has_no_blanks(screens) and screens.size == rules.screens_taken(cells[..index])
    invariant rules.row_count(screens) == rules.rows_taken(cells[..index])

    spec is_listed = cell.screen < screens.size and cell.row < screens[cell.screen].rows.size
    prove if cell.screen < screens.size and screens[cell.screen].repeated_title is not none {
      cell.row > 0
    }

    prove rules.is_row_taken(cells[..index], cell.screen, cell.row) == is_listed by {
      prove if is_listed {
        cells[screens[cell.screen].rows[cell.row][0]].row == cell.row
      }
    }

    if items[index].is_title { last_title = index }
    if cell.screen == screens.size {
      // A sheet only starts a screen below row 0 to leave that row for a repeat.
      screens.push(
        if cell.row > 0 and last_title is some(at) {
          Screen { rows: [[at]], repeated_title: at }
        } else {
          Screen { rows: [] }
        }
      )
    }

    edit rows = screens[cell.screen].rows
    rows.grow_to(cell.row + 1, [])
    rows[cell.row].push(index)
  }

  screens
}
