// From what holds of a finished sheet to what the package promises.

part of lemmas

// The layout that's made with spilling off keeps the same rules if it's returned with spilling on.
pub proof fn rules_ignore_spill(cells: [Cell], items: [Item], options: Options) {
  spec off = Options { ..options, spill: false }

  require rules.keeps_indents(cells, items, off) and rules.breaks_as_needed(cells, items, none, off)
  require rules.leaves_rows_for_repeats(cells, items, off)

  claim rules.keeps_indents(cells, items, options)
  claim rules.breaks_as_needed(cells, items, none, options)
  claim rules.leaves_rows_for_repeats(cells, items, options)
}

// What a finished layout says of one item's place. If it's wider than its indent leaves, its
// neighbors are in other bands, and so the rest are too.
pub proof fn at_its_left_edge(cells: [Cell], items: [Item], index: Int, options: Options) {
  require 0 <= index < items.size and cells.size == items.size
  require rules.keeps_indents(cells, items, options)
  require rules.breaks_as_needed(cells, items, none, options)
    or rules.are_bulky_apart(cells, items, options)
  require every j in 0..cells.size {
    every i in 0..j { rules.precedes(cells[i], cells[j], options) }
  }

  spec edge = rules.left_edge(items, index, options)
  claim cells[index].offset >= edge and (cells[index].column > 0 or cells[index].offset == edge)
  claim if items[index].width > rules.width_left(items, index, options) {
    every i, other in cells { i == index or other.band != cells[index].band }
  }
}

// In blocks, a title's neighbors are in other bands, and so the rest are too.
pub proof fn titles_apart(cells: [Cell], items: [Item], bulky_over: Size?, options: Options) {
  require cells.size == items.size and rules.breaks_as_needed(cells, items, bulky_over, options)
  require rules.are_own_rows_plain(cells, items, bulky_over, options)
  require every j in 0..cells.size {
    every i in 0..j { rules.precedes(cells[i], cells[j], options) }
  }

  claim if options.sections is not :flowing { rules.are_titles_apart(cells, items, options.width) }
}

pub proof fn free_rows_have_titles(cells: [Cell], items: [Item], options: Options) {
  require rules.leaves_rows_for_repeats(cells, items, options)
  claim invariants.can_fill_free_rows(cells, items)
}

// If the repeats go in the rows that a sheet left for them, they're just the ones that are needed.
pub proof fn repeats_fill_rows(screens: [Screen], cells: [Cell], items: [Item], options: Options) {
  require rules.leaves_rows_for_repeats(cells, items, options)
  require invariants.repeats_in_free_rows(screens, cells, items)

  claim rules.repeats_as_needed(screens, cells, items, options)
}

// An entry's title is either on the entry's screen, or on an earlier one and so repeated.
pub proof fn under_title(
  screens: [Screen],
  cells: [Cell],
  items: [Item],
  at: Int,
  index: Int,
  options: Options,
) {
  require 0 <= at < index < items.size and cells.size == items.size
  require not items[index].is_title and rules.is_title_of(items, at, index)
  require options.sections is :repeated_titles
    and rules.are_titles_apart(cells, items, options.width)
  require rules.lists_every_cell(screens, cells) and rules.lists_only_cells(screens, cells)
  require rules.repeats_as_needed(screens, cells, items, options) and rules.shows_repeats(screens)
  require rules.leaves_rows_for_repeats(cells, items, options)
  require every j in 0..cells.size {
    every i in 0..j { rules.precedes(cells[i], cells[j], options) }
  }

  claim rules.is_under_title(screens[cells[index].screen], cells[index].row, at, items)

  (title, cell) = (cells[at], cells[index])
  screen = screens[cell.screen]
  prove every i, other in cells {
    if items[i].is_title and other.screen == cell.screen {
      if i <= at {
        other.screen == title.screen and other.row <= title.row
      } else {
        other.row > cell.row
      }
    }
  }

  if title.screen == cell.screen {
    prove title.row < cell.row
    prove every i, other in cells {
      if other.screen == title.screen and other.row == title.row { i == at }
    }

    prove screen.repeated_title is none or title.row > 0
    prove every i in screen.rows[title.row] { i == at }
    prove screen.rows[title.row].size == 1
  } else {
    first = cells.find_where(other => other.screen == cell.screen) else index
    prove at < first <= index and rules.opens_screen(cells, first)
    prove screen.repeated_title is some(repeated) and repeated == at
    prove cell.row > 0
  }
}

// With no height and nothing that stands alone, there's just one band.
pub proof fn one_band_is_shortest(cells: [Cell], items: [Item], options: Options) {
  require cells.size == items.size and options.height is none and rules.is_run(items, options)
  require rules.leaves_rows_for_repeats(cells, items, options)
  require invariants.skips_nothing(cells) and every cell in cells { cell.screen == 0 }
  require rules.breaks_as_needed(cells, items, none, options)
    and are_bands_best(cells, items, none, options)
  claim rules.is_shortest(cells, items, options)

  if cells.size > 0 {
    prove rules.can_share_rows(items, 0, items.size, none, options)
    prove rules.is_whole_band(cells, 0, cells.size)
    prove is_best_band(cells[0..cells.size], items, 0, none, options)
  }
}

// If one row could hold all the items, the first band is that row.
pub proof fn one_row_is_best(cells: [Cell], items: [Item], options: Options) {
  require cells.size == items.size >= 1
    and invariants.skips_nothing(cells)
    and rules.leaves_rows_for_repeats(cells, items, options)
    and are_bands_best(cells, items, none, options)
  require every j in 0..cells.size {
    every i in 0..j { rules.precedes(cells[i], cells[j], options) }
  }

  require fits(items, 0, items.size, 1, options)
    and rules.can_share_rows(items, 0, items.size, none, options)
  claim rows_taken(cells) == 1

  end = cells.find_where(cell => cell.band != cells[0].band) else cells.size
  prove is_best_band(cells[0..end], items, 0, none, options)
  prove end == cells.size and every cell in cells { cell.row == 0 and cell.screen == 0 }
  rows_of_band([], cells, 0, 0)
}
