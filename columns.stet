// Arranges short items in as few rows as a width allows, with each column only as wide as it needs.
//
// The caller measures the items, in any whole unit such as terminal cells or pixels, and draws
// them.

pub module

must not panic
must terminate
must be proved

import ./layout/choice { plain_sheet, try_spilling }
import ./layout/flow { fill_sheet }
import ./layout/lemmas
import ./layout/listing as listings { Listing }
import ./layout/rarity
import ./layout/rules { are_titles_kept, has_room, heads_entry, is_run, is_shortest, precedes }
import ./layout/screens { screens_of }
import ./layout/titles

pub data Item { width: Size, is_title: Bool = false }

pub fn entry(width: Size) -> Item { Item { width } }

// A section's title. If an entry follows it, that entry is in the row below it, on the same screen.
pub fn title(width: Size) -> Item { Item { width, is_title: true } }

// The order in which a band is read: down each column, or across each row.
pub type Direction = down | across

// How sections are laid out. An entry's section is that of the nearest title before it.
pub type Sections =
  // Reading down, sections run on through the columns. Reading across, they're blocks.
  | flowing
  // Each title has a row to itself, and its entries have columns of their own below it.
  | blocks
  // Blocks, and a screen that opens in the middle of a section shows its title again in row 0.
  | repeated_titles

pub type Height = Size where it >= 1

pub data Options {
  width: Size,
  // The least space between neighbors in a row.
  gap: Size = 2,
  direction: Direction = :down,
  // The most rows on a screen. With none, everything goes on one screen.
  height: Height? = none,
  // Lets a rare, very long entry take several columns, if that makes the listing shorter. Such an
  // item is over twice the median width, and among the widest tenth. Those that are also over half
  // of `width`, even titles, each get a row to themselves instead, if that's shorter still.
  spill: Bool = false,
  sections: Sections = :flowing,
  // In blocks, how far a section's entries are set in from the left edge. One that's too wide for
  // that has a row to itself, and is set in as far as it can be. Flowing sections ignore this.
  indent: Size = 0,
}

// Where one item goes. Everything counts from 0.
pub data Cell {
  screen: Size,
  // A band is a stack of rows that share their columns. An item that has a row to itself is a band
  // of its own, so it ends the band above it. Bands are counted through all the screens.
  band: Size,
  // The row on its screen.
  row: Size,
  column: Size,
  // How many columns the item takes, which is 1 unless it spills.
  span: Size,
  // The distance from the left edge of the whole space, which includes any indent.
  offset: Size,
  // The room that the item has, which is the width of the columns that it takes.
  width: Size,
  // The item is wider than the whole space, so the caller has to cut it or let it overflow.
  is_too_wide: Bool,
}

pub data Screen {
  // The positions of the items in each row, from left to right, which is how a terminal draws them.
  rows: List<List<Size>>,
  // The position of the title that's shown again as the whole of row 0, if any is. It's drawn by
  // the offset, width and flag of its one cell, which is on an earlier screen.
  repeated_title: Size? = none,
}

pub data Layout {
  // One for each item, in the items' order.
  cells: List<Cell>,
  screens: List<Screen>,
}

// The height is 1, so the title at this position can't be on a screen with its first entry.
pub data ScreenTooShort { title: Size }

ScreenTooShort is Shown {
  fn text(self) -> Text {
    "a height of 1 leaves no room for an entry below the title at position {@title}"
  }
}

// Gives each item a cell. It can only fail if the height is 1 and there are titles.
pub fn arrange(items: [Item], options: Options) -> Layout fails ScreenTooShort {
  claim never panics
  claim terminates
  claim fails == (options.height == 1 and any index in 0..items.size { heads_entry(items, index) })
  claim if fails ScreenTooShort { title: at } {
    heads_entry(items, at) and every index in 0..at { not heads_entry(items, index) }
  }

  // Each item has room, in its order.
  claim if succeeds { result.cells.size == items.size }
  claim if succeeds {
    every index, cell in result.cells { has_room(cell, items[index], options) }
  }

  claim if succeeds {
    every j in 0..items.size {
      every i in 0..j { precedes(result.cells[i], result.cells[j], options) }
    }
  }

  claim if succeeds { rules.are_aligned(result.cells) }
  claim if succeeds { are_titles_kept(result.cells, items, options) }
  claim if succeeds { rules.keeps_indents(result.cells, items, options) }
  claim if succeeds and options.sections is not :flowing {
    rules.are_titles_apart(result.cells, items, options.width)
  }

  claim if succeeds { rules.only_rare_and_long_spill(result.cells, items, options) }
  claim if succeeds and options.direction is :down { rules.spills_share_rows(result.cells) }
  claim if succeeds {
    every index, cell in result.cells { cell.span == 1 or not items[index].is_title }
  }

  // Bands and screens end only where they have to. With spilling on, either all of the bulky items
  // have their own rows or none does.
  claim if succeeds {
    rules.breaks_as_needed(result.cells, items, none, options)
      or (options.spill and rules.are_bulky_apart(result.cells, items, options))
  }

  claim if succeeds and options.height is some(height) {
    every cell in result.cells { cell.row < height }
  }

  claim if succeeds and options.height is none {
    every cell in result.cells { cell.screen == 0 }
  }

  // The screens show the same listing as the cells.
  claim if succeeds { rules.lists_every_cell(result.screens, result.cells) }
  claim if succeeds { rules.lists_only_cells(result.screens, result.cells) }
  claim if succeeds {
    rules.goes_left_to_right(result.screens, result.cells, options.gap)
  }

  claim if succeeds { rules.has_no_blanks(result.screens) }

  // A title is repeated on just the screens that need it, in a row that the cells leave for it.
  claim if succeeds {
    rules.repeats_as_needed(result.screens, result.cells, items, options)
  }

  claim if succeeds { rules.shows_repeats(result.screens) }
  claim if succeeds { rules.leaves_rows_for_repeats(result.cells, items, options) }

  // With spilling off, no width and no row is wasted.
  claim if succeeds and not options.spill { rules.wastes_no_width(result.cells, items, options) }
  claim if succeeds and not options.spill {
    rules.are_bands_best(result.cells, items, none, options)
  }

  claim if succeeds and not options.spill and options.height is none and is_run(items, options) {
    is_shortest(result.cells, items, options)
  }

  // With spilling on, it would never be shorter to just give the bulky items their own rows.
  claim if succeeds and options.spill and rules.has_bulky(items, options) {
    any limit: Size {
      apart = Listing.new(items, options).with_bulky_over(limit)
      rules.sets_bulky_apart(limit, items, options)
        and not rules.is_shorter(fill_sheet(apart, none).cells, result.cells)
    }
  }

  // Nor would it be shorter to keep the spills that were found, with those rows or without.
  claim if succeeds and options.spill {
    listing = Listing.new(items, options)
    if rarity.find_usual(listing.shared_widths()) is some(usual) {
      not rules.is_shorter(fill_sheet(listing, usual).cells, result.cells)
        and if listing.bulky_limit(usual) is some(limit) {
          apart = listing.with_bulky_over(limit)
          not rules.is_shorter(fill_sheet(apart, usual).cells, result.cells)
        }
    }
  }

  // `spilling_never_lengthens` follows from these.
  claim if succeeds { result.screens == screens_of(result.cells, items) }
  claim if succeeds {
    rules.row_count(result.screens) == rules.rows_taken(result.cells)
  }

  claim if succeeds { result.screens.size == rules.screens_taken(result.cells) }
  claim if succeeds { plain_sheet(items, options) returns _ }
  claim if succeeds and plain_sheet(items, options) returns plain {
    result.cells == plain.cells or (options.spill and rules.is_shorter(result.cells, plain.cells))
  }

  if options.height == 1 {
    for index in 0..items.size {
      if titles.has_entry(items, index) { fail ScreenTooShort { title: index } }
    }
  }

  var sheet = plain_sheet(items, options)
  prove if not options.spill and options.height is none and is_run(items, options) {
    is_shortest(sheet.cells, items, options)
  } by {
    lemmas.one_band_is_shortest(sheet.cells, items, options)
  }

  proof lemmas.rules_ignore_spill(sheet.cells, items, options)
  if options.spill { try_spilling(edit sheet, items, options) }

  // Without this, the proof needs a long search.
  proof lemmas.free_rows_have_titles(sheet.cells, items, options)

  screens = screens_of(sheet.cells, items)
  proof lemmas.titles_apart(sheet.cells, items, sheet.bulky_over, sheet.options)
  proof lemmas.repeats_fill_rows(screens, sheet.cells, items, options)
  Layout { screens, cells: sheet.cells }
}

// Turning spilling on either changes nothing, or saves a row or a screen and adds neither.
pub proof fn spilling_never_lengthens(items: [Item], options: Options) {
  claim if arrange(items, Options { ..options, spill: false }) returns plain
      and arrange(items, Options { ..options, spill: true }) returns spilled {
    rows_saved = rules.row_count(plain.screens) - rules.row_count(spilled.screens)
    screens_saved = plain.screens.size - spilled.screens.size
    spilled == plain or (rows_saved >= 0 and screens_saved >= 0 and rows_saved + screens_saved > 0)
  }
}

// With repeated titles, a reader who looks up from any entry, at `index`, first finds the title of
// its section, at `at`, on the same screen.
pub proof fn entry_is_under_its_title(items: [Item], options: Options, index: Size, at: Size) {
  require options.sections is :repeated_titles
  require index < items.size and not items[index].is_title and rules.is_title_of(items, at, index)
  claim if arrange(items, options) returns layout {
    cell = layout.cells[index]
    rules.is_under_title(layout.screens[cell.screen], cell.row, at, items)
  }

  if arrange(items, options) returns layout {
    lemmas.under_title(layout.screens, layout.cells, items, at, index, options)
  }
}

// In blocks, an entry, at `index`, is set in from its title, at `at`. The indent never cuts an
// entry or pushes it over the right edge: one that's too wide for it ends at that edge, in a band
// of its own.
pub proof fn entry_is_set_in(items: [Item], options: Options, index: Size, at: Size) {
  require options.sections is not :flowing
  require index < items.size and not items[index].is_title and rules.is_title_of(items, at, index)
  claim if arrange(items, options) returns layout {
    (cell, width) = (layout.cells[index], items[index].width)
    layout.cells[at].offset == 0
      and if options.indent + width <= options.width {
        cell.offset >= options.indent and (cell.column > 0 or cell.offset == options.indent)
      } else if width <= options.width {
        not cell.is_too_wide
          and cell.offset + width == options.width
          and (width == 0
            or every i, other in layout.cells { i == index or other.band != cell.band })
      } else {
        cell.offset == 0 and cell.width == options.width
      }
  }

  if arrange(items, options) returns layout {
    prove rules.is_indented(items, index, options)
    lemmas.at_its_left_edge(layout.cells, items, index, options)
  }
}

// A repeat is never alone on a screen, and never makes one taller than the height.
pub proof fn repeats_fit_on_their_screens(items: [Item], options: Options) {
  claim if arrange(items, options) returns layout {
    every number, screen in layout.screens {
      (any cell in layout.cells { cell.screen == number })
        and if options.height is some(height) { screen.rows.size <= height }
    }
  }

  if arrange(items, options) returns layout {
    prove every number, screen in layout.screens {
      last_row = screen.rows.size - 1
      cell = layout.cells[screen.rows[last_row][0]]
      cell.screen == number and cell.row == last_row
    }
  }
}

// Entries that fit side by side are never spread over more rows, whatever the other options are.
// Unlike the claims on the fewest rows, this doesn't rest on what counts as a grid.
pub proof fn one_row_if_all_fit(items: [Item], options: Options) {
  require items.size >= 1 and every item in items { not item.is_title }
  require items.sum(item => item.width + options.gap) <= options.width + options.gap
  claim if arrange(items, options) returns layout { rules.row_count(layout.screens) == 1 }

  plain = Options { ..options, spill: false }
  lemmas.side_by_side_fit(items, plain)
  if plain_sheet(items, options) returns sheet { lemmas.one_row_is_best(sheet.cells, items, plain) }
}
