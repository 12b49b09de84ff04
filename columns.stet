// Arranges short items in as few rows as a width allows, with each column only as wide as it needs.
//
// The caller measures the items, in any whole unit such as terminal cells or pixels, and draws
// them.

pub module

import ./layout/across
import ./layout/down
import ./layout/grid { Grid, Span }
import ./layout/rules {
  is_shortest, are_titles_kept, fits, has_room, heads_entry, is_band, is_directly_below, is_run,
  precedes,
}
import ./layout/sheet as sheets { Sheet }
import ./layout/spill { Usual }
import ./layout/titles

pub data Item { width: Size, is_title: Bool = false }

pub fn entry(width: Size) -> Item { Item { width } }

// A section's title. If an entry follows it, that entry goes directly below it, on the same screen.
pub fn title(width: Size) -> Item { Item { width, is_title: true } }

// The order in which a band is read: down each column, or across each row.
pub type Direction = down | across

pub type Height = Size where it >= 1

pub data Options {
  width: Size,
  // The least space between neighbors in a row.
  gap: Size = 2,
  direction: Direction = :down,
  // The most rows on a screen. With none, everything goes on one screen.
  height: Height? = none,
  // Lets a rare, very long item take several columns, if that makes the listing shorter. Such an
  // item is over twice the median width, and among the widest tenth.
  spill: Bool = false,
}

// Where one item goes. Everything counts from 0.
pub data Cell {
  screen: Size,
  // A band is a stack of rows that share their columns. An item that has a row to itself is a band
  // of its own, so it ends the band above it. Bands are counted through all the screens.
  band: Size,
  // The row on its screen.
  row: Size,
  column: Size,
  // How many columns the item takes, which is 1 unless it spills.
  span: Size,
  // The distance from the left edge.
  offset: Size,
  // The room that the item has, which is the width of the columns that it takes.
  width: Size,
  // The item is wider than the whole space, so the caller has to cut it or let it overflow.
  is_too_wide: Bool,
}

pub data Screen {
  // The positions of the items in each row, from left to right, which is how a terminal draws them.
  rows: List<List<Size>>,
}

pub data Layout {
  // One for each item, in the items' order.
  cells: List<Cell>,
  screens: List<Screen>,
}

// The height is 1, so the title at this position can't be on a screen with its first entry.
pub data ScreenTooShort { title: Size }

ScreenTooShort is Shown {
  fn text(self) -> Text {
    "a height of 1 leaves no room for an entry below the title at position {@title}"
  }
}

// Gives each item a cell. It can only fail if the height is 1 and there are titles.
pub fn arrange(items: [Item], options: Options) -> Layout fails ScreenTooShort {
  claim fails == (options.height == 1 and any index in 0..items.size { heads_entry(items, index) })
  claim if succeeds { result.cells.size == items.size }
  claim if succeeds {
    every index, cell in result.cells { has_room(cell, items[index], options) }
  }

  claim if succeeds {
    every j in 0..items.size {
      every i in 0..j { precedes(result.cells[i], result.cells[j], options) }
    }
  }

  claim if succeeds { are_titles_kept(result.cells, items) }
  claim if succeeds and options.height is some(height) {
    every cell in result.cells { cell.row < height }
  }

  claim if succeeds and options.height is none {
    every cell in result.cells { cell.screen == 0 }
  }

  // `plain_grid` claims the same of each band, where there are several.
  claim if succeeds and not options.spill and options.height is none and is_run(items, options) {
    is_shortest(result.cells, items, options)
  }

  if options.height == 1 {
    for index in 0..items.size {
      if titles.has_entry(items, index) { fail ScreenTooShort { title: index } }
    }
  }

  var sheet = fill_sheet(items, none, options)
  if options.spill and spill.find_usual(widths_in_columns(items, options)) is some(usual) {
    // A screen that gains from a spill changes what the next one starts with, which could cost more
    // than it saved. So the listings are compared as wholes.
    spilled = fill_sheet(items, usual, options)
    if spilled.is_shorter_than(sheet) { sheet = spilled }
  }

  Layout { screens: screens_of(sheet.cells), cells: sheet.cells }
}

// Nothing spills if `usual` is none.
fn fill_sheet(items: [Item], usual: Usual?, options: Options) -> Sheet {
  proved require options.height != 1
    or every index in 0..items.size { not heads_entry(items, index) }
  claim result.options == options and result.cells.size == items.size and result.holds(items)
  claim if usual is none and options.height is none and is_run(items, options) {
    is_shortest(result.cells, items, options)
  }

  var sheet = Sheet.new(options), start = 0
  while start < items.size {
    invariant sheet.options == options and sheet.cells.size == start and sheet.holds(items)
    invariant if usual is none and options.height is none and is_run(items, options) {
      if start == 0 {
        sheet.top == 0
      } else {
        start == items.size and is_shortest(sheet.cells, items, options)
      }
    }

    if is_lone(items, start, options) {
      sheet.add_lone(items)
      start += 1
      continue
    }

    var end = start + 1
    while end < items.size and not is_lone(items, end, options) { end += 1 }

    add_run(edit sheet, items, end, usual)
    start = end
  }

  sheet
}

// Whether this item gets a row to itself.
fn is_lone(items: [Item], index: Size, options: Options) -> Bool {
  items[index].width > options.width or titles.needs_own_row(items, index, options)
}

fn widths_in_columns(items: [Item], options: Options) -> List<Size> {
  var widths = List<Size>()
  for index, item in items {
    if not is_lone(items, index, options) { widths.push(item.width) }
  }

  widths
}

// Adds the next items up to `end`, which may share rows, as one band on each screen that they
// reach.
fn add_run(edit sheet: Sheet, items: [Item], end: Size, usual: Usual?) {
  proved require sheet.cells.size <= end <= items.size and sheet.holds(items)
  proved require is_run(items[sheet.cells.size..end], sheet.options)
    and not heads_entry(items, end - 1)
  proved require sheet.options.height != 1
    or every index in 0..items.size { not heads_entry(items, index) }
  claim sheet.options == old sheet.options and sheet.cells.size == end and sheet.holds(items)
  spec is_only_band = usual is none
    and old sheet.options.height is none
    and old sheet.cells.size == 0
    and old sheet.top == 0
    and end == items.size
  claim if is_only_band { is_shortest(sheet.cells, items, sheet.options) }

  options = sheet.options
  first = sheet.cells.size
  run = items[first..end]
  next_wider = down.find_next_wider(run)
  while sheet.cells.size < end {
    invariant sheet.options == options and first <= sheet.cells.size <= end and sheet.holds(items)
    invariant if is_only_band {
      if sheet.cells.size == 0 {
        sheet.top == 0
      } else {
        sheet.cells.size == end and is_shortest(sheet.cells, items, options)
      }
    }

    start = sheet.cells.size - first
    sheet.make_room(items)
    max_rows = sheet.rows_left() else (run.size - start)
    var band = plain_grid(run, next_wider, start, max_rows, options)
    if usual is some(widths) {
      band = spill.improve(run[start..], band, max_rows, widths, options)
    }

    prove is_band(band, items[sheet.cells.size..], max_rows, options)
    sheet.add_grid(items, band, max_rows)
    if sheet.cells.size < end { sheet.next_screen() }
  }
}

// The grid without spills that holds the most items from `start` on, in the fewest rows.
fn plain_grid(
  run: [Item],
  next_wider: [Int],
  start: Size,
  max_rows: Size,
  options: Options,
) -> Grid {
  proved require start < run.size and is_run(run, options) and down.are_links(run, next_wider)
  proved require max_rows >= if heads_entry(run, start) { 2 } else { 1 }
  claim is_band(result, run[start..], max_rows, options) and result.slots.size >= 1
  claim if max_rows >= run.size - start { result.slots.size == run.size - start }
  claim every rows in 1..=max_rows {
    every end in start + result.slots.size..=run.size {
      if fits(run, start, end, rows, options) {
        end == start + result.slots.size and rows >= result.rows
      }
    }
  }

  slots = match options.direction {
    :down => {
      fit = down.search(run, next_wider, start, max_rows, options)
      spec needed = if heads_entry(run, start) { 2 } else { 1 }
      prove rules.fits_down(run, start, start + needed, needed, options.width, options.gap)
      prove if max_rows >= run.size - start { fit.end == run.size } by {
        prove rules.fits_down(run, start, run.size, run.size - start, options.width, options.gap)
      }

      proof down.one_row_has_no_titles(run, start, fit.end, options.width, options.gap)
      down.slots(run[start..], List.filled(fit.end - start, Span(1)), fit.line_size)
    }
    :across => {
      fit = across.search(run[start..], max_rows, options)
      prove rules.fits_across(run[start..], 1, 1, max_rows, options)
      prove if max_rows >= run.size - start { fit.end == run.size - start } by {
        prove rules.column_width(run[start..], run.size - start, 1, 0) <= options.width by {
          across.no_wider_than_items(run[start..], run.size - start, options.width)
        }

        prove rules.fits_across(run[start..], run.size - start, 1, max_rows, options)
      }

      across.slots(List.filled(fit.end, Span(1)), fit.line_size, max_rows)
    }
  }

  grid.measure(run[start..], slots, options) else panic("the search found that these items fit")
}

// In either direction, the items of a row come in the order of their offsets.
fn screens_of(cells: [Cell]) -> List<Screen> {
  var screens = List<Screen>()
  for index, cell in cells {
    screens.grow_to(cell.screen + 1, Screen { rows: [] })
    edit rows = screens[cell.screen].rows
    rows.grow_to(cell.row + 1, [])
    rows[cell.row].push(index)
  }

  screens
}
