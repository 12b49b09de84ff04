// The terms that the package's promises, in columns.stet, are written in. They're never compiled,
// and share nothing with the code.

import ../columns { Cell, Item, Options, Screen }

// --- Room and order ---

// The cell is within the width. It has room for its item, or else is flagged and has all there is.
pub spec fn has_room(cell: Cell, item: Item, options: Options) -> Bool {
  cell.offset + cell.width <= options.width
    and cell.is_too_wide == (item.width > options.width)
    and min(item.width, options.width) <= cell.width
}

// Cell `a` is read before cell `b`. If they share a row, there's a gap between them and neither is
// flagged.
pub spec fn precedes(a: Cell, b: Cell, options: Options) -> Bool {
  if a.screen != b.screen { return a.screen < b.screen and a.band < b.band }
  if a.band != b.band { return a.band < b.band and a.row < b.row }
  if a.is_too_wide or b.is_too_wide { return false }
  if a.row == b.row {
    return a.column + a.span <= b.column and a.offset + a.width + options.gap <= b.offset
  }

  match options.direction {
    :across => a.row < b.row
    :down => if a.column == b.column {
      a.offset == b.offset and a.row < b.row
    } else {
      a.column < b.column and a.offset <= b.offset
    }
  }
}

// In a band, cells that start in the same column start at the same offset, and those that end in
// the same column end at the same offset.
pub spec fn are_aligned(cells: [Cell]) -> Bool {
  every a in cells {
    every b in cells {
      if a.band == b.band {
        (if a.column == b.column { a.offset == b.offset })
          and if a.column + a.span == b.column + b.span { a.offset + a.width == b.offset + b.width }
      }
    }
  }
}

// Each cell takes one column, and some item in that column fills it. Each column but the first is
// exactly the gap from the one before it.
pub spec fn wastes_no_width(cells: [Cell], items: [Item], options: Options) -> Bool {
  opaque

  cells.size <= items.size and every cell in cells {
    cell.span == 1
      and (any i, other in cells {
        other.band == cell.band
          and other.column == cell.column
          and cell.width == min(items[i].width, options.width)
      })
      and if cell.column > 0 {
        any left in cells {
          left.band == cell.band
            and left.column + 1 == cell.column
            and left.offset + left.width + options.gap == cell.offset
        }
      }
  }
}

// --- Titles and sections ---

pub spec fn heads_entry(items: [Item], index: Int) -> Bool {
  0 <= index and index + 1 < items.size and items[index].is_title and not items[index + 1].is_title
}

pub spec fn has_title_before(items: [Item], end: Int) -> Bool {
  opaque

  any index in 0..min(end, items.size) { items[index].is_title }
}

// The item is an entry that has a section.
pub spec fn has_section(items: [Item], index: Int) -> Bool {
  0 <= index < items.size and not items[index].is_title and has_title_before(items, index)
}

// `at` is the position of the nearest title before this item.
pub spec fn is_title_of(items: [Item], at: Int, index: Int) -> Bool {
  0 <= at < index <= items.size
    and items[at].is_title
    and every i in at + 1..index { not items[i].is_title }
}

pub spec fn can_titles_share_rows(options: Options) -> Bool {
  options.sections is :flowing and options.direction is :down
}

pub spec fn is_right_below(below: Cell, above: Cell, inset: Int) -> Bool {
  below.screen == above.screen
    and below.row == above.row + 1
    and below.offset == above.offset + inset
}

pub spec fn are_titles_kept(cells: [Cell], items: [Item], options: Options) -> Bool {
  every index in 1..cells.size {
    if heads_entry(items, index - 1) {
      is_right_below(cells[index], cells[index - 1], left_edge(items, index, options))
    }
  }
}

// Each title is a band of its own, so nothing shares its row. It's at the left edge, in one column
// that's no wider than it needs.
pub spec fn are_titles_apart(cells: [Cell], items: [Item], width: Int) -> Bool {
  opaque

  cells.size == items.size and every index, cell in cells {
    if items[index].is_title {
      cell.column == 0
        and cell.span == 1
        and cell.offset == 0
        and cell.width == min(items[index].width, width)
        and every i, other in cells { i == index or other.band != cell.band }
    }
  }
}

// --- Indents ---

// The item is an entry of a section, in blocks.
pub spec fn is_indented(items: [Item], index: Int, options: Options) -> Bool {
  options.sections is not :flowing and has_section(items, index)
}

// The width that the item's band is arranged in.
pub spec fn width_left(items: [Item], index: Int, options: Options) -> Size {
  if is_indented(items, index, options) {
    max(options.width - options.indent, 0)
  } else {
    options.width
  }
}

// Where the item's band starts, which is as much of its indent as the item has room for.
pub spec fn left_edge(items: [Item], index: Int, options: Options) -> Int {
  if not is_indented(items, index, options) { return 0 }
  max(min(options.indent, options.width - items[index].width), 0)
}

// Each band starts in column 0, which is at its items' left edge, and no cell is left of that.
pub spec fn keeps_indents(cells: [Cell], items: [Item], options: Options) -> Bool {
  opaque

  every index, cell in cells {
    edge = left_edge(items, index, options)
    if cell.column == 0 {
      cell.offset == edge
    } else {
      cell.offset >= edge and index > 0 and cells[index - 1].band == cell.band
    }
  }
}

// --- Rows to themselves, and where bands end ---

// The item is wider than the whole space, or it's bulky and those have their own rows. If they do,
// `bulky_over` is the width that just they are over, and otherwise it's none.
pub spec fn is_too_wide_to_share(item: Item, bulky_over: Size?, options: Options) -> Bool {
  item.width > options.width or (bulky_over is some(limit) and item.width > limit)
}

// The item has a row to itself. It's too wide to share one, or wider than its indent leaves. Or
// it's a title that can't share a row, or whose entry has to start one.
pub spec fn stands_alone(items: [Item], index: Int, bulky_over: Size?, options: Options) -> Bool {
  0 <= index < items.size
    and (is_too_wide_to_share(items[index], bulky_over, options)
      or items[index].width > width_left(items, index, options)
      or (items[index].is_title and not can_titles_share_rows(options))
      or (heads_entry(items, index)
        and is_too_wide_to_share(items[index + 1], bulky_over, options)))
}

pub spec fn can_share_rows(
  items: [Item],
  start: Int,
  end: Int,
  bulky_over: Size?,
  options: Options,
) -> Bool {
  every index in start..end { not stands_alone(items, index, bulky_over, options) }
}

// These items can all go in grids.
pub spec fn is_run(items: [Item], options: Options) -> Bool {
  every item in items {
    item.width <= options.width and (can_titles_share_rows(options) or not item.is_title)
  }
}

// An item that stands alone is at its left edge, in one column that's no wider than it needs.
pub spec fn are_own_rows_plain(
  cells: [Cell],
  items: [Item],
  bulky_over: Size?,
  options: Options,
) -> Bool {
  opaque

  every index, cell in cells {
    if stands_alone(items, index, bulky_over, options) {
      cell.column == 0
        and cell.span == 1
        and cell.offset == left_edge(items, index, options)
        and cell.width == min(items[index].width, options.width)
    }
  }
}

// The screen of the cell before `index` has too few rows left for that item, and a title's entry.
pub spec fn is_screen_full(cells: [Cell], items: [Item], index: Int, options: Options) -> Bool {
  needed = if heads_entry(items, index) { 2 } else { 1 }
  1 <= index <= cells.size and options.height is some(height) and any i in 0..index {
    cells[i].screen == cells[index - 1].screen and cells[i].row + needed >= height
  }
}

// An item that stands alone is a band of its own, and only a full screen ends beside it. Other
// items stay in one band until their screen ends.
pub spec fn breaks_as_needed(
  cells: [Cell],
  items: [Item],
  bulky_over: Size?,
  options: Options,
) -> Bool {
  opaque

  every index in 1..cells.size {
    (a, b) = (cells[index - 1], cells[index])
    if stands_alone(items, index - 1, bulky_over, options)
        or stands_alone(items, index, bulky_over, options) {
      a.band != b.band and (a.screen == b.screen or is_screen_full(cells, items, index, options))
    } else {
      a.band == b.band or a.screen != b.screen
    }
  }
}

// --- What fits in a grid ---

// The widest of the items in `start..end`.
pub spec fn widest(items: [Item], start: Int, end: Int) -> Int {
  claim result >= 0
  claim if 0 <= start and end <= items.size {
    (every index in start..end { items[index].width <= result })
      and (result == 0 or any index in start..end { items[index].width == result })
  }

  if start < 0 or end <= start or end > items.size { return 0 }
  max(widest(items, start, end - 1), items[end - 1].width)
}

// Whether the items in `start..end` fit in `room`, dealt down columns of this many rows. A title
// can't end a column unless its section is empty, so it starts the next.
pub spec fn fits_down(items: [Item], start: Int, end: Int, rows: Int, room: Int, gap: Int) -> Bool {
  decreases end - start

  if start >= end { return true }
  foot = min(start + rows, end)
  next = if heads_entry(items, foot - 1) { foot - 1 } else { foot }
  width = widest(items, start, next)
  next > start and width <= room and fits_down(items, next, end, rows, room - width - gap, gap)
}

// The widest item in one column, when the first `count` items are dealt across rows.
pub spec fn column_width(items: [Item], count: Int, columns: Int, column: Int) -> Int {
  claim result >= 0

  if count <= 0 or count > items.size or columns <= 0 { return 0 }
  above = column_width(items, count - 1, columns, column)
  if (count - 1) % columns == column { max(above, items[count - 1].width) } else { above }
}

// The widths of the first `used` columns, added up.
pub spec fn total_width(items: [Item], count: Int, columns: Int, used: Int) -> Int {
  if used <= 0 { return 0 }
  total_width(items, count, columns, used - 1) + column_width(items, count, columns, used - 1)
}

// Whether the first `count` items fit in this many rows, dealt across this many columns.
pub spec fn fits_across(
  items: [Item],
  count: Int,
  columns: Int,
  rows: Int,
  options: Options,
) -> Bool {
  used = min(count, columns)
  count <= rows * columns
    and total_width(items, count, columns, used) + (used - 1) * options.gap <= options.width
}

// Whether the items in `start..end` fit in this many rows, in any grid that's read in the options'
// direction.
pub spec fn fits(items: [Item], start: Int, end: Int, rows: Int, options: Options) -> Bool {
  0 <= start < end <= items.size and match options.direction {
    :down => fits_down(items, start, end, rows, options.width, options.gap)
    :across => any columns in 1..=items.size - start {
      fits_across(items[start..], end - start, columns, rows, options)
    }
  }
}

// --- The fewest rows ---

// No grid of all the items fits in fewer rows than the cells take.
pub spec fn is_shortest(cells: [Cell], items: [Item], options: Options) -> Bool {
  every rows in 1..=items.size {
    if fits(items, 0, items.size, rows, options) {
      every cell in cells { cell.row < rows }
    }
  }
}

// The cells in `start..end` are all of one band's.
pub spec fn is_whole_band(cells: [Cell], start: Int, end: Int) -> Bool {
  0 <= start < end <= cells.size
    and cells[start].band == cells[end - 1].band
    and (start == 0 or cells[start - 1].band != cells[start].band)
    and (end == cells.size or cells[end].band != cells[start].band)
}

// `band` has the cells of some items from `start` on. In the rows that were left on its screen, and
// the width that's left to it, no grid holds more of the items that can share rows, or as many in
// fewer rows.
pub spec fn is_best_band(
  band: [Cell],
  items: [Item],
  start: Int,
  bulky_over: Size?,
  options: Options,
) -> Bool {
  opaque

  top = band.first()?.row else return false
  inside = Options { ..options, width: width_left(items, start, options) }
  every rows: Size {
    every end in start + band.size..=items.size {
      if rows >= 1
          and (if options.height is some(height) { top + rows <= height })
          and can_share_rows(items, start, end, bulky_over, options)
          and fits(items, start, end, rows, inside) {
        end == start + band.size and every cell in band { cell.row < top + rows }
      }
    }
  }
}

pub spec fn are_bands_best(
  cells: [Cell],
  items: [Item],
  bulky_over: Size?,
  options: Options,
) -> Bool {
  opaque

  every end in 1..=cells.size {
    every start in 0..end {
      if is_whole_band(cells, start, end) {
        is_best_band(cells[start..end], items, start, bulky_over, options)
      }
    }
  }
}

// --- Screens ---

pub spec fn opens_screen(cells: [Cell], index: Int) -> Bool {
  0 <= index < cells.size and (index == 0 or cells[index - 1].screen != cells[index].screen)
}

// Each item is listed in the row and the screen that its cell names.
pub spec fn lists_every_cell(screens: [Screen], cells: [Cell]) -> Bool {
  every index, cell in cells {
    cell.screen < screens.size
      and cell.row < screens[cell.screen].rows.size
      and screens[cell.screen].rows[cell.row].has(index)
  }
}

// Each row lists only the items whose cells are in it, once each and in their order, unless it's a
// repeat.
pub spec fn lists_only_cells(screens: [Screen], cells: [Cell]) -> Bool {
  every number, screen in screens {
    every row, indexes in screen.rows {
      (row == 0 and screen.repeated_title is not none) or every at, index in indexes {
        index < cells.size
          and cells[index].screen == number
          and cells[index].row == row
          and (at == 0 or indexes[at - 1] < index)
      }
    }
  }
}

// Drawing each row's items in turn never has to go back, and leaves the gap between them.
pub spec fn goes_left_to_right(screens: [Screen], cells: [Cell], gap: Int) -> Bool {
  every screen in screens {
    every row in screen.rows {
      every at in 1..row.size {
        cells.get(row[at - 1]) is some(left)
          and cells.get(row[at]) is some(right)
          and left.offset + left.width + gap <= right.offset
      }
    }
  }
}

pub spec fn has_no_blanks(screens: [Screen]) -> Bool {
  every screen in screens {
    screen.rows.size >= 1 and every row in screen.rows { row.size >= 1 }
  }
}

// --- Repeated titles ---

// The item's row if it opens a screen, which is below any repeat of its title.
pub spec fn first_row(items: [Item], index: Int, options: Options) -> Int {
  if options.sections is :repeated_titles and has_section(items, index) { 1 } else { 0 }
}

// A screen's first cell is in row 0, or in row 1 just if a title has to be repeated above it.
pub spec fn leaves_rows_for_repeats(cells: [Cell], items: [Item], options: Options) -> Bool {
  opaque

  every index, cell in cells {
    if opens_screen(cells, index) { cell.row == first_row(items, index, options) }
  }
}

// A screen repeats a title just if titles are repeated and its first item is an entry that has a
// section. It's that section's title.
pub spec fn repeats_as_needed(
  screens: [Screen],
  cells: [Cell],
  items: [Item],
  options: Options,
) -> Bool {
  opaque

  every index, cell in cells {
    if opens_screen(cells, index) {
      cell.screen < screens.size
        and if screens[cell.screen].repeated_title is some(at) {
          first_row(items, index, options) == 1 and is_title_of(items, at, index)
        } else {
          first_row(items, index, options) == 0
        }
    }
  }
}

// A repeat is the whole of row 0, and isn't alone on its screen.
pub spec fn shows_repeats(screens: [Screen]) -> Bool {
  every screen in screens {
    if screen.repeated_title is some(at) { screen.rows.size >= 2 and screen.rows[0] == [at] }
  }
}

// The title at `at` is the whole of some row above this one, and no title is shown from there down
// to the end of this one.
pub spec fn is_under_title(screen: Screen, row: Int, at: Int, items: [Item]) -> Bool {
  opaque

  row < screen.rows.size and any above in 0..row {
    screen.rows[above].size == 1
      and screen.rows[above][0] == at
      and every between in above + 1..=row {
        every index in screen.rows[between] { index < items.size and not items[index].is_title }
      }
  }
}

// --- The length of a listing ---

pub spec fn row_count(screens: [Screen]) -> Int { screens.sum(screen => screen.rows.size) }

pub spec fn is_row_taken(cells: [Cell], screen: Int, row: Int) -> Bool {
  any cell in cells { cell.screen == screen and cell.row == row }
}

// The rows that have a cell, and those that are left for repeats, on all the screens together.
pub spec fn rows_taken(cells: [Cell]) -> Int {
  claim result >= 0

  last = cells.last() else return 0
  before = cells[..cells.size - 1]
  if opens_screen(cells, before.size) { return rows_taken(before) + last.row + 1 }
  rows_taken(before) + if is_row_taken(before, last.screen, last.row) { 0 } else { 1 }
}

pub spec fn screens_taken(cells: [Cell]) -> Int {
  last = cells.last() else return 0
  last.screen + 1
}

// No more rows, no more screens, and fewer of one or the other.
pub spec fn is_shorter(cells: [Cell], other: [Cell]) -> Bool {
  rows_taken(cells) <= rows_taken(other)
    and screens_taken(cells) <= screens_taken(other)
    and (rows_taken(cells) < rows_taken(other) or screens_taken(cells) < screens_taken(other))
}

// --- Spills and bulky items ---

// The widths of those of the first `count` items that can share rows.
pub spec fn shared_widths(items: [Item], count: Int, options: Options) -> [Size] {
  claim every index in 0..min(count, items.size) {
    stands_alone(items, index, none, options) or result.has(items[index].width)
  }

  if count <= 0 { return [] }
  before = shared_widths(items, count - 1, options)
  if count > items.size or stands_alone(items, count - 1, none, options) { return before }
  before + [items[count - 1].width]
}

// This width is over twice the median, and at most a tenth of the widths (rounded up) reach it.
pub spec fn is_rare_and_long(width: Int, widths: [Size]) -> Bool {
  2 * widths.count(other => 2 * other < width) >= widths.size
    and widths.count(other => other >= width) <= widths.size.ceil_div(10)
}

pub spec fn only_rare_and_long_spill(cells: [Cell], items: [Item], options: Options) -> Bool {
  cells.size == items.size and every index, cell in cells {
    cell.span == 1
      or (cell.span > 1
        and not stands_alone(items, index, none, options)
        and is_rare_and_long(items[index].width, shared_widths(items, items.size, options)))
  }
}

// Each item that spills has another item in its row.
pub spec fn spills_share_rows(cells: [Cell]) -> Bool {
  opaque

  every index, cell in cells {
    cell.span == 1 or any i, other in cells {
      i != index and other.screen == cell.screen and other.row == cell.row
    }
  }
}

// The item is rare and very long, and wider than half of the whole space.
pub spec fn is_bulky(items: [Item], index: Int, options: Options) -> Bool {
  0 <= index < items.size
    and not stands_alone(items, index, none, options)
    and is_rare_and_long(items[index].width, shared_widths(items, items.size, options))
    and 2 * items[index].width > options.width
}

pub spec fn has_bulky(items: [Item], options: Options) -> Bool {
  opaque

  any index in 0..items.size { is_bulky(items, index, options) }
}

// Of the items that could share rows, just the bulky ones are wider than `limit`.
pub spec fn sets_bulky_apart(limit: Size, items: [Item], options: Options) -> Bool {
  opaque

  limit <= options.width and every index, item in items {
    stands_alone(items, index, none, options)
      or (item.width > limit) == is_bulky(items, index, options)
  }
}

// There are bulky items, and each stands alone, as an item that's too wide does.
pub spec fn are_bulky_apart(cells: [Cell], items: [Item], options: Options) -> Bool {
  opaque

  has_bulky(items, options) and any limit: Size {
    sets_bulky_apart(limit, items, options)
      and breaks_as_needed(cells, items, limit, options)
      and are_own_rows_plain(cells, items, limit, options)
  }
}
