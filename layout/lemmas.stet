// Facts about the terms in rules.stet and invariants.stet, which the proofs use. They're never
// compiled.

import ../columns { Cell, Item, Options, Screen }
import ./across
import ./grid { Grid, Slot }
import ./invariants { plain_edge, slots_fit, widest_in }
import ./rules {
  are_bands_best, column_width, fits, fits_across, fits_down, heads_entry, is_best_band,
  is_row_taken, rows_taken, total_width, wastes_no_width, widest,
}

// What fits in a run doesn't depend on the items around it.
pub proof fn fits_in_run(
  items: [Item],
  first: Int,
  last: Int,
  start: Int,
  end: Int,
  rows: Int,
  options: Options,
) {
  require 0 <= first <= start < end <= last <= items.size and rows >= 1
  claim if fits(items, start, end, rows, options) {
    fits(items[first..last], start - first, end - first, rows, options)
  }

  fits_down_in_run(items, first, last, start, end, rows, options.width, options.gap)
  count = end - start
  prove every columns in 1..=items.size - start {
    if fits_across(items[start..], count, columns, rows, options) {
      fits_across(items[first..last][start - first..], count, min(columns, count), rows, options)
    }
  } by {
    if columns > count { across.one_row(items[start..], count, columns, count, count) }
    same_total_width(
      items[start..],
      items[first..last][start - first..],
      count,
      min(columns, count),
      min(columns, count),
    )
  }
}

pub proof fn fits_down_in_run(
  items: [Item],
  first: Int,
  last: Int,
  start: Int,
  end: Int,
  rows: Int,
  room: Int,
  gap: Int,
) {
  require 0 <= first <= start <= end <= last <= items.size
  claim if fits_down(items, start, end, rows, room, gap) {
    fits_down(items[first..last], start - first, end - first, rows, room, gap)
  }

  decreases end - start

  foot = min(start + rows, end)
  next = if heads_entry(items, foot - 1) { foot - 1 } else { foot }
  if next > start {
    width = widest(items, start, next)
    fits_down_in_run(items, first, last, next, end, rows, room - width - gap, gap)
  }
}

proof fn same_total_width(items: [Item], other: [Item], count: Int, columns: Int, used: Int) {
  require 0 <= count <= items.size and count <= other.size
  require every index in 0..count { items[index] == other[index] }
  claim total_width(items, count, columns, used) == total_width(other, count, columns, used)

  if used > 0 { same_total_width(items, other, count, columns, used - 1) }
}

// A band that starts where the listing may break, and whose items share rows, breaks nowhere else.
pub proof fn join_breaks(
  before: [Cell],
  band: [Cell],
  items: [Item],
  max_shared: Size,
  options: Options,
) {
  spec next = before.size

  require band.size >= 1 and every cell in band { cell.band == band[0].band }
  require rules.breaks_as_needed(before, items, max_shared, options)
  require band.size == 1 or rules.can_share_rows(items, next, next + band.size, max_shared, options)
  require next == 0 or before[next - 1].band != band[0].band
  require next == 0
    or if rules.can_share_rows(items, next - 1, next + 1, max_shared, options) {
      before[next - 1].screen != band[0].screen
    } else {
      before[next - 1].screen == band[0].screen
        or rules.is_screen_full(before, items, next, options)
    }

  claim rules.breaks_as_needed(before + band, items, max_shared, options)
}

// Names the limit that `are_bulky_apart` asks for, given the cells of a sheet that has that limit.
pub proof fn bulky_apart(cells: [Cell], items: [Item], max_shared: Size, options: Options) {
  require rules.has_bulky(items, options) and rules.sets_bulky_apart(max_shared, items, options)

  spec plain = Options { ..options, spill: false }

  require rules.breaks_as_needed(cells, items, max_shared, plain)
  require rules.are_lone_cells_plain(cells, items, max_shared, plain)

  claim rules.are_bulky_apart(cells, items, options)
}

// In blocks, a title's neighbors are in other bands, and so the rest are too.
pub proof fn titles_apart(cells: [Cell], items: [Item], max_shared: Size, options: Options) {
  require cells.size == items.size and rules.breaks_as_needed(cells, items, max_shared, options)
  require rules.are_lone_cells_plain(cells, items, max_shared, options)
  require every j in 0..cells.size {
    every i in 0..j { rules.precedes(cells[i], cells[j], options) }
  }

  claim if options.sections is not :flowing { rules.are_titles_apart(cells, items, options.width) }
}

// An entry's title is either on the entry's screen, or on an earlier one and so repeated.
pub proof fn under_title(
  screens: [Screen],
  cells: [Cell],
  items: [Item],
  at: Int,
  index: Int,
  options: Options,
) {
  require 0 <= at < index < items.size and cells.size == items.size
  require not items[index].is_title and rules.is_title_of(items, at, index)
  require options.sections is :repeated_titles
    and rules.are_titles_apart(cells, items, options.width)
  require rules.lists_every_cell(screens, cells) and rules.lists_only_cells(screens, cells)
  require rules.repeats_as_needed(screens, cells, items, options) and rules.shows_repeats(screens)
  require rules.leaves_rows_for_repeats(cells, items, options)
  require every j in 0..cells.size {
    every i in 0..j { rules.precedes(cells[i], cells[j], options) }
  }

  claim rules.is_under_title(screens[cells[index].screen], cells[index].row, at, items)

  (title, cell) = (cells[at], cells[index])
  screen = screens[cell.screen]
  prove every i, other in cells {
    if items[i].is_title and other.screen == cell.screen {
      if i <= at {
        other.screen == title.screen and other.row <= title.row
      } else {
        other.row > cell.row
      }
    }
  }

  if title.screen == cell.screen {
    prove title.row < cell.row
    prove every i, other in cells {
      if other.screen == title.screen and other.row == title.row { i == at }
    }

    prove screen.repeated_title is none or title.row > 0
    prove every i in screen.rows[title.row] { i == at }
    prove screen.rows[title.row].size == 1
  } else {
    first = cells.find_where(other => other.screen == cell.screen) else index
    prove at < first <= index and rules.opens_screen(cells, first)
    prove screen.repeated_title is some(repeated) and repeated == at
    prove cell.row > 0
  }
}

// A band that's in order, and comes after all the cells before it, keeps the whole in order.
pub proof fn join_order(before: [Cell], band: [Cell], options: Options) {
  require every j in 0..before.size {
    every i in 0..j { rules.precedes(before[i], before[j], options) }
  }

  require every j in 0..band.size {
    every i in 0..j { rules.precedes(band[i], band[j], options) }
  }

  require every a in before {
    every b in band { rules.precedes(a, b, options) }
  }

  spec after = before + band
  claim every j in 0..after.size {
    every i in 0..j { rules.precedes(after[i], after[j], options) }
  }
}

// Each title keeps its entry, whether that's in the new band with it, or starts the band below it.
pub proof fn join_titles(before: [Cell], band: [Cell], items: [Item], options: Options) {
  require rules.are_titles_kept(before, items, options)
  require every i, cell in band {
    index = before.size + i
    if heads_entry(items, index - 1) {
      above = if i == 0 { before[index - 1] } else { band[i - 1] }
      rules.is_right_below(cell, above, rules.left_edge(items, index, options))
    }
  }

  claim rules.are_titles_kept(before + band, items, options)
}

pub proof fn join_rows(before: [Cell], band: [Cell], screen: Int, top: Int) {
  require invariants.skips_nothing(before)
  require screen == rules.screens_taken(before)
    or (screen + 1 == rules.screens_taken(before) and is_row_taken(before, screen, top - 1))
  require every cell in band { cell.screen == screen }
  require every j, cell in band {
    cell.row == top or any i in 0..j { band[i].row + 1 == cell.row }
  }

  claim invariants.skips_nothing(before + band)
}

// A band that opens a screen starts below any repeat, and no other cell of it opens one.
pub proof fn join_repeats(before: [Cell], band: [Cell], items: [Item], options: Options) {
  require rules.leaves_rows_for_repeats(before, items, options)
  require band.size >= 1 and every cell in band { cell.screen == band[0].screen }
  require band[0].screen + 1 == rules.screens_taken(before)
    or band[0].row == rules.first_row(items, before.size, options)

  claim rules.leaves_rows_for_repeats(before + band, items, options)
}

// In blocks, items that share rows have no title among them, so one indent goes for them all.
pub proof fn run_has_one_indent(
  items: [Item],
  start: Int,
  end: Int,
  max_shared: Size,
  options: Options,
) {
  require 0 <= start < end <= items.size
  require rules.can_share_rows(items, start, end, max_shared, options)

  claim every index in start..end {
    rules.is_indented(items, index, options) == rules.is_indented(items, start, options)
  }
}

// A band that starts at its left edge leaves every cell at or past its own.
pub proof fn join_indents(before: [Cell], band: [Cell], items: [Item], options: Options) {
  require rules.keeps_indents(before, items, options)
  require band.size >= 1 and band[0].column == 0
  require every i, cell in band {
    edge = rules.left_edge(items, before.size + i, options)
    cell.band == band[0].band and cell.offset >= edge and (cell.column > 0 or cell.offset == edge)
  }

  claim rules.keeps_indents(before + band, items, options)
}

// A spill has the same neighbors on a screen as in its grid.
pub proof fn spills_of_grid(band: [Cell], slots: [Slot], screen: Int, top: Int) {
  require band.size == slots.size and every i, cell in band {
    cell.screen == screen and cell.row == top + slots[i].row and cell.span == slots[i].span
  }

  claim if invariants.slot_spills_share_rows(slots) { rules.spills_share_rows(band) }
}

pub proof fn join_spills(before: [Cell], band: [Cell]) {
  claim if rules.spills_share_rows(before) and rules.spills_share_rows(band) {
    rules.spills_share_rows(before + band)
  }
}

pub proof fn indents_ignore_spilling(cells: [Cell], items: [Item], options: Options) {
  require rules.keeps_indents(cells, items, Options { ..options, spill: false })
  claim rules.keeps_indents(cells, items, options)
}

// What a finished layout says of one item's place. If it's wider than its indent leaves, its
// neighbors are in other bands, and so the rest are too.
pub proof fn at_its_left_edge(cells: [Cell], items: [Item], index: Int, options: Options) {
  require 0 <= index < items.size and cells.size == items.size
  require rules.keeps_indents(cells, items, options)
  require rules.breaks_as_needed(cells, items, options.width, options)
    or rules.are_bulky_apart(cells, items, options)
  require every j in 0..cells.size {
    every i in 0..j { rules.precedes(cells[i], cells[j], options) }
  }

  spec edge = rules.left_edge(items, index, options)
  claim cells[index].offset >= edge and (cells[index].column > 0 or cells[index].offset == edge)
  claim if items[index].width > rules.width_left(items, index, options) {
    every i, other in cells { i == index or other.band != cells[index].band }
  }
}

pub proof fn free_rows_have_titles(cells: [Cell], items: [Item], options: Options) {
  require rules.leaves_rows_for_repeats(cells, items, options)
  claim invariants.can_fill_free_rows(cells, items)
}

// If the repeats go in the rows that a sheet left for them, they're just the ones that are needed.
pub proof fn repeats_fill_rows(screens: [Screen], cells: [Cell], items: [Item], options: Options) {
  require rules.leaves_rows_for_repeats(cells, items, Options { ..options, spill: false })
  require invariants.repeats_in_free_rows(screens, cells, items)

  claim rules.leaves_rows_for_repeats(cells, items, options)
  claim rules.repeats_as_needed(screens, cells, items, options)
}

// If an entry has a section, then some title has an entry, and so the height can't be 1.
pub proof fn section_has_first_entry(items: [Item], index: Int) {
  claim if rules.has_section(items, index) {
    any at in 0..index { heads_entry(items, at) }
  }

  if index > 0 { section_has_first_entry(items, index - 1) }
}

// The cells of a tight grid waste no width.
pub proof fn tight_cells(band: [Cell], grid: Grid, items: [Item], indent: Size, options: Options) {
  require band.size == grid.slots.size and invariants.is_measured(grid, items, options)
  require every i, cell in band {
    slot = grid.slots[i]
    cell.band == band[0].band
      and cell.column == slot.column
      and cell.span == slot.span
      and cell.offset == indent + grid.edges[slot.column]
      and cell.offset + cell.width + options.gap == indent + grid.edges[slot.column + slot.span]
  }

  claim if invariants.is_tight(grid, items, options.gap) { wastes_no_width(band, items, options) }
}

pub proof fn join_tight_cells(before: [Cell], band: [Cell], items: [Item], options: Options) {
  require before.size <= items.size
  claim if wastes_no_width(before, items, options)
      and wastes_no_width(band, items[before.size..], options) {
    wastes_no_width(before + band, items, options)
  }
}

// A new band leaves the bands before it as they were.
pub proof fn one_more_band(
  before: [Cell],
  band: [Cell],
  items: [Item],
  max_shared: Size,
  options: Options,
) {
  require band.size >= 1 and every cell in band { cell.band == band[0].band }
  require every cell in before { cell.band != band[0].band }

  spec after = before + band
  claim if are_bands_best(before, items, max_shared, options)
      and is_best_band(band, items, before.size, max_shared, options) {
    are_bands_best(after, items, max_shared, options)
  }
}

// With no height and nothing that stands alone, there's just one band.
pub proof fn one_band_is_shortest(cells: [Cell], items: [Item], options: Options) {
  require cells.size == items.size and options.height is none and rules.is_run(items, options)
  require rules.leaves_rows_for_repeats(cells, items, options)
  require invariants.skips_nothing(cells) and every cell in cells { cell.screen == 0 }
  require rules.breaks_as_needed(cells, items, options.width, options)
    and are_bands_best(cells, items, options.width, options)
  claim rules.is_shortest(cells, items, options)

  if cells.size > 0 {
    prove rules.can_share_rows(items, 0, items.size, options.width, options)
    prove rules.is_whole_band(cells, 0, cells.size)
    prove is_best_band(cells[0..cells.size], items, 0, options.width, options)
  }
}

// In a sorted list, the item at `at` says whether more than `at` of them are under a limit.
pub proof fn ranks(sorted: [Size], at: Int, width: Int) {
  require 0 <= at < sorted.size and every j in 0..sorted.size {
    every i in 0..j { sorted[i] <= sorted[j] }
  }

  claim (2 * sorted[at] < width) == (sorted.count(other => 2 * other < width) > at)
  claim (sorted[at] < width) == (sorted.count(other => other >= width) < sorted.size - at)

  if 2 * sorted[at] < width {
    prove sorted[..at].count(other => 2 * other < width) == at
  } else {
    prove sorted[at + 1..].count(other => 2 * other < width) == 0
  }

  if sorted[at] < width { prove sorted[..at].count(other => other >= width) == 0 }
}

// A band adds the rows from its top down to its lowest cell, and any above it if it opens a screen.
pub proof fn rows_of_band(before: [Cell], band: [Cell], screen: Int, top: Int) {
  require every cell in before { cell.screen != screen or cell.row < top }
  require every cell in band { cell.screen == screen and cell.row >= top }
  require every j, cell in band {
    cell.row == top or any i in 0..j { band[i].row + 1 == cell.row }
  }

  spec opens = band.size > 0 and screen + 1 != rules.screens_taken(before)
  claim rows_taken(before + band)
    == rows_taken(before) + bottom(band, top) - if opens { 0 } else { top }
  claim every row in top..bottom(band, top) {
    any cell in band { cell.row == row }
  }

  if band.size > 0 {
    rest = band[..band.size - 1]
    rows_of_band(before, rest, screen, top)
    last = band[band.size - 1]
    prove is_row_taken(before + rest, screen, last.row) == (last.row < bottom(rest, top))
  }
}

// The row below the lowest cell, or `top` if that's lower.
pub spec fn bottom(band: [Cell], top: Int) -> Int {
  claim result >= top and every cell in band { cell.row < result }
  claim result == top or any cell in band { cell.row + 1 == result }

  last = band.last() else return top
  max(bottom(band[..band.size - 1], top), last.row + 1)
}

// The slots are the grid that `fits_down` speaks of, so they fit too. `start` tops a column.
pub proof fn dealt_down_fit(
  slots: [Slot],
  items: [Item],
  start: Int,
  rows: Int,
  room: Int,
  options: Options,
) {
  require 0 <= start < slots.size and slots[start].row == 0
  require invariants.are_placed(slots, items, rows, :down)
    and invariants.are_dealt_down(slots, items, rows)
  require not heads_entry(items, slots.size - 1)
  require fits_down(items, start, slots.size, rows, room, options.gap)
  require room + plain_edge(slots, items, slots[start].column, options.gap) <= options.width
  claim slots_fit(slots, items, start, options)

  decreases slots.size - start

  column = slots[start].column
  foot = min(start + rows, slots.size)
  next = if heads_entry(items, foot - 1) { foot - 1 } else { foot }
  width = widest(items, start, next)
  prove every i in start..next { slots[i].row == i - start and slots[i].column == column }
  prove next == slots.size or (slots[next].row == 0 and slots[next].column == column + 1)
  prove every i, slot in slots { slot.column != column or start <= i < next }
  if next < slots.size {
    dealt_down_fit(slots, items, next, rows, room - width - options.gap, options)
  }
}

// The slots are the grid that `fits_across` speaks of, so they fit too.
pub proof fn dealt_across_fit(
  slots: [Slot],
  items: [Item],
  columns: Int,
  rows: Int,
  options: Options,
) {
  require slots.size <= items.size and columns >= 1
  require every i, slot in slots { slot.column == i % columns }
  require fits_across(items, slots.size, columns, rows, options)
  claim slots_fit(slots, items, 0, options)

  used = min(slots.size, columns)
  edge_across(slots, items, columns, used, options.gap)
}

proof fn edge_across(slots: [Slot], items: [Item], columns: Int, used: Int, gap: Int) {
  require slots.size <= items.size and columns >= 1 and used >= 0
  require every i, slot in slots { slot.column == i % columns }
  claim plain_edge(slots, items, used, gap)
    == total_width(items, slots.size, columns, used) + used * gap

  if used > 0 {
    edge_across(slots, items, columns, used - 1, gap)
    widest_across(slots, items, columns, used - 1)
  }
}

proof fn widest_across(slots: [Slot], items: [Item], columns: Int, column: Int) {
  require slots.size <= items.size and columns >= 1
  require every i, slot in slots { slot.column == i % columns }
  claim widest_in(slots, items, column) == column_width(items, slots.size, columns, column)

  if slots.size > 0 {
    widest_across(slots[..slots.size - 1], items, columns, column)
  }
}

// Entries that fit side by side make a grid of one row, in either direction.
pub proof fn side_by_side_fit(items: [Item], options: Options) {
  require items.size >= 1 and every item in items { not item.is_title }
  require items.sum(item => item.width + options.gap) <= options.width + options.gap
  claim fits(items, 0, items.size, 1, options)
    and rules.can_share_rows(items, 0, items.size, options.width, options)

  side_by_side_down(items, 0, options.width, options.gap)
  side_by_side_across(items, items.size, options.gap)
}

proof fn side_by_side_down(items: [Item], start: Int, room: Int, gap: Int) {
  require 0 <= start <= items.size and gap >= 0 and every item in items { not item.is_title }
  require items[start..].sum(item => item.width + gap) <= room + gap
  claim fits_down(items, start, items.size, 1, room, gap)
  claim every index in start..items.size { items[index].width <= room }

  decreases items.size - start

  if start < items.size {
    side_by_side_down(items, start + 1, room - items[start].width - gap, gap)
  }
}

proof fn side_by_side_across(items: [Item], count: Int, gap: Int) {
  require 0 <= count <= items.size and items.size >= 1
  claim total_width(items, count, items.size, items.size) + count * gap
    <= items[..count].sum(item => item.width + gap)

  if count > 0 {
    side_by_side_across(items, count - 1, gap)
    across.one_more_item(items, count - 1, items.size, items.size)
  }
}

// If one row could hold all the items, the first band is that row.
pub proof fn one_row_is_best(cells: [Cell], items: [Item], options: Options) {
  require cells.size == items.size >= 1
    and invariants.skips_nothing(cells)
    and rules.leaves_rows_for_repeats(cells, items, options)
    and are_bands_best(cells, items, options.width, options)
  require every j in 0..cells.size {
    every i in 0..j { rules.precedes(cells[i], cells[j], options) }
  }

  require fits(items, 0, items.size, 1, options)
    and rules.can_share_rows(items, 0, items.size, options.width, options)
  claim rows_taken(cells) == 1

  end = cells.find_where(cell => cell.band != cells[0].band) else cells.size
  prove is_best_band(cells[0..end], items, 0, options.width, options)
  prove end == cells.size and every cell in cells { cell.row == 0 and cell.screen == 0 }
  rows_of_band([], cells, 0, 0)
}
