// Stacks bands on screens, and turns their slots into cells.
//
// The methods take the whole listing's items, of which the sheet holds the first `cells.size`.

import ../columns { Cell, Item, Options }
import ./grid { Grid, Slot }
import ./invariants { is_band, is_tight, only_long_cells_spill, skips_nothing }
import ./lemmas
import ./rules {
  are_aligned, are_bands_best, are_titles_kept, has_room, heads_entry, is_best_band, precedes,
  stands_alone, wastes_no_width,
}
import ./titles

pub type Sheet {
  pub readonly options: Options,
  // If the bulky items have their own rows, the width that they're over.
  pub readonly bulky_over: Size?,
  pub readonly cells: List<Cell> = [],
  // On all the screens together, with those of repeated titles.
  total_rows: Int = 0,
  has_title_to_repeat: Bool = false,
  // Where the next band goes.
  screen: Size = 0,
  band: Size = 0,
  pub readonly top: Size = 0,
}

// The cells so far keep every rule, and come before the next band. If the last of them is a title,
// the next band will start in the row below it.
pub spec fn Sheet.holds(self, items: [Item]) -> Bool {
  @cells.size <= items.size
    and @has_rows(0)
    and (@options.height is not none or @screen == 0)
    and (every index, cell in @cells { has_room(cell, items[index], @options) and @is_past(cell) })
    and (every j in 0..@cells.size {
      every i in 0..j { precedes(@cells[i], @cells[j], @options) }
    })
    and are_titles_kept(@cells, items, @options)
    and rules.keeps_indents(@cells, items, @options)
    and are_aligned(@cells)
    and skips_nothing(@cells)
    and (@options.direction is :across or rules.spills_share_rows(@cells))
    and rules.leaves_rows_for_repeats(@cells, items, @options)
    and @has_title_to_repeat
      == (@options.sections is :repeated_titles and rules.has_title_before(items, @cells.size))
    and rules.breaks_as_needed(@cells, items, @bulky_over, @options)
    and rules.are_own_rows_plain(@cells, items, @bulky_over, @options)
    and @total_rows == rules.rows_taken(@cells) + (if @is_at_new_screen() { @top } else { 0 })
    and rules.screens_taken(@cells) <= @band <= @cells.size
    and @top <= @cells.size
    and @total_rows <= @cells.size + @screen
    and @follows_on(items)
    and if heads_entry(items, @cells.size - 1) {
      title = @cells[@cells.size - 1]
      title.screen == @screen and title.row + 1 == @top and title.offset == 0 and @has_rows(1)
    }
}

// A band may start here, by `breaks_as_needed`.
pub spec fn Sheet.may_break(self, items: [Item]) -> Bool {
  next = @cells.size
  if next == 0 or next >= items.size { return true }
  if stands_alone(items, next - 1, @bulky_over, @options)
      or stands_alone(items, next, @bulky_over, @options) {
    not @is_at_new_screen() or rules.is_screen_full(@cells, items, next, @options)
  } else {
    @is_at_new_screen()
  }
}

// The next band will be the first on its screen.
pub spec fn Sheet.is_at_new_screen(self) -> Bool { @screen == rules.screens_taken(@cells) }

pub spec fn Sheet.has_rows(self, rows: Int) -> Bool {
  if @options.height is some(height) { @top + rows <= height }
}

// The next band goes directly below the last, or on the screen after it, below any repeat.
spec fn Sheet.follows_on(self, items: [Item]) -> Bool {
  if @is_at_new_screen() { return @top == rules.first_row(items, @cells.size, @options) }
  @screen + 1 == rules.screens_taken(@cells) and rules.is_row_taken(@cells, @screen, @top - 1)
}

spec fn Sheet.is_past(self, cell: Cell) -> Bool {
  cell.band < @band
    and (cell.screen < @screen or (cell.screen == @screen and cell.row < @top))
    and if @options.height is some(height) { cell.row < height }
}

pub fn Sheet.new(bulky_over: Size?, options: Options) -> Sheet { Sheet { options, bulky_over } }

// Becomes the other sheet if that has no more rows, no more screens, and fewer of one or the other.
pub fn Sheet.keep_shorter(edit self, take other: Sheet) {
  proved require @is_counted() and other.is_counted() and @cells.size == other.cells.size
  claim self == if rules.is_shorter((old other).cells, old @cells) { old other } else { old self }

  if other.total_rows > @total_rows or other.screen > @screen { return }
  if other.total_rows < @total_rows or other.screen < @screen { self = other }
}

pub spec fn Sheet.is_counted(self) -> Bool {
  @total_rows == rules.rows_taken(@cells) and @screen + 1 == max(rules.screens_taken(@cells), 1)
}

pub spec fn Sheet.is_finished(self, items: [Item]) -> Bool {
  @cells.size == items.size and @holds(items) and @is_counted()
}

// Returns none if the height isn't limited.
pub fn Sheet.rows_left(self) -> Size? {
  proved require @has_rows(0)

  (try @options.height) - @top
}

// If the next item's title has to be repeated, this leaves the screen's first row for that.
pub fn Sheet.next_screen(edit self, items: [Item]) {
  proved require @screen < @band and @cells.size < items.size and @total_rows <= 2 * @cells.size

  @screen += 1
  @top = if @has_title_to_repeat and not items[@cells.size].is_title { 1 } else { 0 }
  @total_rows += @top
}

// Goes on to the next screen, unless the next item can start on this one.
pub fn Sheet.make_room(edit self, items: [Item]) {
  proved require @holds(items) and @cells.size < items.size
  proved require invariants.is_tall_enough(items, @options)
  proved require @may_break(items)
  claim @may_break(items)
  claim @holds(items) and @cells == old @cells and @options == old @options
  claim if @options.height is none { @top == old @top }
  claim @has_rows(if heads_entry(items, @cells.size) { 2 } else { 1 })

  proof lemmas.section_has_first_entry(items, @cells.size)
  if @rows_left() is some(left) and left < titles.rows_needed(items, @cells.size) {
    @next_screen(items)
  }
}

// Gives the next item a row to itself. It's set in by as much of the indent as it has room for.
pub fn Sheet.add_own_row(edit self, items: [Item], indent: Size) {
  proved require @holds(items) and @cells.size < items.size
  proved require invariants.is_tall_enough(items, @options)
  proved require @may_break(items) and stands_alone(items, @cells.size, @bulky_over, @options)
  proved require indent == @options.width - rules.width_left(items, @cells.size, @options)
  claim @may_break(items) and not @is_at_new_screen()
  claim @holds(items) and @cells.size == old @cells.size + 1 and @options == old @options
  claim if wastes_no_width(old @cells, items, @options) { wastes_no_width(@cells, items, @options) }
  claim if are_bands_best(old @cells, items, @bulky_over, @options) {
    are_bands_best(@cells, items, @bulky_over, @options)
  }

  claim every limit: Size {
    if only_long_cells_spill(limit, old @cells, items, @options) {
      only_long_cells_spill(limit, @cells, items, @options)
    }
  }

  @make_room(items)
  spec top = @top
  item = items[@cells.size]
  width = min(item.width, @options.width)
  @cells.push(Cell {
    screen: @screen,
    band: @band,
    row: @top,
    column: 0,
    span: 1,
    offset: min(indent, @options.width - width),
    width,
    is_too_wide: item.width > @options.width,
  })

  @end_band(1)
  if item.is_title and @options.sections is :repeated_titles { @has_title_to_repeat = true }

  // The search for these facts is slow and unsteady without the lemmas.
  spec band = [@cells[@cells.size - 1]]
  prove @cells == old @cells + band
  proof lemmas.join_rows(old @cells, band, @screen, top)
  proof lemmas.join_breaks(old @cells, band, items, @bulky_over, @options)
  proof lemmas.join_tight_cells(old @cells, band, items, @options)
  proof lemmas.join_repeats(old @cells, band, items, @options)
  proof lemmas.join_indents(old @cells, band, items, @options)
  proof lemmas.join_spills(old @cells, band)
  proof lemmas.rows_of_band(old @cells, band, @screen, top)
  proof lemmas.one_more_band(old @cells, band, items, @bulky_over, @options)
}

// Adds a grid of the next items, with its first column at the indent.
pub fn Sheet.add_grid(edit self, items: [Item], grid: Grid, indent: Size, max_rows: Size) {
  require grid.slots.size >= 1
  proved require indent == @options.width - rules.width_left(items, @cells.size, @options)
  proved require @holds(items) and @has_rows(max_rows)
  proved require is_band(grid, items[@cells.size..], max_rows, Options {
    ..@options,
    width: @options.width - indent,
  })

  proved require @may_break(items)
    and rules.can_share_rows(
      items,
      @cells.size,
      @cells.size + grid.slots.size,
      @bulky_over,
      @options,
    )
  claim not @is_at_new_screen()
  claim @holds(items)
    and @cells.size == old @cells.size + grid.slots.size
    and @options == old @options
  claim if are_bands_best(old @cells, items, @bulky_over, @options)
      and is_best_band(@cells[old @cells.size..], items, old @cells.size, @bulky_over, @options) {
    are_bands_best(@cells, items, @bulky_over, @options)
  }

  claim every limit: Size {
    if only_long_cells_spill(limit, old @cells, items, @options)
        and invariants.only_long_slots_spill(limit, grid.slots, items[old @cells.size..]) {
      only_long_cells_spill(limit, @cells, items, @options)
    }
  }

  claim @cells[old @cells.size].row == old @top
  claim every cell in @cells[old @cells.size..] { cell.row < old @top + grid.rows }
  claim if wastes_no_width(old @cells, items, @options)
      and is_tight(grid, items[old @cells.size..], @options.gap) {
    wastes_no_width(@cells, items, @options)
  }

  proof lemmas.run_has_one_indent(
    items,
    @cells.size,
    @cells.size + grid.slots.size,
    @bulky_over,
    @options,
  )
  added = grid.slots.map(slot => @cell_for(slot, grid.edges, indent))
  spec before = @cells
  spec band = added
  prove every j, cell in band {
    cell.row == @top or any i in 0..j { band[i].row + 1 == cell.row }
  }

  // Without these, the proof needs a long search.
  prove every index in before.size..before.size + band.size {
    rules.left_edge(items, index, @options) == indent
  }

  proof lemmas.join_titles(before, band, items, @options)
  proof lemmas.join_order(before, band, @options)

  proof lemmas.join_rows(before, band, @screen, @top)
  proof lemmas.join_repeats(before, band, items, @options)
  proof lemmas.join_indents(before, band, items, @options)
  proof lemmas.spills_of_grid(band, grid.slots, @screen, @top)
  proof lemmas.join_spills(before, band)
  proof lemmas.join_breaks(before, band, items, @bulky_over, @options)
  proof lemmas.rows_of_band(before, band, @screen, @top)
  prove lemmas.bottom(band, @top) == @top + grid.rows
  proof lemmas.tight_cells(band, grid, items[before.size..], indent, @options)
  proof lemmas.join_tight_cells(before, band, items, @options)
  proof lemmas.one_more_band(before, band, items, @bulky_over, @options)

  @cells.append(added)
  @end_band(grid.rows)

  prove @cells == before + band and @cells[before.size..] == band

  // One part at a time, since the search for all of them at once is slow and unsteady.
  prove @holds(items) by {
    prove every index, cell in @cells { has_room(cell, items[index], @options) and @is_past(cell) }
    prove every j in 0..@cells.size {
      every i in 0..j { precedes(@cells[i], @cells[j], @options) }
    }

    prove are_titles_kept(@cells, items, @options)
    prove are_aligned(@cells)
    prove @follows_on(items)
  }
}

fn Sheet.cell_for(self, slot: Slot, edges: [Int], indent: Size) -> Cell {
  proved require slot.column + slot.span < edges.size and @top + slot.row <= 1 << 56
  proved require 0
    <= edges[slot.column]
    <= edges[slot.column + slot.span] - @options.gap
    <= @options.width - indent

  Cell {
    screen: @screen,
    band: @band,
    row: @top + slot.row,
    column: slot.column,
    span: slot.span,
    offset: indent + edges[slot.column],
    width: edges[slot.column + slot.span] - @options.gap - edges[slot.column],
    is_too_wide: false,
  }
}

fn Sheet.end_band(edit self, rows: Size) {
  proved require @band < @cells.size and @top + rows <= @cells.size
  proved require @total_rows <= 2 * @cells.size

  @band += 1
  @top += rows
  @total_rows += rows
}
