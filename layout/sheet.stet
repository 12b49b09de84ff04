// Stacks bands on screens, and turns their slots into cells.

import ../columns { Cell, Item, Options }
import ./grid { Grid }

pub type Sheet {
  options: Options,
  pub readonly cells: List<Cell> = [],
  // On all the screens together.
  total_rows: Size = 0,
  // Where the next band goes.
  screen: Size = 0,
  band: Size = 0,
  top: Size = 0,
}

pub fn Sheet.new(options: Options) -> Sheet { Sheet { options } }

pub fn Sheet.is_shorter_than(self, other: Sheet) -> Bool {
  @total_rows < other.total_rows and @screen <= other.screen
}

// Returns none if the height isn't limited.
pub fn Sheet.rows_left(self) -> Size? { (try @options.height) - @top }

pub fn Sheet.next_screen(edit self) {
  @screen += 1
  @top = 0
}

pub fn Sheet.make_room(edit self, rows: Size) {
  if @rows_left() is some(left) and left < rows { @next_screen() }
}

// Gives an item a row to itself.
pub fn Sheet.add_lone(edit self, item: Item) {
  @cells.push(Cell {
    screen: @screen,
    band: @band,
    row: @top,
    column: 0,
    span: 1,
    offset: 0,
    width: min(item.width, @options.width),
    is_too_wide: item.width > @options.width,
  })

  @band += 1
  @top += 1
  @total_rows += 1
}

pub fn Sheet.add_grid(edit self, grid: Grid) {
  for slot in grid.slots {
    offset = grid.edges[slot.column]
    @cells.push(Cell {
      screen: @screen,
      band: @band,
      row: @top + slot.row,
      column: slot.column,
      span: slot.span,
      offset,
      width: grid.edges[slot.column + slot.span] - @options.gap - offset,
      is_too_wide: false,
    })
  }

  @band += 1
  @top += grid.rows
  @total_rows += grid.rows
}
