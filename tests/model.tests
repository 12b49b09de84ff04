// Compares the package with a slow model, which builds every grid and keeps the best that fits.

import columns { Cell, Direction, Item, Options, arrange, entry }

// A table of the items' positions. Each line is a column if it's read down, and otherwise a row.
data Table { lines: List<List<Int>>, direction: Direction }

fn deal(start: Int, end: Int, line_size: Int, direction: Direction) -> Table {
  var lines = List<List<Int>>(), line = List<Int>()
  for index in start..end {
    if line.size == line_size { lines.push(replace(edit line, [])) }
    line.push(index)
  }

  lines.push(line)
  Table { lines, direction }
}

fn Table.columns(self) -> List<List<Int>> {
  if @direction is :down { return @lines }
  List.filled_by(@lines[0].size, column => @lines.filter_map(row => row.get(column)))
}

fn Table.rows(self) -> Int { @columns().map(column => column.size).max() else 0 }

fn widest(items: [Item], column: [Int]) -> Size {
  column.map(index => items[index].width).max() else 0
}

fn Table.fits(self, items: [Item], options: Options) -> Bool {
  all = @columns()
  all.sum(column => widest(items, column)) + options.gap * (all.size - 1) <= options.width
}

// Takes the table with the most items, then the fewest rows, and then the most columns.
fn best_table(items: [Item], start: Int, last_end: Int, max_rows: Int, options: Options) -> Table? {
  for end in reverse start + 1..=last_end {
    tables = List.filled_by(end - start, less => deal(start, end, less + 1, options.direction))
    fitting = tables.filter(table => table.rows() <= max_rows and table.fits(items, options))
    if fitting.min_by(table => (table.rows(), -table.columns().size)) is some(best) { return best }
  }

  none
}

fn model(items: [Item], options: Options) -> List<Cell> {
  height = options.height else items.size
  var cells = List<Cell>(), screen = 0, band = 0, top = 0
  while cells.size < items.size {
    start = cells.size
    is_too_wide = items[start].width > options.width
    count = items[start..].find_where(item => item.width > options.width) else (items.size - start)
    found = if not is_too_wide {
      best_table(items, start, start + count, height - top, options)
    } else if top < height {
      some(deal(start, start + 1, 1, :down))
    } else {
      none
    }

    table = found else {
      screen += 1
      top = 0
      continue
    }

    var placed = List<(Int, Cell)>(), offset = 0
    for column, indexes in table.columns() {
      width = if is_too_wide { options.width } else { widest(items, indexes) }
      for row, index in indexes {
        placed.push(
          (index, Cell { screen, band, row: top + row, column, offset, width, is_too_wide })
        )
      }

      offset += width + options.gap
    }

    cells.append(placed.sorted_by(pair => pair.0).map(pair => pair.1))
    band += 1
    top = if cells.size < start + count { height } else { top + table.rows() }
  }

  cells
}

type Small = Int where 0 <= it <= 12
type Space = Int where 0 <= it <= 40
type Gap = Int where 0 <= it <= 3
type Short = Int where 1 <= it <= 5

test "it agrees with the model" (
  widths: List<Small>,
  width: Space,
  gap: Gap,
  direction: Direction,
  height: Short?,
) {
  items = widths.map(size => entry(size))
  options = Options { width, gap, direction, height }
  expect arrange(items, options).cells == model(items, options)
}

test "it agrees with the model on every list of up to six items, of three widths" {
  options = Options {
    width: each(3, 6, 7, 9),
    gap: 1,
    direction: each(Direction.all),
    height: each(none, 1, 2, 3),
  }

  for size in 0..=6 {
    for digits in 0..3.pow(size) {
      items = List.filled_by(size, place => entry([0, 1, 4][digits / 3.pow(place) % 3]))
      expect arrange(items, options).cells == model(items, options)
    }
  }
}
