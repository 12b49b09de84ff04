// Compares the package with a slow model, which builds every grid and keeps the best that fits.

import columns { Cell, Direction, Item, Options, ScreenTooShort, Sections, arrange, entry }

// A table of the items' positions. Each line is a column if it's read down, and otherwise a row.
data Table { lines: List<List<Int>>, direction: Direction }

fn heads_entry(items: [Item], index: Int) -> Bool {
  items[index].is_title and items.get(index + 1)?.is_title == false
}

// The indent of an entry of a section, in blocks. One that's over the width counts as the width.
fn indent_for(items: [Item], index: Int, options: Options) -> Size {
  if options.sections is :flowing or items[index].is_title { return 0 }
  if items[..index].any(item => item.is_title) { min(options.indent, options.width) } else { 0 }
}

// Where the item's band starts. An item is moved back from the indent by as much as it would stick
// out, but not past the left edge.
pub fn band_offset(items: [Item], index: Int, options: Options) -> Size {
  indent = indent_for(items, index, options)
  excess = indent + items[index].width - options.width
  if excess > 0 { max(indent - excess, 0) } else { indent }
}

pub fn is_alone(items: [Item], index: Int, options: Options) -> Bool {
  indent_for(items, index, options) + items[index].width > options.width
    or (items[index].is_title and options.direction is :across)
    or (items[index].is_title and options.sections is not :flowing)
    or (heads_entry(items, index) and items[index + 1].width > options.width)
}

// The title that's shown again if this item is the first on a screen.
pub fn title_to_repeat(items: [Item], index: Int, options: Options) -> Size? {
  if options.sections is not :repeated_titles or items[index].is_title { return none }
  items[..index].find_last_where(item => item.is_title)
}

fn deal(items: [Item], start: Int, end: Int, line_size: Int, direction: Direction) -> Table {
  var lines = List<List<Int>>(), line = List<Int>()
  for index in start..end {
    is_full = line.size == line_size or (line.size == line_size - 1 and heads_entry(items, index))
    if is_full and not line.is_empty() { lines.push(replace(edit line, [])) }
    line.push(index)
  }

  lines.push(line)
  Table { lines, direction }
}

fn Table.columns(self) -> List<List<Int>> {
  if @direction is :down { return @lines }
  List.filled_by(@lines[0].size, column => @lines.filter_map(row => row.get(column)))
}

fn Table.rows(self) -> Int { @columns().map(column => column.size).max() else 0 }

fn widest(items: [Item], column: [Int]) -> Size {
  column.map(index => items[index].width).max() else 0
}

fn Table.fits(self, items: [Item], options: Options) -> Bool {
  if @lines.any(line => heads_entry(items, line[line.size - 1])) { return false }
  all = @columns()
  taken = all.sum(column => widest(items, column)) + options.gap * (all.size - 1)
  indent_for(items, @lines[0][0], options) + taken <= options.width
}

// Takes the table with the most items, then the fewest rows, and then the most columns.
fn best_table(items: [Item], start: Int, last_end: Int, max_rows: Int, options: Options) -> Table? {
  for end in reverse start + 1..=last_end {
    tables =
      List.filled_by(end - start, less => deal(items, start, end, less + 1, options.direction))
    fitting = tables.filter(table => table.rows() <= max_rows and table.fits(items, options))
    if fitting.min_by(table => (table.rows(), -table.columns().size)) is some(best) { return best }
  }

  none
}

pub fn model(items: [Item], options: Options) -> List<Cell> {
  height = options.height else items.size
  var cells = List<Cell>(), screen = 0, band = 0, top = 0
  while cells.size < items.size {
    start = cells.size
    is_too_wide = items[start].width > options.width
    var count = 0
    while start + count < items.size and not is_alone(items, start + count, options) { count += 1 }
    found = if count > 0 {
      best_table(items, start, start + count, height - top, options)
    } else if top + (if heads_entry(items, start) { 1 } else { 0 }) < height {
      some(deal(items, start, start + 1, 1, :down))
    } else {
      none
    }

    table = found else {
      screen += 1
      top = if title_to_repeat(items, start, options) is none { 0 } else { 1 }
      continue
    }

    var placed = List<(Int, Cell)>(), offset: Int = band_offset(items, start, options)
    for column, indexes in table.columns() {
      width = if is_too_wide { options.width } else { widest(items, indexes) }
      for row, index in indexes {
        placed.push(
          (
            index,
            Cell { screen, band, row: top + row, column, span: 1, offset, width, is_too_wide },
          )
        )
      }

      offset += width + options.gap
    }

    cells.append(placed.sorted_by(pair => pair.0).map(pair => pair.1))
    band += 1
    top = if cells.size < start + count { height } else { top + table.rows() }
  }

  cells
}

fn compare(items: [Item], options: Options) {
  first_title = List.filled_by(items.size, index => heads_entry(items, index)).find(true)
  if options.height == 1 and first_title is some(title) {
    expect arrange(items, options) fails ScreenTooShort { title }
  } else {
    layout = arrange(items, options)
    expect layout.cells == model(items, options)
    for number, screen in layout.screens {
      first = layout.cells.find_where(cell => cell.screen == number) else panic("an empty screen")
      expect screen.repeated_title == title_to_repeat(items, first, options)
    }
  }
}

type Small = Int where 0 <= it <= 12
type Space = Int where 0 <= it <= 40
type Gap = Int where 0 <= it <= 3
type Short = Int where 1 <= it <= 5

test "it agrees with the model" (
  widths: List<Small>,
  width: Space,
  gap: Gap,
  direction: Direction,
  height: Short?,
) {
  items = widths.map(size => entry(size))
  compare(items, Options { width, gap, direction, height })
}

test "it agrees with the model where there are titles" (
  drawn: List<(Small, Gap)>,
  width: Space,
  gap: Gap,
  direction: Direction,
  height: Short?,
  sections: Sections,
  indent: Small?,  // This is optional so that no indent is often drawn.
) {
  // The model takes many seconds on a list of a few hundred items.
  set_time_limit(120s)

  items = drawn.map(((size, kind)) => Item { width: size, is_title: kind == 1 })
  compare(items, Options { width, gap, direction, height, sections, indent: indent else 0 })
}

test "it agrees with the model on every list of up to six items, of three widths" {
  options = Options {
    width: each(3, 6, 7, 9),
    gap: 1,
    direction: each(Direction.all),
    height: each(none, 1, 2, 3),
  }

  for size in 0..=6 {
    for digits in 0..3.pow(size) {
      items = List.filled_by(size, place => entry([0, 1, 4][digits / 3.pow(place) % 3]))
      compare(items, options)
    }
  }
}

test "it agrees with the model on every list of five items, short or long, titles or entries" {
  options = Options {
    width: each(3, 6, 7),
    gap: 1,
    direction: each(Direction.all),
    height: each(none, 1, 2, 3),
    sections: each(Sections.all),
    // At these widths, a long entry has room for all of this, for part of it, or for none.
    indent: each(0, 3),
  }

  for digits in 0..4.pow(5) {
    kinds = List.filled_by(5, place => digits / 4.pow(place) % 4)
    compare(kinds.map(kind => Item { width: [1, 4][kind % 2], is_title: kind >= 2 }), options)
  }
}
