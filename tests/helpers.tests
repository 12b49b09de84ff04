// Short ways for an example to write its items, and the layout that it expects.

import columns { Cell, Item, Layout, Options }

pub const two_sections = listing("T6 5 7 6 4 3 T5 6 6 8")

// A word is an item's width, with a T in front for a title.
pub fn listing(words: Str) -> List<Item> {
  words.words().map(word => Item {
    width: word.trim_prefix("T").to_int() else panic("not a width"),
    is_title: word.starts_with("T"),
  })
}

// Each screen as its rows, and each row as the positions of its items.
pub fn rows(layout: Layout) -> List<Text> {
  layout.screens.map(screen => {
    screen.rows.map(row => "[" + row.map(index => "{index}").join(" ") + "]").join(" ")
  })
}

pub fn heights(layout: Layout) -> List<Size> { layout.screens.map(screen => screen.rows.size) }

pub fn offsets(layout: Layout) -> List<Size> { layout.cells.map(cell => cell.offset) }

// The positions of the items that are too wide.
pub fn flagged(layout: Layout) -> List<Int> {
  List.filled_by(layout.cells.size, index => index).filter(index => layout.cells[index].is_too_wide)
}

// The cell of an item that has a row to itself, at the left edge of the first screen.
pub fn own_row_cell(band: Size, row: Size, width: Size) -> Cell {
  Cell { screen: 0, band, row, column: 0, span: 1, offset: 0, width, is_too_wide: false }
}

// Arranges the words and draws them. One that ends in a colon is a title. A line of "~" goes
// between screens. The test fails if two words overlap.
pub fn picture(words: Str, options: Options) -> List<Text> {
  labels = words.words().list()
  layout = columns.arrange(
    labels.map(label => Item { width: label.size, is_title: label.ends_with(":") }),
    options,
  )
  var lines = List<Text>()
  for screen in layout.screens {
    if not lines.is_empty() { lines.push("~") }
    for row in screen.rows {
      var line = ""
      for index in row {
        expect line.size <= layout.cells[index].offset
        line = line.pad_end(layout.cells[index].offset) + labels[index]
      }

      lines.push(line)
    }
  }

  lines
}
