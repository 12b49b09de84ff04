// Sections as blocks, and their titles repeated on later screens.

import columns { Layout, Options, ScreenTooShort, Sections, arrange, entry, title }
import ./helpers { listing, offsets, own_row_cell, picture, rows, two_sections }

const blocks = Options { width: 10, sections: :blocks }
const repeated = Options { width: 10, sections: :repeated_titles }

fn repeats(layout: Layout) -> List<Size?> { layout.screens.map(screen => screen.repeated_title) }

const long_section = [title(4)] + List.filled(20, entry(1))

test "sections flow unless blocks are asked for" {
  layout = arrange(two_sections, Options { width: 24 })
  expect rows(layout) == ["[0 5] [1 6] [2 7] [3 8] [4 9]"]
  expect layout == arrange(two_sections, Options { width: 24, sections: :flowing })
}

test "in blocks, a title is a band, and each section has its own columns" {
  layout = arrange(two_sections, Options { width: 24, sections: each(:blocks, :repeated_titles) })
  expect rows(layout) == ["[0] [1 3 5] [2 4] [6] [7 8 9]"]
  expect offsets(layout) == [0, 0, 0, 9, 9, 17, 0, 0, 8, 16]
  expect layout.cells[0] == own_row_cell(band: 0, row: 0, width: 6)
  expect layout.cells[6] == own_row_cell(band: 2, row: 3, width: 5)
}

test "a block goes on over the next screen" {
  layout = arrange(long_section, Options { ..blocks, height: 3 })
  expect rows(layout) == ["[0] [1 3 5 7] [2 4 6 8]", "[9 12 15 18] [10 13 16 19] [11 14 17 20]"]
  expect repeats(layout) == [none, none]
}

test "a block needs room for its title and first entry, or one row if it's empty" {
  options = Options { ..blocks, height: 4, direction: each(:down, :across) }
  expect picture("A: a b B: c", options) == ["A:", "a  b", "B:", "c"]
  expect picture("a A: b B: c", options) == ["a", "A:", "b", "~", "B:", "c"]
  expect picture("a A: b B: C: c", options) == ["a", "A:", "b", "B:", "~", "C:", "c"]
}

test "in blocks, a long title doesn't count among the widest tenth" {
  expect picture("Tropicals: a b c d e f g h watermelon", Options { ..blocks, spill: true }) == [
    "Tropicals:",
    "a  c  e  g",
    "b  d  f  h",
    "watermelon",
  ]
}

// If they did, the last entry would be bulky, and its own row would save one.
test "in blocks, short titles don't pull the median down" {
  items = List.filled(11, title(1)) + List.filled(9, entry(3)) + [entry(6)]
  options = Options { ..blocks, gap: 0 }
  expect arrange(items, Options { ..options, spill: true }) == arrange(items, options)
}

test "in blocks, a long entry doesn't get its own row if nothing would be saved" {
  options = Options { ..blocks, height: 4, spill: each(false, true) }
  expect rows(arrange(listing("T2 1 1 1 10 T2 1"), options)) == ["[0] [1 2 3]", "[4] [5] [6]"]
}

test "a height of 1 is refused just if a title has an entry, in every setting" {
  options = Options { width: 10, height: 1, sections: each(Sections.all) }
  expect arrange(listing("T12 4 4 11 4"), options) fails ScreenTooShort { title: 0 }
  expect rows(arrange(listing("8 8 T8 T8"), options)) == ["[0]", "[1]", "[2]", "[3]"]
}

test "a repeat takes a screen's first row, and has no cell or band" {
  layout = arrange(long_section, Options { ..repeated, height: 3 })
  expect rows(layout)
    == ["[0] [1 3 5 7] [2 4 6 8]", "[0] [9 11 13 15] [10 12 14 16]", "[0] [17 18 19 20]"]

  expect repeats(layout) == [none, 0, 0]
  expect layout.cells.size == 21 and layout.cells[0] == own_row_cell(band: 0, row: 0, width: 4)
  expect (layout.cells[9].band, layout.cells[9].row) == (2, 1)
  expect (layout.cells[17].band, layout.cells[17].row) == (3, 1)
}

test "a title is repeated reading across too" {
  expect rows(arrange(long_section, Options { ..repeated, height: 3, direction: :across }))
    == ["[0] [1 2 3 4] [5 6 7 8]", "[0] [9 10 11 12] [13 14 15 16]", "[0] [17 18 19 20]"]
}

test "only a screen that opens with an entry of a section repeats a title" {
  layout = arrange(listing("8 8 8 8 T3 T3 8 8 T3 8 8 8"), Options { ..repeated, height: 3 })
  expect rows(layout) == ["[0] [1] [2]", "[3] [4]", "[5] [6] [7]", "[8] [9] [10]", "[8] [11]"]
  expect repeats(layout) == [none, none, none, none, 8]
}

test "a title is repeated if it's too wide, and above an entry that is" {
  layout = arrange(listing("T12 4 4 11 4"), Options { ..repeated, height: 2 })
  expect rows(layout) == ["[0] [1 2]", "[0] [3]", "[0] [4]"]
  expect layout.cells.map(cell => cell.is_too_wide) == [true, false, false, true, false]
  expect layout.cells[0].width == 10 and layout.cells[3].width == 10
  expect layout.cells.map(cell => cell.band) == [0, 1, 1, 2, 3]
}

test "a long entry's own row can save a screen and its repeat" {
  items = listing("T2 1 1 1 1 1 1 1 1 10")
  options = Options { ..repeated, height: 4 }
  expect rows(arrange(items, options)) == ["[0] [1 3 5 7] [2 4 6 8]", "[0] [9]"]

  layout = arrange(items, Options { ..options, spill: true })
  expect rows(layout) == ["[0] [1 3 5 7] [2 4 6 8] [9]"] and repeats(layout) == [none]
}

test "a long entry gets its own row if that saves just a repeat" {
  items = listing("T2 1 1 1 10 T2 1")
  options = Options { ..repeated, height: 4 }
  expect rows(arrange(items, options)) == ["[0] [1 2 3]", "[0] [4] [5] [6]"]
  expect rows(arrange(items, Options { ..options, spill: true })) == ["[0] [1 2 3] [4]", "[5] [6]"]
}

test "a loop that draws screens draws the repeats too" {
  expect picture("Fruit: fig kiwi lime pear Nuts: pecan", Options { ..repeated, height: 2 }) == [
    "Fruit:",
    "fig  kiwi",
    "~",
    "Fruit:",
    "lime  pear",
    "~",
    "Nuts:",
    "pecan",
  ]
}
