// With spilling on, a rare, very long item that's over half the width may get a row to itself.

import columns { Item, Options, arrange, entry, title }
import ./helpers { heights, own_row_cell, picture }

const wide = Options { width: 80, spill: true }
const narrow = Options { width: 10, spill: true }

// 99 short names, and a long one at this position.
fn names(long_at: Size, long_width: Size) -> List<Item> {
  List.filled_by(100, index => entry(if index == long_at { long_width } else { 6 }))
}

test "a long name at the end gets a row to itself" {
  layout = arrange(names(99, 70), Options { ..wide, height: each(none, 24) })
  expect heights(layout) == [11]
  expect layout.cells[99] == own_row_cell(band: 1, row: 10, width: 70)
  for index, cell in layout.cells[..99] {
    expect (cell.band, cell.row, cell.column) == (0, index % 10, index / 10)
    expect (cell.span, cell.offset, cell.width) == (1, 8 * cell.column, 6)
  }
}

test "with spilling off, a long name stays in its column" {
  expect heights(arrange(names(99, 70), Options { width: 80 })) == [50]
  expect heights(arrange(names(99, 70), Options { width: 80, height: 24 })) == [10, 1]
}

test "a long name in the middle cuts the listing into bands" {
  layout = arrange(names(65, 70), wide)
  expect heights(layout) == [12]
  expect layout.cells[..65].all(cell => cell.band == 0 and cell.row <= 6)
  expect layout.cells[65] == own_row_cell(band: 1, row: 7, width: 70)
  expect layout.cells[66..].all(cell => cell.band == 2 and cell.row >= 8)
}

test "a long name still spills where a row to itself is no shorter" {
  layout = arrange(names(0, 70), wide)
  expect heights(layout) == [11]
  expect layout.cells[0].span > 1 and layout.cells.all(cell => cell.band == 0)
}

test "a long name has to be over half the width, and not just half" {
  layout = arrange(names(99, 41), Options { ..wide, width: each(80, 81) })
  expect heights(layout) == [11]
  expect layout.cells[99] == own_row_cell(band: 1, row: 10, width: 41)
  expect heights(arrange(names(99, 40), wide)) == [17]
}

test "a long word costs one row, whether it's first, last or too wide" {
  expect picture("watermelon a b c d e f g h", narrow).size == 3
  expect picture("a b c d e f g h watermelon", narrow).size == 3
  expect picture("a b c d e f g h watermelons", narrow).size == 3
}

test "a long entry's title gets a row too, which can save a screen and no row" {
  items = List.filled(8, entry(1)) + [title(1), entry(10)]
  layout = arrange(items, Options { ..narrow, height: 4 })
  expect heights(layout) == [4]
  expect layout.cells[..8].all(cell => cell.row <= 1)
  expect layout.cells[8] == own_row_cell(band: 1, row: 2, width: 1)
  expect layout.cells[9] == own_row_cell(band: 2, row: 3, width: 10)
}

test "a title and its long entry stay in one band if nothing would be saved" {
  items = List.filled(8, entry(1)) + [title(1), entry(10)]
  layout = arrange(items, Options { ..narrow, height: 3 })
  expect layout == arrange(items, Options { width: 10, height: 3 })
  expect layout.cells[8..].all(cell => cell.band == 1 and cell.screen == 1)
}

test "long entries only get their own rows while they're rare" {
  half = List.filled(8, entry(1)) + [entry(10)]
  layout = arrange(half + half, narrow)
  expect heights(layout) == [6]
  expect layout.screens[0].rows[2] == [8] and layout.screens[0].rows[5] == [17]
  expect heights(arrange(half + half + [entry(10)], narrow)) == [19]
}

test "reading across, the rows on each side of a long word have their own columns" {
  expect picture("kiwi a b watermelon c d lime", Options { ..narrow, direction: :across }) == [
    "kiwi  a  b",
    "watermelon",
    "c  d  lime",
  ]
}

test "a shorter long word still spills, beside one that has a row to itself" {
  expect picture("a lime b c d e f g h i j watermelon", narrow) == [
    "a  c  e  h",
    "lime  f  i",
    "b  d  g  j",
    "watermelon",
  ]
}

test "a long title gets a row to itself, directly above its entry" {
  expect picture("a b c d e f g h Tropicals: i j", narrow) == [
    "a  c  e  g",
    "b  d  f  h",
    "Tropicals:",
    "i  j",
  ]
}
