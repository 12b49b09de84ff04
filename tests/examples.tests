// Grids, screens and flowing titles, with spilling off.

import columns { Options, ScreenTooShort, arrange, entry, title }
import ./helpers { picture }

test "no items take no cells and no screens" {
  layout = arrange([], Options { width: 80 })
  expect layout.cells.is_empty() and layout.screens.is_empty()
}

test "each column is only as wide as its own items" {
  expect picture("a b cherry damson e f g", Options { width: 15 }) == [
    "a  cherry  e  g",
    "b  damson  f",
  ]
}

test "a row may end exactly at the width, with no gap after it" {
  expect picture("ab cd", Options { width: 6 }) == ["ab  cd"]
  expect picture("ab cd", Options { width: 5 }) == ["ab", "cd"]
  expect picture("ab cd", Options { width: 4, gap: 0 }) == ["abcd"]
}

test "uneven columns are used where even ones don't fit" {
  expect picture("a b cherry damson e f", Options { width: 9 }) == [
    "a       e",
    "b       f",
    "cherry",
    "damson",
  ]
}

test "an item that's too wide is flagged, and has a row between those before and after it" {
  expect picture("a b c watermelon d e", Options { width: 5 }) == [
    "a  c",
    "b",
    "watermelon",
    "d  e",
  ]

  cells = arrange([entry(5), entry(6)], Options { width: 5 }).cells
  expect cells.map(cell => (cell.is_too_wide, cell.width)) == [(false, 5), (true, 5)]
}

test "reading across, each row is filled in turn" {
  expect picture("a cherry b c damson d e", Options { width: 12, direction: :across }) == [
    "a  cherry  b",
    "c  damson  d",
    "e",
  ]
}

test "three columns are found where two don't fit" {
  expect picture("apple b c grape e f", Options { width: 11, direction: :across }) == [
    "apple  b  c",
    "grape  e  f",
  ]
}

test "each screen is read down by itself, and has columns of its own" {
  expect picture("a b c d e f cherry h i j k", Options { width: 9, height: 2 }) == [
    "a  c  e",
    "b  d  f",
    "~",
    "cherry  i",
    "h       j",
    "~",
    "k",
  ]
}

test "reading across, a long item only costs its own screen a column" {
  expect picture("a b c d e f cherry h i", Options { width: 9, height: 2, direction: :across }) == [
    "a  b  c",
    "d  e  f",
    "~",
    "cherry  h",
    "i",
  ]
}

test "a row that's too wide counts toward the height" {
  expect picture("watermelon a b c pineapple", Options { width: 4, height: 2 }) == [
    "watermelon",
    "a  b",
    "~",
    "c",
    "pineapple",
  ]
}

test "reading down, a title isn't left at the foot of a column" {
  expect picture("A: a B: b c", Options { width: 6 }) == ["A:  B:", "a   b", "    c"]
}

test "reading across, a title has a row to itself" {
  expect picture("A: a b c B: cherry d", Options { width: 9, direction: :across }) == [
    "A:",
    "a  b  c",
    "B:",
    "cherry  d",
  ]
}

test "a title isn't left at the foot of a screen" {
  options = Options { width: 2, height: 3, direction: each(:down, :across) }
  expect picture("A: a B: b", options) == ["A:", "a", "~", "B:", "b"]
}

test "a title stays with an entry that's too wide" {
  expect picture("a b B: watermelon c", Options { width: 9, height: 2 }) == [
    "a  b",
    "~",
    "B:",
    "watermelon",
    "~",
    "c",
  ]
}

test "the title of an empty section has nothing to stay with" {
  expect picture("a A: B:", Options { width: 9, height: 1 }) == ["a  A:  B:"]
}

test "a screen of one row can't hold a title and its entry" {
  items = [entry(1), title(1), entry(1)]
  expect arrange(items, Options { width: 80, height: 1 }) fails ScreenTooShort { title: 1 }
}

// "a | cherry damson | b" would take two rows.
test "a column isn't left short to save a row" {
  expect picture("a cherry damson b", Options { width: 12 }) == ["a       b", "cherry", "damson"]
}

// With "plum" on a screen by itself, the rest would fit on the next.
test "a screen isn't ended early to save a later one" {
  options = Options { width: 5, gap: 1, height: 2 }
  expect picture("plum a b cc fig", options) == ["plum", "a", "~", "b cc", "~", "fig"]
  expect picture("a b cc fig", options) == ["a cc", "b fig"]
}

test "a screen ends when its grid can hold no more, even with rows to spare" {
  options = Options { width: 9, height: 3, direction: each(:down, :across) }
  expect picture("a b c pineapple", options) == ["a  b  c", "~", "pineapple"]
}
