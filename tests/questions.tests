// What the package does today, in the cases that NOTES.md asks the owner about. An answer may
// change any of these.

import columns { Options }
import ./pictures { picture }

// "a | cherry damson | b" would take two rows.
test "a column isn't left short to save a row" {
  expect picture("a cherry damson b", Options { width: 12 }) == ["a       b", "cherry", "damson"]
}

// With "plum" on a screen by itself, the rest would fit on the next.
test "a screen isn't ended early to save a later one" {
  options = Options { width: 5, gap: 1, height: 2 }
  expect picture("plum a b cc fig", options) == ["plum", "a", "~", "b cc", "~", "fig"]
  expect picture("a b cc fig", options) == ["a cc", "b fig"]
}

test "a screen ends when its grid can hold no more, even with rows to spare" {
  options = Options { width: 9, height: 3, direction: each(:down, :across) }
  expect picture("a b c pineapple", options) == ["a  b  c", "~", "pineapple"]
}

test "reading down, a long item at the end has no neighbors on its right to spill across" {
  options = Options { width: 10, spill: true }
  expect picture("watermelon a b c d e f g h", options).size == 3
  expect picture("a b c d e f g h watermelon", options).size == 9
  expect picture("a b c d e f g h watermelons", options).size == 3
}
