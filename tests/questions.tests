// What the package does today, in the cases that NOTES.md asks the owner about. An answer may
// change any of these.

import columns { Options }
import ./pictures { picture }

test "reading down, a long item at the end has no neighbors on its right to spill across" {
  options = Options { width: 10, spill: true }
  expect picture("watermelon a b c d e f g h", options).size == 3
  expect picture("a b c d e f g h watermelon", options).size == 9
  expect picture("a b c d e f g h watermelons", options).size == 3
}
