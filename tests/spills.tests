// What a spill looks like, which spills are allowed, and when they're kept.

import columns { Options, arrange, entry }
import ./helpers { listing, offsets, own_row_cell, picture, rows }

const spilling = Options { width: 14, spill: true }
const wide_third = listing("2 2 14") + List.filled(14, entry(2))

test "reading down, a very long item spills, and the columns go on around it" {
  words = "aa watermelon bb cc dd ee ff gg hh ii"
  expect picture(words, Options { width: 14 }).size == 5
  expect picture(words, Options { width: 14, spill: true }) == [
    "aa  cc  ee  gg",
    "watermelon  hh",
    "bb  dd  ff  ii",
  ]
}

test "reading across, a very long item spills, and its row goes on after it" {
  words = "aa bb cc dd watermelon ee ff gg hh ii"
  expect picture(words, Options { width: 14, direction: :across, spill: true }) == [
    "aa  bb  cc  dd",
    "watermelon  ee",
    "ff  gg  hh  ii",
  ]
}

test "a spill can save a screen" {
  words = "aa watermelon bb cc dd ee ff gg hh ii jj kk ll mm"
  expect picture(words, Options { width: 14, height: 2 }).count(line => line == "~") == 2
  expect picture(words, Options { width: 14, height: 2, spill: true }) == [
    "aa  bb  cc  dd",
    "watermelon  ee",
    "~",
    "ff  hh  jj  ll",
    "gg  ii  kk  mm",
  ]
}

test "nothing spills unless it saves a row or a screen" {
  expect picture("a watermelon b c", Options { width: 13, spill: true }) == [
    "a           b",
    "watermelon  c",
  ]
}

test "an item spills if it's over twice the median width, and not if it's just twice" {
  options = Options { width: 11, gap: 1, direction: :across, spill: true }
  expect picture("aa bb cc dd lemon ee ff gg hh ii", options) == [
    "aa bb cc dd",
    "lemon ee ff",
    "gg hh ii",
  ]

  expect picture("aa bb cc dd lime ee ff gg hh ii", options) == [
    "aa bb   cc",
    "dd lime ee",
    "ff gg   hh",
    "ii",
  ]
}

test "long items don't spill if they're over a tenth of the listing" {
  options = Options { width: 11, gap: 1, direction: :across, spill: true }
  words = "aa bb cc dd lemon ee ff mango gg hh"
  expect picture(words, options) == picture(words, Options { ..options, spill: false })
  expect picture(words + " ii jj kk ll", options) == [
    "aa bb cc dd",
    "lemon ee ff",
    "mango gg hh",
    "ii jj kk ll",
  ]
}

test "reading down, an item that would spill across a whole row is a band of its own instead" {
  layout = arrange(wide_third, spilling)
  expect rows(layout) == ["[0 1] [2] [3 7 11 15] [4 8 12 16] [5 9 13] [6 10 14]"]
  expect layout.cells[2] == own_row_cell(band: 1, row: 1, width: 14)
  expect layout.cells.count(cell => cell.band == 1) == 1
}

test "reading across, a spill may be alone in its row" {
  layout = arrange(wide_third, Options { ..spilling, direction: :across })
  expect rows(layout) == ["[0 1] [2] [3 4 5 6] [7 8 9 10] [11 12 13 14] [15 16]"]
  expect layout.cells[2].span == 4
}

test "reading down, a spill isn't alone in a row of an indented block" {
  options = Options { ..spilling, width: 16, sections: :blocks, indent: 2 }
  layout = arrange(listing("T4") + wide_third, options)
  expect rows(layout) == ["[0] [1 2] [3] [4 8 12 16] [5 9 13 17] [6 10 14] [7 11 15]"]
  expect (layout.cells[3].span, layout.cells[3].offset) == (1, 2)
}

// Either of these is right, since the search for spills may miss the second.
test "reading down, a spill isn't alone in the last row, even if it isn't bulky" {
  found = rows(arrange(listing("2 9 3 3 3"), Options { ..spilling, width: 18 }))
  expect found == ["[0 3] [1 4] [2]"] or found == ["[0 2 3] [1 4]"]
}

test "reading down, a spill takes fewer columns if that gives it a neighbor" {
  expect picture("aa raspberry fig nut yam", Options { ..spilling, width: 18 }) == [
    "aa  fig    nut",
    "raspberry  yam",
  ]
}

test "reading down, one neighbor is enough for a spill" {
  layout = arrange(listing("2 2 10") + List.filled(11, entry(2)), spilling)
  expect rows(layout) == ["[0 4 7 10] [1 5 8 11] [2 12] [3 6 9 13]"]
  expect layout.cells[2].span == 3
}

test "a long title widens its column, and doesn't spill over another section's entry" {
  items = listing("T4 4 4 T10 4 T4 4 4")
  layout = arrange(items, Options { ..spilling, width: 20 })
  expect layout == arrange(items, Options { width: 20 })
  expect rows(layout) == ["[0 5] [1 6] [2 7] [3] [4]"]
  expect offsets(layout) == [0, 0, 0, 0, 0, 12, 12, 12]
}

test "a title can still be bulky" {
  layout = arrange(listing("T4 4 T14 4 T4 4 4"), Options { ..spilling, width: 16 })
  expect rows(layout) == ["[0] [1] [2] [3 4 6] [5]"]
  expect layout.cells[2].span == 1 and layout.cells.count(cell => cell.band == 1) == 1
  expect layout.cells[2].band == 1
}

test "a title doesn't spill even where it would have a neighbor in its row" {
  items = listing("2 T10") + List.filled(12, entry(2))
  expect arrange(items, spilling).cells[1].span == 1
}

test "a spill is kept if it saves a screen and no row" {
  layout = arrange(listing("2 2 2 2 10 2"), Options { ..spilling, direction: :across, height: 2 })
  expect rows(layout) == ["[0 1 2 3] [4 5]"]
  expect layout.cells[4].span == 3 and layout.cells[5].offset == 12
}

// The 8 is bulky. If the 7 didn't spill, it would have a screen to itself.
test "a spill below a bulky item's own row is kept if it saves a screen and no row" {
  options = Options { ..spilling, direction: :across, height: 6 }
  layout = arrange(listing("6 2 8 2 2 2 2 5 2 2 2 7"), options)
  expect rows(layout) == ["[0 1] [2] [3 4 5] [6 7 8] [9 10] [11]"]
  expect layout.cells[2].span == 1 and layout.cells[11].span == 2
}

// The 19 is bulky. Spills alone take 12 rows on two screens, and its own row alone takes 10 on
// three, so neither is shorter than the other.
test "spills and a bulky item's own row are kept if they're only shorter together" {
  items = listing("2 2 2 10 2 2 2 2 9 2 2 2 2 2 2 2 2 9 19 2 2 9 2 2 2 2 2")
  expect rows(arrange(items, Options { width: 20, direction: :across, height: 6, spill: true }))
    == [
      "[0 1 2] [3 4] [5 6 7] [8 9 10] [11 12 13] [14 15 16]",
      "[17] [18] [19 20 21] [22 23 24] [25 26]",
    ]
}
