// Listings that sit right at the edge of a rule, where a small change would move an item.

import columns { Direction, Options, ScreenTooShort, arrange, entry, title }
import ./helpers { flagged, heights, listing, offsets, rows }

test "a title that's too wide is flagged, and its entries are a band of their own" {
  layout = arrange(listing("1 T9 1 1 1"), Options { width: 6 })
  expect rows(layout) == ["[0] [1] [2 4] [3]"]
  expect flagged(layout) == [1] and layout.cells[1].width == 6
  expect layout.cells.map(cell => cell.band) == [0, 1, 2, 2, 2]
  expect offsets(layout)[2..] == [0, 0, 3]
}

test "at a width of 0, items of no width share a row only if there's no gap" {
  items = listing("0 0 1 0")
  options = Options { width: 0, direction: each(Direction.all) }
  layout = arrange(items, Options { ..options, gap: 0 })
  expect rows(layout) == ["[0 1] [2] [3]"] and flagged(layout) == [2]
  expect layout.cells.all(cell => cell.offset == 0 and cell.width == 0)
  expect rows(arrange(items, options)) == ["[0] [1] [2] [3]"]
}

test "reading across, of the grids with the fewest rows, the one with the most columns is used" {
  items = List.filled(5, entry(1))
  expect rows(arrange(items, Options { width: 10, direction: :across })) == ["[0 1 2 3] [4]"]
  expect rows(arrange(items, Options { width: 10 })) == ["[0 2 4] [1 3]"]
}

test "a height of 1 is refused in words that name the first title that has an entry" {
  expect arrange(listing("T1 T1 1 T1 1"), Options { width: 10, height: 1 }) fails ScreenTooShort {
    title: 1,
  }

  failure = ScreenTooShort { title: 1 }
  expect "{failure}" == "a height of 1 leaves no room for an entry below the title at position 1"
}

test "of two middle widths, the median is the smaller" {
  options = Options { width: 11, spill: true }
  expect rows(arrange(listing("1 1 1 1 1 3 3 3 3 6"), options)) == ["[0 3 6] [1 4 7] [2 5 8] [9]"]
  expect rows(arrange(listing("1 1 1 1 3 3 3 3 3 6"), options)) == ["[0 5] [1 6] [2 7] [3 8] [4 9]"]
}

test "a spill below a repeated title, in an indented block, saves a screen" {
  items = [title(4)] + List.filled(9, entry(2)) + [entry(6)] + List.filled(5, entry(2))
  options = Options { width: 16, height: 3, sections: :repeated_titles, indent: 2 }
  layout = arrange(items, Options { ..options, spill: true })
  expect rows(layout) == ["[0] [1 3 5 7] [2 4 6 8]", "[0] [9 11 12 14] [10 13 15]"]
  expect (layout.cells[10].span, layout.cells[10].offset, layout.cells[10].width) == (2, 2, 6)
  expect arrange(items, options).screens.size == 3
}

test "reading down, the need for a neighbor can cost all that spilling would save" {
  middle = List.filled(98, entry(18))
  options = Options { width: 80, spill: true }

  halves = [entry(40)] + middle + [entry(40)]
  expect arrange(halves, options) == arrange(halves, Options { ..options, spill: false })
  expect heights(arrange(halves, options)) == [100]

  bulky = arrange([entry(41)] + middle + [entry(41)], options)
  expect heights(bulky) == [27]
  expect bulky.screens[0].rows[0] == [0] and bulky.screens[0].rows[26] == [99]
}
