// A section's entries, set in under its title.

import columns { Cell, Direction, Options, arrange, entry, title }
import ./helpers { flagged, heights, listing, offsets, picture, rows, two_sections }

const indented = Options { width: 10, sections: :blocks, indent: 3 }

test "entries are arranged in the width that the indent leaves, even if that costs a row" {
  options = Options { width: 24, sections: each(:blocks, :repeated_titles) }
  layout = arrange(two_sections, Options { ..options, indent: 2 })
  expect rows(layout) == ["[0] [1 3 5] [2 4] [6] [7 9] [8]"]
  expect offsets(layout) == [0, 2, 2, 11, 11, 19, 0, 2, 2, 10]
  expect layout.cells[1].column == 0 and layout.cells[7].column == 0

  flush = arrange(two_sections, Options { ..options, indent: 0 })
  expect rows(flush) == ["[0] [1 3 5] [2 4] [6] [7 8 9]"] and offsets(flush)[7..] == [0, 8, 16]
  expect flush == arrange(two_sections, options)
}

test "flowing sections ignore the indent" {
  down = arrange(two_sections, Options { width: 24, indent: 2 })
  expect rows(down) == ["[0 5] [1 6] [2 7] [3 8] [4 9]"]
  expect offsets(down) == [0, 0, 0, 0, 0, 9, 9, 9, 9, 9]

  across = arrange(two_sections, Options { width: 24, indent: 2, direction: :across })
  expect rows(across) == ["[0] [1 2 3] [4 5] [6] [7 8 9]"]
  expect [1, 4, 7].all(index => across.cells[index].offset == 0)
}

test "titles aren't indented, nor are the entries before the first" {
  layout = arrange(listing("4 4 T3 T9 4 4"), indented)
  expect rows(layout) == ["[0 1] [2] [3] [4] [5]"]
  expect offsets(layout) == [0, 6, 0, 0, 3, 3] and flagged(layout).is_empty()
}

test "the indent goes on over later screens, with a repeat or without" {
  items = [title(4)] + List.filled(10, entry(1))
  options = Options { ..indented, height: 3, sections: :repeated_titles }
  down = arrange(items, options)
  expect rows(down) == ["[0] [1 3 5] [2 4 6]", "[0] [7 9] [8 10]"]
  expect offsets(down) == [0, 3, 3, 6, 6, 9, 9, 3, 3, 6, 6]

  across = arrange(items, Options { ..options, direction: :across })
  expect rows(across) == ["[0] [1 2 3] [4 5 6]", "[0] [7 8 9] [10]"]
  expect offsets(across) == [0, 3, 6, 9, 3, 6, 9, 3, 6, 9, 3]

  unrepeated = arrange(items, Options { ..options, sections: :blocks })
  expect rows(unrepeated) == ["[0] [1 3 5] [2 4 6]", "[7 9] [8 10]"]
  expect offsets(unrepeated) == offsets(down)
}

test "a flagged item keeps the left edge and the whole width" {
  layout = arrange(listing("T12 3 3 11 3"), Options { ..indented, indent: 2 })
  expect rows(layout) == ["[0] [1 2] [3] [4]"]
  expect offsets(layout) == [0, 2, 7, 0, 2] and flagged(layout) == [0, 3]
  expect layout.cells[0].width == 10 and layout.cells[3].width == 10
}

test "a bulky entry's own row is indented" {
  items = [title(2)] + List.filled(12, entry(1)) + [entry(11)]
  options = Options { ..indented, width: 20, indent: 4 }
  layout = arrange(items, Options { ..options, spill: true })
  expect rows(layout) == ["[0] [1 3 5 7 9 11] [2 4 6 8 10 12] [13]"]
  expect offsets(layout) == [0, 4, 4, 7, 7, 10, 10, 13, 13, 16, 16, 19, 19, 4]
  expect layout.cells[13] is Cell { column: 0, span: 1, width: 11, is_too_wide: false, .. }

  plain = arrange(items, options)
  expect heights(plain) == [8]
  expect offsets(plain)[1..] == List.filled(7, Size(4)) + List.filled(6, Size(7))
}

test "an entry that's only over half of the width that's left isn't bulky" {
  items = [title(2)] + List.filled(12, entry(1)) + [entry(10)]
  layout = arrange(items, Options { ..indented, width: 20, indent: 4, spill: true })
  expect layout.cells[13].band == layout.cells[1].band
}

test "an entry that's too wide for the indent is set in as far as it can be, and isn't flagged" {
  items = listing("T2 9 1 1 7 8 10 11")
  options = Options { ..indented, direction: each(Direction.all) }
  layout = arrange(items, options)
  expect rows(layout) == ["[0] [1] [2] [3] [4] [5] [6] [7]"]
  expect offsets(layout) == [0, 1, 3, 3, 3, 2, 0, 0] and flagged(layout) == [7]

  // The entry of 7 has room for the indent, and is bulky.
  spilled = arrange(items, Options { ..options, spill: true })
  expect rows(spilled) == ["[0] [1] [2 3] [4] [5] [6] [7]"]
  expect offsets(spilled) == [0, 1, 3, 6, 3, 2, 0, 0] and flagged(spilled) == [7]

  expect picture("A: a b pineapple c d", options) == ["A:", "   a  b", " pineapple", "   c  d"]
}

// If it did, the entry of 11 would be neither rare nor bulky.
test "an entry that's too wide for the indent doesn't count among the widest tenth" {
  items = [title(2)] + List.filled(9, entry(1)) + listing("11 17 17")
  layout = arrange(items, Options { ..indented, width: 20, indent: 4, spill: true })
  expect rows(layout) == ["[0] [1 3 5 7 9] [2 4 6 8] [10] [11] [12]"]
}

test "an indent that leaves no room puts each entry at the right edge" {
  layout = arrange(listing("1 1 T2 1 4 0"), Options { ..indented, indent: each(10, 11, 1 << 56) })
  expect rows(layout) == ["[0 1] [2] [3] [4] [5]"]
  expect offsets(layout) == [0, 3, 0, 9, 6, 10] and flagged(layout).is_empty()
}

test "the example in README.md" {
  words = "Functions: abs ceil floor max min Constants: pi"
  options = Options { width: 18, sections: :blocks }
  expect picture(words, options)
    == ["Functions:", "abs   floor  min", "ceil  max", "Constants:", "pi"]

  expect picture(words, Options { ..options, indent: 2 })
    == ["Functions:", "  abs   floor  min", "  ceil  max", "Constants:", "  pi"]
}
