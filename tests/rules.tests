// Tests the rules in NOTES.md on finished layouts, by what a reader would see, with spilling off
// and on. spills.tests has examples of spilling, and choice.tests models when spills are kept.

import columns { Direction, Item, Layout, Options, Sections, arrange, entry, title }
import random
import ./model { band_offset, is_alone }

fn row_count(layout: Layout) -> Int { layout.screens.sum(screen => screen.rows.size) }

fn check_rules(items: [Item], options: Options, layout: Layout) {
  cells = layout.cells
  expect cells.size == items.size

  // It's read by offsets, as a person would. Items of no width can share one, so columns break
  // ties.
  read = List.filled_by(cells.size, index => index).reversed().sorted_by(index => {
    cell = cells[index]
    match options.direction {
      :down => (cell.screen, cell.band, cell.offset, cell.column, cell.row)
      :across => (cell.screen, cell.row, cell.offset, cell.column, 0)
    }
  })

  expect read.is_sorted()

  var drawn = 0
  for number, screen in layout.screens {
    expect 1 <= screen.rows.size <= (options.height else items.size)
    for row, indexes in screen.rows {
      expect not indexes.is_empty()
      if row == 0 and screen.repeated_title is some(at) {
        expect options.sections is :repeated_titles and screen.rows.size >= 2
        expect indexes == [at] and items[at].is_title and cells[at].screen < number
        expect not items[screen.rows[1][0]].is_title
        continue
      }

      var free = 0
      for index in indexes {
        cell = cells[index]
        expect cell.screen == number and cell.row == row
        expect cell.is_too_wide == (items[index].width > options.width)
        expect if cell.is_too_wide { indexes.size == 1 } else { items[index].width <= cell.width }
        if items[index].is_title and options.sections is not :flowing {
          expect indexes.size == 1 and cell.offset == 0
        }

        expect free <= cell.offset and cell.offset + cell.width <= options.width
        free = cell.offset + cell.width + options.gap
        drawn += 1
      }
    }
  }

  expect drawn == items.size
  for index in 1..items.size {
    (above, below) = (cells[index - 1], cells[index])
    if items[index - 1].is_title and not items[index].is_title {
      expect (below.screen, below.row) == (above.screen, above.row + 1)
      expect below.offset == above.offset + band_offset(items, index, options)
    }
  }
}

// On each screen, the last title that a reader has passed is that of the entry that they're at.
fn check_sections(items: [Item], layout: Layout) {
  for screen in layout.screens {
    var passed: Size? = none
    for row in screen.rows {
      for index in row {
        if items[index].is_title { passed = index }
        expect passed == items[..index + 1].find_last_where(item => item.is_title)
      }
    }
  }
}

// Only a rare, very long entry spills, and only across columns that have items of their own.
// Reading down, it has a neighbor in its row.
fn check_spills(items: [Item], options: Options, layout: Layout) {
  var widths = List<Size>()
  for index, item in items {
    if not is_alone(items, index, options) { widths.push(item.width) }
  }

  widths.sort()
  for index, cell in layout.cells {
    if cell.span == 1 { continue }
    width = items[index].width
    expect not items[index].is_title and not is_alone(items, index, options)
    expect width > 2 * widths[(widths.size - 1) / 2]
    expect widths.count(other => other >= width) <= widths.size.ceil_div(10)
    expect options.direction is :across or layout.screens[cell.screen].rows[cell.row].size >= 2

    owners = layout.cells.filter(other => other.band == cell.band and other.span == 1)
    for column in cell.column..cell.column + cell.span {
      expect owners.any(other => other.column == column)
    }
  }
}

// Even with spills, some item reaches the right edge of each column, and the next column starts
// just the gap after it.
fn check_widths(items: [Item], options: Options, layout: Layout) {
  var edges = Map<(Size, Int), Int>()
  for index, cell in layout.cells {
    if items[index].width >= cell.width {
      edges[(cell.band, cell.column + cell.span)] = cell.offset + cell.width + options.gap
    }
  }

  for index, cell in layout.cells {
    expect edges.get((cell.band, cell.column + cell.span)) == cell.offset + cell.width + options.gap
    if cell.column == 0 {
      expect cell.offset == band_offset(items, index, options)
    } else {
      expect edges.get((cell.band, cell.column)) == cell.offset
    }
  }
}

// Returns whether anything spilled.
fn check_with_and_without_spills(items: [Item], options: Options) -> Bool {
  plain = arrange(items, options)
  spilled = arrange(items, Options { ..options, spill: true })
  check_rules(items, options, plain)
  check_rules(items, options, spilled)
  check_spills(items, options, spilled)
  check_widths(items, options, spilled)
  if options.sections is :repeated_titles {
    check_sections(items, plain)
    check_sections(items, spilled)
  }

  if options.sections is :flowing and options.indent > 0 {
    expect plain == arrange(items, Options { ..options, indent: 0 })
    expect spilled == arrange(items, Options { ..options, spill: true, indent: 0 })
  }

  expect plain.cells.all(cell => cell.span == 1)
  expect row_count(spilled) <= row_count(plain) and spilled.screens.size <= plain.screens.size
  expect spilled == plain
    or row_count(spilled) < row_count(plain)
    or spilled.screens.size < plain.screens.size
  expect spilled.cells.count(cell => cell.span > 1) <= items.size.ceil_div(10)
  spilled.cells.any(cell => cell.span > 1)
}

type Tall = Size where it >= 2

test "the rules hold for any numbers" (
  items: List<Item>,
  width: Size,
  gap: Size,
  direction: Direction,
  height: Tall?,
  indent: Size,
) {
  for sections in Sections.all {
    options = Options { width, gap, direction, height, sections }
    _ = check_with_and_without_spills(items, options)
    _ = check_with_and_without_spills(items, Options { ..options, indent })
  }
}

// Generated lists are too short and too even to spill often, so these are made to.
test "the rules hold for listings with a few long items" {
  direction = each(Direction.all)
  height: Tall? = each(none, 2, 3, 7)
  scale = each(1, 1 << 48)
  sections = each(Sections.all)
  indent = each(0, 4)
  var rng = random.new(7), spill_count = 0
  for _ in 0..200 {
    has_titles = rng.below(2) == 0
    items = List.filled_by(rng.below(90), _ => Item {
      width: scale * if rng.below(12) == 0 { rng.below(45) } else { rng.below(7) },
      is_title: has_titles and rng.below(9) == 0,
    })

    options = Options {
      width: scale * (20 + rng.below(50)),
      gap: scale * rng.below(3),
      direction,
      height,
      sections,
      indent: scale * indent,
    }

    if check_with_and_without_spills(items, options) { spill_count += 1 }
  }

  expect spill_count >= 40
}

// The seed above never changes, and its long items are seldom near either limit.
test "the rules hold where the long items are barely long or rare enough" (seed: u64) {
  var rng = random.new(seed)
  for _ in 0..10 {
    usual = 1 + rng.below(4)
    items = List.filled_by(5 + rng.below(40), _ => Item {
      width: match rng.below(16) {
        0 | 1 => 2 * usual + rng.below(3)
        2 => rng.below(40)
        3 => usual + 1
        else => usual
      },
      is_title: rng.below(20) == 0,
    })

    options = Options {
      width: 8 + rng.below(25),
      gap: rng.below(2),
      direction: Direction.all[rng.below(2)],
      height: Tall.of(rng.below(5)),
    }

    for sections in Sections.all {
      for indent in [0, 1 + rng.below(10)] {
        _ = check_with_and_without_spills(items, Options { ..options, sections, indent })
      }
    }
  }
}

test "one long item can spill among items of no width" {
  items = List.filled_by(40, index => entry(if index == 1 { 30 } else { 0 }))
  _ = check_with_and_without_spills(items, Options {
    width: 30,
    gap: each(0, 1),
    direction: each(Direction.all),
  })
}

test "the rules hold at both ends of each number's range" {
  most = 1 << 56
  items = [1, 0, most, 1, 1, most - 1, 1, 0, 1, 1, 1, 1].map(width => entry(width))
  _ = check_with_and_without_spills(items, Options {
    width: each(0, 1, most - 1, most),
    gap: each(0, 1, most),
    direction: each(Direction.all),
    height: each(none, 1, most),
  })
}

test "the rules hold at both ends of the indent's range" {
  most = 1 << 56
  entries = [1, 0, 0, most, 1, 1, most - 1, 1, 0, 1, 1, 1, 1].map(width => entry(width))
  _ = check_with_and_without_spills([entry(1), title(1)] + entries, Options {
    width: each(0, 1, most - 1, most),
    gap: each(0, 1, most),
    direction: each(Direction.all),
    height: each(none, 2, most),
    sections: each(Sections.all),
    indent: each(1, most - 1, most),
  })
}
