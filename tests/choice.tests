// Models which layout is used with spilling on. A bulky item is rare, very long and over half the
// width. The model gives one a row by making it too wide, and then mends its cell.
//
// The grids without spills come from the slow model. Those with spills come from the package, since
// finding them is a heuristic.

import columns { Cell, Direction, Item, Options, Sections, arrange }
import random
import ../layout/flow
import ../layout/listing { Listing }
import ../layout/rarity { Usual }
import ./model { band_offset, is_alone, model }

data Length { rows: Int, screens: Int }

// Every screen has a row 0, which is a repeated title if it has no cell.
fn length_of(cells: [Cell]) -> Length {
  Length {
    rows: Set.of(cells.flat_map(cell => [(cell.screen, cell.row), (cell.screen, 0)])).size,
    screens: Set.of(cells.map(cell => cell.screen)).size,
  }
}

fn is_shorter(cells: [Cell], other: [Cell]) -> Bool {
  (a, b) = (length_of(cells), length_of(other))
  a.rows <= b.rows and a.screens <= b.screens and a != b
}

// The layout in which nothing spills, and the one in which the long entries do.
fn without_and_with_spills(items: [Item], usual: Usual?, options: Options) -> List<List<Cell>> {
  [model(items, options), flow.fill_sheet(Listing.new(items, options), usual).cells]
}

// Returns whether the bulky items got their own rows.
fn compare(items: [Item], options: Options) -> Bool {
  sharing =
    List.filled_by(items.size, index => index).filter(index => not is_alone(items, index, options))
  widths = sharing.map(index => items[index].width).sorted()
  bulky = sharing.filter(index => {
    width = items[index].width
    width > 2 * widths[(widths.size - 1) / 2]
      and widths.count(other => other >= width) <= widths.size.ceil_div(10)
      and 2 * width > options.width
  })

  usual = rarity.find_usual(widths)
  together = without_and_with_spills(items, usual, options)

  var widened = copy items
  for index in bulky { widened[index].width = options.width + 1 }
  var apart = without_and_with_spills(widened, usual, options)
  for edit layout in apart {
    for index in bulky {
      layout[index] = Cell {
        ..layout[index],
        offset: band_offset(items, index, options),
        width: items[index].width,
        is_too_wide: false,
      }
    }
  }

  cells = arrange(items, options).cells
  var chosen = together[0]
  for layout in together + apart {
    expect not is_shorter(layout, cells)
    if is_shorter(layout, chosen) { chosen = layout }
  }

  expect cells == chosen
  not together.has(cells)
}

// Short items, with a few of about half the width, and a few of any width up to too wide.
fn compare_a_random_listing(edit rng: random.Rng, sections: Sections, indent: Size) -> Bool {
  width = 8 + rng.below(16)
  items = List.filled_by(rng.below(36), _ => Item {
    width: match rng.below(20) {
      0 => width / 2 - 1 + rng.below(3)
      1 => rng.below(width + 3)
      else => rng.below(3)
    },
    is_title: rng.below(10) == 0,
  })

  compare(items, Options {
    width,
    gap: rng.below(3),
    direction: Direction.all[rng.below(2)],
    height: if rng.below(3) == 0 { none } else { 2 + rng.below(5) },
    spill: true,
    sections,
    indent,
  })
}

test "the layout is the one that the model chooses" (seed: u64) {
  var rng = random.new(seed)
  for sections in Sections.all {
    for indent in [0, 1 + rng.below(8)] { _ = compare_a_random_listing(edit rng, sections, indent) }
  }
}

test "the model often gives bulky items their own rows, and often doesn't" {
  sections = each(Sections.all)
  indent = each(0, 2)
  var rng = random.new(3), apart_count = 0
  for _ in 0..1000 {
    if compare_a_random_listing(edit rng, sections, indent) { apart_count += 1 }
  }

  expect 50 <= apart_count <= 500
}

test "it's the model's choice wherever one long entry or title is, at any height" {
  options = Options {
    width: 9,
    gap: 1,
    direction: each(Direction.all),
    height: each(none, 1, 2, 3, 4),
    spill: true,
    sections: each(Sections.all),
  }

  is_title = options.height != 1 and each(false, true)
  for at in 0..12 {
    for width in 3..=10 {
      var items = List.filled(12, Item { width: 1 })
      items[at] = Item { width, is_title }
      _ = compare(items, options)
    }
  }
}
