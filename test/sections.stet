// Arranges a million items in blocks: as one section on screens of two rows, and as very many small
// sections. Each is tried with an indent and without.

import columns { Direction, Height, Item, Options, Sections }
import random
import tasks

const count = 1_000_000

// Each listing should take a few seconds at most. One that looked back for each screen's title, or
// ahead for each section's end, would need many minutes.
const time_limit = 30s

fn main() -> u8 {
  var rng = random.new(1), code: u8 = 0
  shapes: List<(Size, Height?)> = [(count, 2), (4, 2), (4, none)]
  for (section_size, height) in shapes {
    // The longest names are over half the width, so with spilling on, all four layouts are tried.
    items = List.filled_by(count, index => Item {
      width: if rng.below(200) == 0 { 30 + rng.below(50) } else { 3 + rng.below(14) },
      is_title: index % section_size == 0,
    })

    for direction in Direction.all {
      for (sections, spill) in [(Sections.blocks, false), (Sections.repeated_titles, true)] {
        for indent in [0, 4] {
          options = Options { width: 80, direction, height, spill, sections, indent }
          limits = tasks.Limits { cpu: :total(time_limit) }
          tasks.isolated(limits: limits, () => check_titles(items, section_size, options)) catch e {
            Console.print("sections of {section_size}, {options}: {e}")
            code = 1
          }
        }
      }
    }
  }

  code
}

fn check_titles(items: [Item], section_size: Size, options: Options) {
  layout = columns.arrange(items, options)
  if layout.cells.size != count { panic("an item was lost") }
  for index, cell in layout.cells {
    edge = if items[index].is_title { 0 } else { min(options.indent, options.width - cell.width) }
    if cell.column == 0 and cell.offset != edge { panic("a band doesn't start at its indent") }
  }

  if options.sections is not :repeated_titles { return }
  for screen in layout.screens {
    first = screen.rows[1][0]
    if screen.rows[0] != [first - first % section_size] { panic("a screen lacks its title") }
  }
}
