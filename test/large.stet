// Arranges a folder's worth of names in each way. At this size, a search that read every item for
// each count of rows would take minutes.

import columns { Direction, Height, Item, Options }
import random

const count = 300_000

fn main() -> u8 {
  var rng = random.new(1)
  items = List.filled_by(count, _ => Item {
    width: if rng.below(200) == 0 { 30 + rng.below(60) } else { 3 + rng.below(14) },
    is_title: rng.below(5000) == 0,
  })

  heights: List<Height?> = [none, 50]
  for direction in Direction.all {
    for height in heights {
      // At the smaller width, the longest names are over half of it, and may get their own rows.
      for width in [200, 100] {
        plain_rows = count_rows(items, Options { width, direction, height })
        spilled_rows = count_rows(items, Options { width, direction, height, spill: true })
        Console.print(
          "{direction}, width {width}: {plain_rows} rows, and {spilled_rows} with spilling"
        )
        if spilled_rows >= plain_rows { return 1 }
      }
    }
  }

  0
}

fn count_rows(items: [Item], options: Options) -> Int {
  layout = columns.arrange(items, options)
  if layout.cells.size != count { panic("an item was lost") }
  layout.screens.sum(screen => screen.rows.size)
}
