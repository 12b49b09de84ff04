// Arranges a long listing with its widths in each of several orders, since a search's shortcuts can
// depend on that. The unit is so fine that few widths are equal.

import columns { Direction, Height, Options, entry }
import random
import tasks

const count = 300_000

// Each listing should take under a second. One that took quadratic time would need a minute or so.
const time_limit = 20s

type Order = shuffled | level | rising | falling | roughly_rising | sawtooth | hill | valley

fn width_at(index: Size, order: Order, edit rng: random.Rng) -> Size {
  match order {
    :shuffled => rng.below(count)
    :level => count / 2
    :rising => index
    :falling => count - index
    :roughly_rising => index + rng.below(4)
    :sawtooth => 3 * index % count
    :hill => count - (count - 2 * index).abs()
    :valley => (count - 2 * index).abs()
  }
}

fn main() -> u8 {
  var rng = random.new(1), code: u8 = 0
  heights: List<Height?> = [none, 50, count / 4]
  for order in Order.all {
    // Every item takes at least a tenth of the width, so there are never many columns.
    items = List.filled_by(count, index => entry(count / 4 + width_at(index, order, edit rng)))
    for direction in Direction.all {
      for height in heights {
        options = Options { width: 5 * count / 2, direction, height }
        limits = tasks.Limits { cpu: :total(time_limit) }
        _ = tasks.isolated(limits: limits, () => columns.arrange(items, options)) catch e {
          Console.print("{order}, {direction}, height {height else count}: {e}")
          code = 1
        }
      }
    }
  }

  code
}
