// Arranges listings in a coarse unit and in a finer one, with spilling on. Most of their items have
// no width and there's no gap, so nothing but the unit says how narrow a column could be.

import columns { Direction, Height, Options, entry }
import random
import tasks

// A listing should take a few seconds at most, in any unit.
const time_limit = 20s

fn main() -> u8 {
  pattern: List<Size> = [0, 0, 0, 96, 96, 0, 0, 0, 96, 96, 0, 0, 0, 96, 960]
  options = Options { width: 1920, gap: 0, spill: true }
  var code: u8 = if is_as_fast(pattern, 300_000, 1000, options) { 0 } else { 1 }

  var rng = random.new(1)
  heights: List<Height?> = [none, 50, 10_000]
  for direction in Direction.all {
    for height in heights {
      for scale in [1000, 1 << 40] {
        drawn = Options { ..options, direction, height }
        if not is_as_fast(draw_pattern(edit rng), 100_000, scale, drawn) { code = 1 }
      }
    }
  }

  code
}

// From 1 to 1,000 stretches of blank and short items, each of which ends in a long one.
fn draw_pattern(edit rng: random.Rng) -> List<Size> {
  var pattern = List<Size>()
  for _ in 0..10.pow(rng.below(4)) {
    for at in 0..10 + rng.below(10) {
      pattern.push(if at % 3 == 2 { 60 + rng.below(60) } else { 0 })
    }

    pattern.push(300 + rng.below(660))
  }

  pattern
}

// Whether the listing takes about as long with every width `scale` times larger.
fn is_as_fast(pattern: [Size], count: Size, scale: Size, options: Options) -> Bool {
  var limit = time_limit
  for factor in [1, scale] {
    items = List.filled_by(count, index => entry(factor * pattern[index % pattern.size]))
    scaled = Options { ..options, width: factor * options.width }
    start = Clock.monotonic()
    limits = tasks.Limits { cpu: :total(limit) }
    _ = tasks.isolated(limits: limits, () => columns.arrange(items, scaled)) catch e {
      Console.print("{count} of {pattern}, times {factor}, {scaled}: {e}")
      return false
    }

    limit = min((Clock.monotonic() - start) * 3 + 1s, time_limit)
  }

  true
}
