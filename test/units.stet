// Arranges the same listing in a coarse unit and in a finer one, with spilling on. Most of its
// items have no width and there's no gap, so nothing but the unit says how narrow a column could
// be.

import columns { Options, entry }
import tasks

// A listing should take a few seconds at most, in any unit.
const time_limit = 20s

fn main() -> u8 {
  pattern: List<Size> = [0, 0, 0, 96, 96, 0, 0, 0, 96, 96, 0, 0, 0, 96, 960]
  options = Options { width: 1920, gap: 0, spill: true }
  if is_as_fast(pattern, 300_000, 1000, options) { 0 } else { 1 }
}

// Whether the listing takes about as long with every width `scale` times larger.
fn is_as_fast(pattern: [Size], count: Size, scale: Size, options: Options) -> Bool {
  var limit = time_limit
  for factor in [1, scale] {
    items = List.filled_by(count, index => entry(factor * pattern[index % pattern.size]))
    scaled = Options { ..options, width: factor * options.width }
    start = Clock.monotonic()
    limits = tasks.Limits { cpu: :total(limit) }
    _ = tasks.isolated(limits: limits, () => columns.arrange(items, scaled)) catch e {
      Console.print("{count} of {pattern}, times {factor}, {scaled}: {e}")
      return false
    }

    limit = min((Clock.monotonic() - start) * 3 + 1s, time_limit)
  }

  true
}
