// The items themselves, whichever way they're read.

part of lemmas

// What fits in a run doesn't depend on the items around it.
pub proof fn fits_in_run(
  items: [Item],
  first: Int,
  last: Int,
  start: Int,
  end: Int,
  rows: Int,
  options: Options,
) {
  require 0 <= first <= start < end <= last <= items.size and rows >= 1
  claim if fits(items, start, end, rows, options) {
    fits(items[first..last], start - first, end - first, rows, options)
  }

  fits_down_in_run(items, first, last, start, end, rows, options.width, options.gap)
  count = end - start
  prove every columns in 1..=items.size - start {
    if fits_across(items[start..], count, columns, rows, options) {
      fits_across(items[first..last][start - first..], count, min(columns, count), rows, options)
    }
  } by {
    if columns > count { one_row_across(items[start..], count, columns, count, count) }
    same_total_width(
      items[start..],
      items[first..last][start - first..],
      count,
      min(columns, count),
      min(columns, count),
    )
  }
}

// Entries that fit side by side make a grid of one row, in either direction.
pub proof fn side_by_side_fit(items: [Item], options: Options) {
  require items.size >= 1 and every item in items { not item.is_title }
  require items.sum(item => item.width + options.gap) <= options.width + options.gap
  claim fits(items, 0, items.size, 1, options)
    and rules.can_share_rows(items, 0, items.size, none, options)

  side_by_side_down(items, 0, options.width, options.gap)
  side_by_side_across(items, items.size, options.gap)
}

// In blocks, items that share rows have no title among them, so one indent goes for them all.
pub proof fn run_has_one_indent(
  items: [Item],
  start: Int,
  end: Int,
  bulky_over: Size?,
  options: Options,
) {
  require 0 <= start < end <= items.size
  require rules.can_share_rows(items, start, end, bulky_over, options)

  claim every index in start..end {
    rules.is_indented(items, index, options) == rules.is_indented(items, start, options)
  }
}

// If an entry has a section, then some title has an entry, and so the height can't be 1.
pub proof fn section_has_first_entry(items: [Item], index: Int) {
  claim if rules.has_section(items, index) {
    any at in 0..index { heads_entry(items, at) }
  }

  if index > 0 { section_has_first_entry(items, index - 1) }
}

// In a sorted list, the item at `at` says whether more than `at` of them are under a limit.
pub proof fn ranks(sorted: [Size], at: Int, width: Int) {
  require 0 <= at < sorted.size and every j in 0..sorted.size {
    every i in 0..j { sorted[i] <= sorted[j] }
  }

  claim (2 * sorted[at] < width) == (sorted.count(other => 2 * other < width) > at)
  claim (sorted[at] < width) == (sorted.count(other => other >= width) < sorted.size - at)

  if 2 * sorted[at] < width {
    prove sorted[..at].count(other => 2 * other < width) == at
  } else {
    prove sorted[at + 1..].count(other => 2 * other < width) == 0
  }

  if sorted[at] < width { prove sorted[..at].count(other => other >= width) == 0 }
}
