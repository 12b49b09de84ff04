// Adding a band to a sheet keeps each rule. `before` is the sheet's cells, and `band` the new ones.

part of lemmas

// A band that's in order, and comes after all the cells before it, keeps the whole in order.
pub proof fn join_order(before: [Cell], band: [Cell], options: Options) {
  require every j in 0..before.size {
    every i in 0..j { rules.precedes(before[i], before[j], options) }
  }

  require every j in 0..band.size {
    every i in 0..j { rules.precedes(band[i], band[j], options) }
  }

  require every a in before {
    every b in band { rules.precedes(a, b, options) }
  }

  spec after = before + band
  claim every j in 0..after.size {
    every i in 0..j { rules.precedes(after[i], after[j], options) }
  }
}

// Each title keeps its entry, whether that's in the new band with it, or starts the band below it.
pub proof fn join_titles(before: [Cell], band: [Cell], items: [Item], options: Options) {
  require rules.are_titles_kept(before, items, options)
  require every i, cell in band {
    index = before.size + i
    if heads_entry(items, index - 1) {
      above = if i == 0 { before[index - 1] } else { band[i - 1] }
      rules.is_right_below(cell, above, rules.left_edge(items, index, options))
    }
  }

  claim rules.are_titles_kept(before + band, items, options)
}

pub proof fn join_rows(before: [Cell], band: [Cell], screen: Int, top: Int) {
  require invariants.skips_nothing(before)
  require screen == rules.screens_taken(before)
    or (screen + 1 == rules.screens_taken(before) and is_row_taken(before, screen, top - 1))
  require every cell in band { cell.screen == screen }
  require every j, cell in band {
    cell.row == top or any i in 0..j { band[i].row + 1 == cell.row }
  }

  claim invariants.skips_nothing(before + band)
}

// A band that starts where the listing may break, and whose items share rows, breaks nowhere else.
pub proof fn join_breaks(
  before: [Cell],
  band: [Cell],
  items: [Item],
  bulky_over: Size?,
  options: Options,
) {
  spec next = before.size

  require band.size >= 1 and every cell in band { cell.band == band[0].band }
  require rules.breaks_as_needed(before, items, bulky_over, options)
  require band.size == 1 or rules.can_share_rows(items, next, next + band.size, bulky_over, options)
  require next == 0 or before[next - 1].band != band[0].band
  require next == 0
    or if rules.can_share_rows(items, next - 1, next + 1, bulky_over, options) {
      before[next - 1].screen != band[0].screen
    } else {
      before[next - 1].screen == band[0].screen
        or rules.is_screen_full(before, items, next, options)
    }

  claim rules.breaks_as_needed(before + band, items, bulky_over, options)
}

// A band that opens a screen starts below any repeat, and no other cell of it opens one.
pub proof fn join_repeats(before: [Cell], band: [Cell], items: [Item], options: Options) {
  require rules.leaves_rows_for_repeats(before, items, options)
  require band.size >= 1 and every cell in band { cell.screen == band[0].screen }
  require band[0].screen + 1 == rules.screens_taken(before)
    or band[0].row == rules.first_row(items, before.size, options)

  claim rules.leaves_rows_for_repeats(before + band, items, options)
}

// A band that starts at its left edge leaves every cell at or past its own.
pub proof fn join_indents(before: [Cell], band: [Cell], items: [Item], options: Options) {
  require rules.keeps_indents(before, items, options)
  require band.size >= 1 and band[0].column == 0
  require every i, cell in band {
    edge = rules.left_edge(items, before.size + i, options)
    cell.band == band[0].band and cell.offset >= edge and (cell.column > 0 or cell.offset == edge)
  }

  claim rules.keeps_indents(before + band, items, options)
}

// A spill has the same neighbors on a screen as in its grid.
pub proof fn spills_of_grid(band: [Cell], slots: [Slot], screen: Int, top: Int) {
  require band.size == slots.size and every i, cell in band {
    cell.screen == screen and cell.row == top + slots[i].row and cell.span == slots[i].span
  }

  claim if invariants.slot_spills_share_rows(slots) { rules.spills_share_rows(band) }
}

pub proof fn join_spills(before: [Cell], band: [Cell]) {
  claim if rules.spills_share_rows(before) and rules.spills_share_rows(band) {
    rules.spills_share_rows(before + band)
  }
}

// The cells of a tight grid waste no width.
pub proof fn tight_cells(band: [Cell], grid: Grid, items: [Item], indent: Size, options: Options) {
  require band.size == grid.slots.size and invariants.is_measured(grid, items, options)
  require every i, cell in band {
    slot = grid.slots[i]
    cell.band == band[0].band
      and cell.column == slot.column
      and cell.span == slot.span
      and cell.offset == indent + grid.edges[slot.column]
      and cell.offset + cell.width + options.gap == indent + grid.edges[slot.column + slot.span]
  }

  claim if invariants.is_tight(grid, items, options.gap) { wastes_no_width(band, items, options) }
}

pub proof fn join_tight_cells(before: [Cell], band: [Cell], items: [Item], options: Options) {
  require before.size <= items.size
  claim if wastes_no_width(before, items, options)
      and wastes_no_width(band, items[before.size..], options) {
    wastes_no_width(before + band, items, options)
  }
}

// A new band leaves the bands before it as they were.
pub proof fn one_more_band(
  before: [Cell],
  band: [Cell],
  items: [Item],
  bulky_over: Size?,
  options: Options,
) {
  require band.size >= 1 and every cell in band { cell.band == band[0].band }
  require every cell in before { cell.band != band[0].band }

  spec after = before + band
  claim if are_bands_best(before, items, bulky_over, options)
      and is_best_band(band, items, before.size, bulky_over, options) {
    are_bands_best(after, items, bulky_over, options)
  }
}

// A band adds the rows from its top down to its lowest cell, and any above it if it opens a screen.
pub proof fn rows_of_band(before: [Cell], band: [Cell], screen: Int, top: Int) {
  require every cell in before { cell.screen != screen or cell.row < top }
  require every cell in band { cell.screen == screen and cell.row >= top }
  require every j, cell in band {
    cell.row == top or any i in 0..j { band[i].row + 1 == cell.row }
  }

  spec opens = band.size > 0 and screen + 1 != rules.screens_taken(before)
  claim rows_taken(before + band)
    == rows_taken(before) + bottom(band, top) - if opens { 0 } else { top }
  claim every row in top..bottom(band, top) {
    any cell in band { cell.row == row }
  }

  if band.size > 0 {
    rest = band[..band.size - 1]
    rows_of_band(before, rest, screen, top)
    last = band[band.size - 1]
    prove is_row_taken(before + rest, screen, last.row) == (last.row < bottom(rest, top))
  }
}

// The row below the lowest cell, or `top` if that's lower.
pub spec fn bottom(band: [Cell], top: Int) -> Int {
  claim result >= top and every cell in band { cell.row < result }
  claim result == top or any cell in band { cell.row + 1 == result }

  last = band.last() else return top
  max(bottom(band[..band.size - 1], top), last.row + 1)
}
