// Grids that are read down.

part of lemmas

// Columns of one row can't hold a title above its entry.
pub proof fn one_row_has_no_titles(items: [Item], start: Int, end: Int, room: Int, gap: Int) {
  claim if fits_down(items, start, end, 1, room, gap) {
    every index in start..end { not heads_entry(items, index) }
  }

  decreases end - start

  if start < end {
    one_row_has_no_titles(items, start + 1, end, room - widest(items, start, start + 1) - gap, gap)
  }
}

pub proof fn fits_down_in_run(
  items: [Item],
  first: Int,
  last: Int,
  start: Int,
  end: Int,
  rows: Int,
  room: Int,
  gap: Int,
) {
  require 0 <= first <= start <= end <= last <= items.size
  claim if fits_down(items, start, end, rows, room, gap) {
    fits_down(items[first..last], start - first, end - first, rows, room, gap)
  }

  decreases end - start

  foot = min(start + rows, end)
  next = if heads_entry(items, foot - 1) { foot - 1 } else { foot }
  if next > start {
    width = widest(items, start, next)
    fits_down_in_run(items, first, last, next, end, rows, room - width - gap, gap)
  }
}

proof fn side_by_side_down(items: [Item], start: Int, room: Int, gap: Int) {
  require 0 <= start <= items.size and gap >= 0 and every item in items { not item.is_title }
  require items[start..].sum(item => item.width + gap) <= room + gap
  claim fits_down(items, start, items.size, 1, room, gap)
  claim every index in start..items.size { items[index].width <= room }

  decreases items.size - start

  if start < items.size {
    side_by_side_down(items, start + 1, room - items[start].width - gap, gap)
  }
}

// The slots are the grid that `fits_down` speaks of, so they fit too. `start` tops a column.
pub proof fn dealt_down_fit(
  slots: [Slot],
  items: [Item],
  start: Int,
  rows: Int,
  room: Int,
  options: Options,
) {
  require 0 <= start < slots.size and slots[start].row == 0
  require invariants.are_placed(slots, items, rows, :down)
    and invariants.are_dealt_down(slots, items, rows)
  require not heads_entry(items, slots.size - 1)
  require fits_down(items, start, slots.size, rows, room, options.gap)
  require room + plain_edge(slots, items, slots[start].column, options.gap) <= options.width
  claim slots_fit(slots, items, start, options)

  decreases slots.size - start

  column = slots[start].column
  foot = min(start + rows, slots.size)
  next = if heads_entry(items, foot - 1) { foot - 1 } else { foot }
  width = widest(items, start, next)
  prove every i in start..next { slots[i].row == i - start and slots[i].column == column }
  prove next == slots.size or (slots[next].row == 0 and slots[next].column == column + 1)
  prove every i, slot in slots { slot.column != column or start <= i < next }
  if next < slots.size {
    dealt_down_fit(slots, items, next, rows, room - width - options.gap, options)
  }
}
