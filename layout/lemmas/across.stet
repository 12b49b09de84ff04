// Grids that are read across.

part of lemmas

// An item adds to the total only what it adds to its own column.
pub proof fn one_more_item_across(items: [Item], count: Int, columns: Int, used: Int) {
  require 0 <= count < items.size and columns >= 1

  spec column = count % columns
  claim total_width(items, count + 1, columns, used)
    == total_width(items, count, columns, used)
      + if column < used {
        max(items[count].width - column_width(items, count, columns, column), 0)
      } else {
        0
      }

  if used > 0 { one_more_item_across(items, count, columns, used - 1) }
}

pub proof fn fewer_items_fit(
  items: [Item],
  fewer: Int,
  count: Int,
  columns: Int,
  rows: Int,
  options: Options,
) {
  require 0 <= fewer <= count <= items.size and columns >= 1
  claim if fits_across(items, count, columns, rows, options) {
    fits_across(items, fewer, columns, rows, options)
  }

  if fewer < count {
    one_more_item_across(items, count - 1, columns, min(count, columns))
    fewer_items_fit(items, fewer, count - 1, columns, rows, options)
  }
}

// While the items make one row, it doesn't matter how many more columns there are.
pub proof fn one_row_across(items: [Item], count: Int, columns: Int, other: Int, used: Int) {
  require 0 <= count <= items.size
    and count <= columns
    and count <= other
    and columns >= 1
    and other >= 1
  claim total_width(items, count, columns, used) == total_width(items, count, other, used)

  if used > 0 {
    one_row_across(items, count, columns, other, used - 1)
    one_row_column(items, count, columns, other, used - 1)
  }
}

proof fn one_row_column(items: [Item], count: Int, columns: Int, other: Int, column: Int) {
  require 0 <= count <= items.size
    and count <= columns
    and count <= other
    and columns >= 1
    and other >= 1
  claim column_width(items, count, columns, column) == column_width(items, count, other, column)

  if count > 0 { one_row_column(items, count - 1, columns, other, column) }
}

// More columns than the first row has room for hold no more items than that row does.
pub proof fn first_row_limits(
  items: [Item],
  in_first_row: Int,
  columns: Int,
  rows: Int,
  options: Options,
) {
  require 0 <= in_first_row < columns <= items.size
  require not fits_across(items, in_first_row + 1, items.size, 1, options)
  claim every count in in_first_row + 1..=items.size {
    not fits_across(items, count, columns, rows, options)
  } by {
    one_row_across(items, in_first_row + 1, items.size, columns, in_first_row + 1)
    fewer_items_fit(items, in_first_row + 1, count, columns, rows, options)
  }
}

pub proof fn no_wider_than_items(items: [Item], count: Int, width: Int) {
  require width >= 0 and every item in items { item.width <= width }
  claim column_width(items, count, 1, 0) <= width

  if count > 0 { no_wider_than_items(items, count - 1, width) }
}

proof fn same_total_width(items: [Item], other: [Item], count: Int, columns: Int, used: Int) {
  require 0 <= count <= items.size and count <= other.size
  require every index in 0..count { items[index] == other[index] }
  claim total_width(items, count, columns, used) == total_width(other, count, columns, used)

  if used > 0 { same_total_width(items, other, count, columns, used - 1) }
}

proof fn side_by_side_across(items: [Item], count: Int, gap: Int) {
  require 0 <= count <= items.size and items.size >= 1
  claim total_width(items, count, items.size, items.size) + count * gap
    <= items[..count].sum(item => item.width + gap)

  if count > 0 {
    side_by_side_across(items, count - 1, gap)
    one_more_item_across(items, count - 1, items.size, items.size)
  }
}

// The slots are the grid that `fits_across` speaks of, so they fit too.
pub proof fn dealt_across_fit(
  slots: [Slot],
  items: [Item],
  columns: Int,
  rows: Int,
  options: Options,
) {
  require slots.size <= items.size and columns >= 1
  require every i, slot in slots { slot.column == i % columns }
  require fits_across(items, slots.size, columns, rows, options)
  claim slots_fit(slots, items, 0, options)

  used = min(slots.size, columns)
  edge_across(slots, items, columns, used, options.gap)
}

proof fn edge_across(slots: [Slot], items: [Item], columns: Int, used: Int, gap: Int) {
  require slots.size <= items.size and columns >= 1 and used >= 0
  require every i, slot in slots { slot.column == i % columns }
  claim plain_edge(slots, items, used, gap)
    == total_width(items, slots.size, columns, used) + used * gap

  if used > 0 {
    edge_across(slots, items, columns, used - 1, gap)
    widest_across(slots, items, columns, used - 1)
  }
}

proof fn widest_across(slots: [Slot], items: [Item], columns: Int, column: Int) {
  require slots.size <= items.size and columns >= 1
  require every i, slot in slots { slot.column == i % columns }
  claim widest_in(slots, items, column) == column_width(items, slots.size, columns, column)

  if slots.size > 0 {
    widest_across(slots[..slots.size - 1], items, columns, column)
  }
}
