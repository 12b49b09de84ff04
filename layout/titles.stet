// The rules for section titles.

import ../columns { Item, Options }
import ./invariants
import ./rules

// Whether this item is a title that has to be directly above the next item. A title that's followed
// by another title or by nothing heads an empty section, so it has no entry to stay with.
pub fn has_entry(items: [Item], index: Size) -> Bool {
  index + 1 < items.size and items[index].is_title and not items[index + 1].is_title
}

// The rows that have to be free for this item to be placed, which include one for a title's entry.
pub fn rows_needed(items: [Item], index: Size) -> Size {
  if has_entry(items, index) { 2 } else { 1 }
}

// Returns `end`, or one less if a break there would part a title from its entry.
pub fn break_before(items: [Item], end: Size) -> Size {
  if end > 0 and has_entry(items, end - 1) { end - 1 } else { end }
}

// The position of the title that starts the first block, or the count of items if there's none.
pub fn first_block(items: [Item], options: Options) -> Size {
  claim invariants.is_first_block(result, items, options)

  if options.sections is :flowing { return items.size }
  items.find_where(item => item.is_title) else items.size
}

// The part of the width that the indent takes from this item. It can't take more than there is.
pub fn indent_at(items: [Item], index: Size, first_block: Size, options: Options) -> Size {
  proved require index < items.size and invariants.is_first_block(first_block, items, options)
  claim result == options.width - rules.width_left(items, index, options)

  is_in_block = index > first_block and not items[index].is_title
  if is_in_block { min(options.indent, options.width) } else { 0 }
}

// Whether this item is a title that needs a row to itself. In blocks or reading across, they all
// do. Otherwise it does if its entry is wider than `widest_shared`, since that has to start a row.
pub fn needs_own_row(items: [Item], index: Size, widest_shared: Size, options: Options) -> Bool {
  proved require index < items.size

  if options.sections is not :flowing or options.direction is :across {
    return items[index].is_title
  }

  has_entry(items, index) and items[index + 1].width > widest_shared
}
