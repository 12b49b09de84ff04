// Keeps a title with its first entry.

import ../columns { Item }

// Whether this item is a title that has to be directly above the next item. A title that's followed
// by another title or by nothing heads an empty section, so it has no entry to stay with.
pub fn has_entry(items: [Item], index: Size) -> Bool {
  index + 1 < items.size and items[index].is_title and not items[index + 1].is_title
}

// The rows that have to be free for this item to be placed, which include one for a title's entry.
pub fn rows_needed(items: [Item], index: Size) -> Size {
  if has_entry(items, index) { 2 } else { 1 }
}

// Returns `end`, or one less if a break there would part a title from its entry.
pub fn break_before(items: [Item], end: Size) -> Size {
  if end > 0 and has_entry(items, end - 1) { end - 1 } else { end }
}
