// Says which items get a row to themselves, and how far each is indented.

import ../columns { Item, Options }
import ./invariants
import ./rarity { Usual }
import ./rules { stands_alone }
import ./titles

// The items of one layout, with all that decides which of them share rows.
pub type Listing {
  pub readonly items: [Item],
  pub readonly options: Options,
  // If the bulky items have their own rows, the width that they're over.
  pub readonly bulky_over: Size? = none,
  // The entries after this position are indented. In blocks, it's that of the first title.
  indented_after: Size,
}
  claim invariants.are_indented_after(@indented_after, @items, @options)

// A listing whose bulky items share rows like any other.
pub fn Listing.new(items: [Item], options: Options) -> Listing {
  claim result.items == items and result.options == options and result.bulky_over is none

  first_title = if options.sections is :flowing {
    none
  } else {
    items.find_where(item => item.is_title)
  }

  Listing { items, options, indented_after: first_title else items.size }
}

// The same listing, in which each item that's wider than `limit` has its own row.
pub fn Listing.with_bulky_over(self, limit: Size) -> Listing {
  claim result.items == @items and result.options == @options and result.bulky_over == limit

  Listing { ..self, bulky_over: limit }
}

// The part of the width that the indent takes from this item. It can't take more than there is.
pub fn Listing.indent_at(self, index: Size) -> Size {
  proved require index < @items.size
  claim result == @options.width - rules.width_left(@items, index, @options)

  is_indented = index > @indented_after and not @items[index].is_title
  if is_indented { min(@options.indent, @options.width) } else { 0 }
}

// Whether this item gets a row to itself.
pub fn Listing.has_own_row(self, index: Size) -> Bool {
  proved require index < @items.size
  claim result == stands_alone(@items, index, @bulky_over, @options)

  if @is_too_wide_to_share(index) { return true }
  if not @items[index].is_title { return false }
  if @options.sections is not :flowing or @options.direction is :across { return true }

  // A title that flows down a column has to be right above its entry, wherever that is.
  titles.has_entry(@items, index) and @is_too_wide_to_share(index + 1)
}

fn Listing.is_too_wide_to_share(self, index: Size) -> Bool {
  proved require index < @items.size

  width = @items[index].width
  width > @options.width - @indent_at(index) or (@bulky_over is some(limit) and width > limit)
}

// The widths of the items that share rows, from which the usual ones are found.
pub fn Listing.shared_widths(self) -> List<Size> {
  proved require @bulky_over is none
  claim result == rules.shared_widths(@items, @items.size, @options)

  var widths = List<Size>()
  for index, item in @items {
    if not @has_own_row(index) { widths.push(item.width) }
  }

  widths
}

// An item is bulky if it's unusual, and wider than half of the whole space. Returns the width that
// just those are over, or none if there are none.
pub fn Listing.bulky_limit(self, usual: Usual) -> Size? {
  spec widths = rules.shared_widths(@items, @items.size, @options)
  proved require @bulky_over is none
  proved require every width in widths {
    rules.is_rare_and_long(width, widths) == (width > usual.widest)
  }

  claim (result is not none) == rules.has_bulky(@items, @options)
  claim if result is some(limit) { rules.sets_bulky_apart(limit, @items, @options) }

  limit = max(usual.widest, @options.width / 2)
  for index, item in @items {
    if item.width > limit and not @has_own_row(index) { return limit }
  }

  none
}
