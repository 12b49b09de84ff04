// Tells the rare, very long items from the usual ones.

import ../columns { Item }
import ./lemmas
import ./rules { is_rare_and_long }

// The usual widths of a listing's items. An entry that's wider than `widest` may spill.
pub data Usual { median: Size, widest: Size }

// An item is unusual if it's over twice the median width, and among the widest tenth. Returns none
// if no item is.
pub fn find_usual(take widths: List<Size>) -> Usual? {
  claim if (old widths).size >= 2 {
    every width in old widths {
      is_rare_and_long(width, old widths) == (result is some(usual) and width > usual.widest)
    }
  }

  claim result is none or (old widths).size >= 2

  if widths.size < 2 { return none }
  widths.sort()
  median = widths[(widths.size - 1) / 2]
  limit = max(2 * median, widths[widths.size - 1 - widths.size.ceil_div(10)])
  prove every width in widths { is_rare_and_long(width, widths) == (width > limit) } by {
    lemmas.ranks(widths, (widths.size - 1) / 2, width)
    lemmas.ranks(widths, widths.size - 1 - widths.size.ceil_div(10), width)
  }

  count = widths.partition_point(width => width <= limit)
  if count == widths.size { none } else { Usual { median, widest: widths[count - 1] } }
}

// A title never spills, since it would stand over the entries of other sections.
pub fn may_spill(item: Item, usual: Usual) -> Bool {
  item.width > usual.widest and not item.is_title
}
