// Chooses among the four layouts that a listing can have: with spills or without, and with the
// bulky items in their own rows or not.

import ../columns { Item, Options }
import ./flow { fill_sheet }
import ./invariants { is_tall_enough }
import ./listing as listings { Listing }
import ./rarity
import ./rules { is_shorter }
import ./sheet as sheets { Sheet }

// The layout that the caller would get with spilling off.
//
// `fill_sheet` never reads `spill`, but a proof can't see that. Turning it off here makes both
// settings start from the very same call, which is what `spilling_never_lengthens` rests on.
pub fn plain_sheet(items: [Item], options: Options) -> Sheet {
  proved require is_tall_enough(items, options)

  fill_sheet(Listing.new(items, Options { ..options, spill: false }), none)
}

// Replaces the plain sheet by each of the other three in turn, if that's shorter.
//
// A screen that gains from a spill changes what the next one starts with, which could cost more
// than it saved. So the layouts are compared as wholes.
pub fn try_spilling(edit sheet: Sheet, items: [Item], options: Options) {
  proved require is_tall_enough(items, options) and sheet.is_finished(items)
  claim sheet.is_finished(items)
  claim sheet == old sheet
    or (sheet.options == options and is_shorter(sheet.cells, old sheet.cells))
  claim sheet == old sheet or rules.only_rare_and_long_spill(sheet.cells, items, options)
  claim sheet == old sheet
    or every index, cell in sheet.cells { cell.span == 1 or not items[index].is_title }
  claim sheet == old sheet
    or sheet.bulky_over is none
    or rules.are_bulky_apart(sheet.cells, items, options)

  claim if rules.has_bulky(items, options) {
    any limit: Size {
      apart = Listing.new(items, options).with_bulky_over(limit)
      rules.sets_bulky_apart(limit, items, options)
        and not is_shorter(fill_sheet(apart, none).cells, sheet.cells)
    }
  }

  spec together = Listing.new(items, options)
  claim if rarity.find_usual(together.shared_widths()) is some(usual) {
    not is_shorter(fill_sheet(together, usual).cells, sheet.cells)
      and if together.bulky_limit(usual) is some(limit) {
        not is_shorter(fill_sheet(together.with_bulky_over(limit), usual).cells, sheet.cells)
      }
  }

  listing = Listing.new(items, options)
  usual = rarity.find_usual(listing.shared_widths()) else return
  sheet.keep_shorter(fill_sheet(listing, usual))

  // Late in a listing, a long item has little to spill across, so its own row may do better.
  limit = listing.bulky_limit(usual) else return
  apart = listing.with_bulky_over(limit)
  sheet.keep_shorter(fill_sheet(apart, none))
  sheet.keep_shorter(fill_sheet(apart, usual))
}
