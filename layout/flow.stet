// Cuts a listing into bands, and finds the grid for each.

import ../columns { Item, Options }
import ./across
import ./down
import ./grid { Grid, Slot, Span }
import ./invariants { is_band, is_tight, only_long_cells_spill }
import ./lemmas
import ./listing as listings { Listing }
import ./rarity { Usual }
import ./rules {
  are_bands_best, can_share_rows, fits, heads_entry, is_run, stands_alone, wastes_no_width,
}
import ./sheet as sheets { Sheet }
import ./spill

// Lays out the whole listing. Entries that are wider than the usual ones spill, in each band that
// gains from it. Nothing spills if `usual` is none.
pub fn fill_sheet(listing: Listing, usual: Usual?) -> Sheet {
  proved require invariants.is_tall_enough(listing.items, listing.options)
  claim result.options == listing.options and result.bulky_over == listing.bulky_over
  claim result.is_finished(listing.items)
  claim if usual is none {
    wastes_no_width(result.cells, listing.items, listing.options)
      and are_bands_best(result.cells, listing.items, listing.bulky_over, listing.options)
  }

  claim if usual is some(widths) {
    only_long_cells_spill(widths.widest, result.cells, listing.items, listing.options)
  }

  items = listing.items
  var sheet = Sheet.new(listing.bulky_over, listing.options), start = 0
  while start < items.size {
    invariant sheet.options == listing.options and sheet.cells.size == start and sheet.holds(items)
    invariant start == 0 or not sheet.is_at_new_screen()

    indent = listing.indent_at(start)
    if listing.has_own_row(start) {
      sheet.add_own_row(items, indent)
      start += 1
      continue
    }

    var end = start + 1
    while end < items.size and not listing.has_own_row(end) { end += 1 }

    add_run(edit sheet, items, end, indent, usual)
    start = end
  }

  sheet
}

// Adds the next items up to `end`, which may share rows, as one band on each screen that they
// reach.
fn add_run(edit sheet: Sheet, items: [Item], end: Size, indent: Size, usual: Usual?) {
  proved require sheet.cells.size < end <= items.size
  proved require sheet.holds(items) and sheet.may_break(items)
  proved require indent
    == sheet.options.width - rules.width_left(items, sheet.cells.size, sheet.options)
  proved require can_share_rows(items, sheet.cells.size, end, sheet.bulky_over, sheet.options)
  proved require end == items.size or stands_alone(items, end, sheet.bulky_over, sheet.options)
  proved require invariants.is_tall_enough(items, sheet.options)
  proved require if usual is some(widths) {
    only_long_cells_spill(widths.widest, sheet.cells, items, sheet.options)
  }

  claim sheet.options == old sheet.options and sheet.bulky_over == old sheet.bulky_over
  claim sheet.cells.size == end and sheet.holds(items)
  claim if usual is some(widths) {
    only_long_cells_spill(widths.widest, sheet.cells, items, sheet.options)
  }

  claim sheet.may_break(items) and not sheet.is_at_new_screen()
  spec was_tight = usual is none and wastes_no_width(old sheet.cells, items, old sheet.options)
  claim if was_tight { wastes_no_width(sheet.cells, items, sheet.options) }
  spec were_best = usual is none
    and are_bands_best(old sheet.cells, items, old sheet.bulky_over, old sheet.options)
  claim if were_best {
    are_bands_best(sheet.cells, items, sheet.bulky_over, sheet.options)
  }

  // The grids are found as if the width that the indent leaves were the whole space.
  options = Options { ..sheet.options, width: sheet.options.width - indent }
  first = sheet.cells.size
  run = items[first..end]
  proof lemmas.run_has_one_indent(items, first, end, sheet.bulky_over, sheet.options)
  stretches = down.find_stretches(run)
  var start = 0
  while start < run.size {
    invariant sheet.cells.size == first + start and 0 <= start <= run.size
    invariant sheet.holds(items) and sheet.may_break(items)
    invariant start < run.size or not sheet.is_at_new_screen()
    decreases run.size - start

    sheet.make_room(items)
    max_rows = sheet.rows_left() else (run.size - start)
    var band = plain_grid(run, stretches, start, max_rows, options)
    if usual is some(widths) {
      band = spill.improve(run[start..], band, max_rows, widths, options)
    }

    prove is_band(band, items[sheet.cells.size..], max_rows, options)
    sheet.add_grid(items, band, indent, max_rows)
    prove if usual is none {
      rules.is_best_band(
        sheet.cells[first + start..],
        items,
        first + start,
        sheet.bulky_over,
        sheet.options,
      )
    } by {
      prove every rows in 1..=max_rows {
        every further in sheet.cells.size..=end {
          if fits(items, first + start, further, rows, options) {
            further == sheet.cells.size and rows >= band.rows
          }
        }
      } by {
        lemmas.fits_in_run(items, first, end, first + start, further, rows, options)
      }
    }

    start += band.slots.size
    if start < run.size { sheet.next_screen(items) }
  }
}

// The grid without spills that holds the most items from `start` on, in the fewest rows.
fn plain_grid(
  run: [Item],
  stretches: down.Stretches,
  start: Size,
  max_rows: Size,
  options: Options,
) -> Grid {
  proved require start < run.size and is_run(run, options) and down.are_stretches(run, stretches)
  proved require max_rows >= if heads_entry(run, start) { 2 } else { 1 }
  claim is_band(result, run[start..], max_rows, options) and result.slots.size >= 1
  claim is_tight(result, run[start..], options.gap)
  claim if max_rows >= run.size - start { result.slots.size == run.size - start }
  claim every rows in 1..=max_rows {
    every end in start + result.slots.size..=run.size {
      if fits(run, start, end, rows, options) {
        end == start + result.slots.size and rows >= result.rows
      }
    }
  }

  slots = match options.direction {
    :down => slots_down(run, stretches, start, max_rows, options)
    :across => slots_across(run, start, max_rows, options)
  }

  grid.measure(run[start..], slots, options) else never
}

// The slots are for items from `start` on, and fit. No grid holds more, or as many in fewer rows.
spec fn are_best(
  slots: [Slot],
  run: [Item],
  start: Size,
  max_rows: Size,
  options: Options,
) -> Bool {
  1 <= slots.size <= run.size - start
    and (max_rows < run.size - start or slots.size == run.size - start)
    and not heads_entry(run, start + slots.size - 1)
    and invariants.are_placed(slots, run[start..], max_rows, options.direction)
    and invariants.are_plain(slots)
    and invariants.slots_fit(slots, run[start..], 0, options)
    and every rows in 1..=max_rows {
      every end in start + slots.size..=run.size {
        if fits(run, start, end, rows, options) {
          end == start + slots.size and every slot in slots { slot.row < rows }
        }
      }
    }
}

fn slots_down(
  run: [Item],
  stretches: down.Stretches,
  start: Size,
  max_rows: Size,
  options: Options,
) -> List<Slot> {
  spec needed = if heads_entry(run, start) { 2 } else { 1 }
  proved require start < run.size and is_run(run, options) and down.are_stretches(run, stretches)
  proved require options.direction is :down and max_rows >= needed
  claim are_best(result, run, start, max_rows, options)

  fit = down.search(run, stretches, start, max_rows, options)
  slots = down.slots(run[start..], List.filled(fit.end - start, Span(1)), fit.line_size)

  prove rules.fits_down(run, start, start + needed, needed, options.width, options.gap)
  prove if max_rows >= run.size - start { fit.end == run.size } by {
    prove rules.fits_down(run, start, run.size, run.size - start, options.width, options.gap)
  }

  proof lemmas.one_row_has_no_titles(run, start, fit.end, options.width, options.gap)
  proof lemmas.fits_down_in_run(
    run, start, run.size, start, fit.end, fit.line_size, options.width, options.gap,
  )
  proof lemmas.dealt_down_fit(slots, run[start..], 0, fit.line_size, options.width, options)
  slots
}

fn slots_across(run: [Item], start: Size, max_rows: Size, options: Options) -> List<Slot> {
  proved require start < run.size and is_run(run, options)
  proved require options.direction is :across and max_rows >= 1
  claim are_best(result, run, start, max_rows, options)

  items = run[start..]
  fit = across.search(items, max_rows, options)
  slots = across.slots(List.filled(fit.end, Span(1)), fit.line_size, max_rows)

  prove rules.fits_across(items, 1, 1, max_rows, options)
  prove if max_rows >= items.size { fit.end == items.size } by {
    lemmas.no_wider_than_items(items, items.size, options.width)
    prove rules.fits_across(items, items.size, 1, max_rows, options)
  }

  // Rows that are at least as long as another grid's need no more of them.
  prove every rows in 1..=max_rows {
    every count in fit.end..=items.size {
      every columns in 1..=items.size {
        if rules.fits_across(items, count, columns, rows, options) {
          count == fit.end and count <= rows * fit.line_size
        }
      }
    }
  }

  proof lemmas.dealt_across_fit(slots, items, fit.line_size, max_rows, options)
  slots
}
