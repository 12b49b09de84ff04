// Facts about the terms in rules.stet and invariants.stet, which the proofs use. They're never
// compiled.

part lemmas/across, lemmas/down, lemmas/items, lemmas/bands, lemmas/promises

import ../columns { Cell, Item, Options, Screen }
import ./grid { Grid, Slot }
import ./invariants { plain_edge, slots_fit, widest_in }
import ./rules {
  are_bands_best, column_width, fits, fits_across, fits_down, heads_entry, is_best_band,
  is_row_taken, rows_taken, total_width, wastes_no_width, widest,
}
