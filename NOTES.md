# Notes

## Open questions about the spec
- **What counts as an arrangement** in "no arrangement with fewer rows would fit"? We take the grids that `ls` prints: each column (down) or row (across) is filled before the next is begun, and only the last is short. Leaving one short on purpose can sometimes save a row, but it isn't "testing column counts", and it looks like a mistake.
- **What does "fewest rows" mean with screens?** We fill each screen before the next is begun, too. It takes as many items as it can, in the fewest rows that hold them, and has columns of its own.
- **How is a listing read down when an item has a row to itself?** We cut it into bands there. The items before that row are above it, those after it are below, and each band has columns of its own.
- **What does a title's being "with" its first entry mean?** We put the entry directly below it, on the same screen. Reading down, a title sits in a column like any item. Reading across, it follows that a title has a row to itself. A screen of one row can't do this, so that's refused.
- **Which items are "rare" and "very long"?** Those that are over twice the median width, and among the widest tenth (rounded up).

## Rules that must always hold
1. Every item gets one cell, and reading the cells in my direction gives my items back in their order.
2. No item runs into another or past the width, and neighbors are at least the gap apart.
3. With spilling off, no arrangement in my direction would fit in fewer rows, and no column is wider than its widest item.
4. An item that's wider than the whole space is flagged and has a row to itself. No other is flagged.
5. A title is never parted from its first entry.
6. No screen is taller than the height that I gave.
7. Turning spilling on never makes my listing longer.
8. The screens show just what the cells say, with no empty row or screen.
9. `arrange` always ends, and never panics.

## Other rules
- A title that's followed by another title, or by nothing, heads an empty section, and may end a column or a screen. Sections don't nest.
- Reading down, a title whose first entry is too wide has a row to itself too.
- Reading across, of the grids with the fewest rows, the one with the most columns is used.
- Spare width is left at the right. Columns aren't stretched.
- No items make no screens.
- The median and the widest tenth are taken over the whole listing, without the items that have a row to themselves.
- An item never spills across a column that would have no item of its own.
