# Notes

## Open questions about the spec
None.

## Rules that must always hold
These hold in all three settings for sections, and with any indent. A repeated title counts as a row. README.md says what band, grid, bulky and shorter mean.

1. Every item gets one cell, and reading the cells in my direction gives my items back in their order.
2. No item runs into another or past the width, neighbors are at least the gap apart, and no screen is taller than the height.
3. With spilling off, no grid in my direction would hold more items than a band does in the rows and the width that were left to it, or as many in fewer rows. No column is wider than it needs to be.
4. An item that's wider than the whole space is flagged and has a row to itself. No other is flagged.
5. A title is never parted from its first entry, and never spills. In blocks, titles and their repeats start at the left edge.
6. With repeated titles, every entry that has a section has that section's title above it on its own screen, with no other title between them.
7. The screens show just what the cells say and the titles that they repeat. No row or screen is empty, and no repeat is alone on a screen.
8. Turning spilling on changes nothing unless it makes the listing shorter. Giving the bulky items their own rows and spilling nothing would never be shorter still.
9. Reading down, an item that spills is never alone in its row.
10. `arrange` always ends, and never panics.

## Other rules
- Reading across, of the grids with the fewest rows, the one with the most columns is used.
- Spare width is left at the right. Columns aren't stretched.
- No items make no screens.
- A title that's followed by another title, or by nothing, heads an empty section, and may end a column or a screen. Sections don't nest.
- When sections flow and reading runs down, a title whose first entry has a row to itself has one too. If a title gets its own row, its entry starts the band below.
- The widest tenth is rounded up, and items of one width are among it only if all of them are. Of two middle widths, the median is the smaller. Neither is taken again once the bulky items have their rows.
- The median and the widest tenth leave out the items that have a row to themselves even with spilling off, and those never spill. So a title counts, and can be bulky, only when sections flow and reading runs down.
- An item that's exactly half of the whole space isn't bulky, whatever the indent.
- An item that has a row to itself has column 0 and span 1, and its own width unless it's flagged. A bulky entry's row starts at its section's indent.
- Reading across, a spill may be alone in its row. Reading down, it may take fewer, wider columns to leave room for a neighbor.
- The indent isn't a column, and no gap is added to it. One that's over the width counts as the width. The entries before the first title aren't indented.
- Blocks, repeats and the indent are never dropped to save room. Each layout that's compared is measured with its own repeats.
- A repeat takes no band number.
