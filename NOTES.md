# Notes

## Open questions about the spec
None.

## Rules that must always hold
These hold in all three settings for sections, and with any indent. A repeated title counts as a row.

1. Every item gets one cell, and reading the cells in my direction gives my items back in their order.
2. No item runs into another or past the width, and neighbors are at least the gap apart.
3. With spilling off, no grid in my direction would hold more items than a band does in the rows that were left, or as many in fewer rows. For indented entries, that's in the width left to them. No column is wider than it needs to be.
4. An item that's wider than the whole space is flagged and has a row to itself. No other is flagged.
5. A title is never parted from its first entry.
6. No screen is taller than the height that I gave.
7. Turning spilling on never adds a row or a screen, and changes nothing unless it saves one.
8. The screens show just what the cells say and the titles that they repeat, with no empty row or screen.
9. `arrange` always ends, and never panics.
10. With spilling on, giving the bulky items their own rows and spilling nothing would never be shorter than the listing that I get. README.md says what bulky and shorter mean.
11. With repeated titles, every entry that has a section has that section's title above it on its own screen, with no other title between them.
12. A repeat is never alone on a screen.
13. With an indent of 0, or with flowing sections, every layout is as it was before there was an indent.
14. In blocks, titles and their repeats always start at the left edge.
15. Reading down, an item that spills is never alone in its row.
16. A title never spills.

## Other rules
- An arrangement is a grid whose columns (down) or rows (across) are filled in turn. No column is left short to save a row.
- With a height, each screen in turn takes as many items as it can, in the fewest rows that hold them. None ends early to help a later one, and one may end with rows to spare.
- An item with a row to itself cuts the listing into bands. The items before it are above it, those after it are below, and each band has columns of its own.
- A title goes in the row right above its first entry, so a height of 1 refuses the pair, in every setting for sections.
- Rare and very long means over twice the median width, and among the widest tenth (rounded up).
- A title that's followed by another title, or by nothing, heads an empty section, and may end a column or a screen. Sections don't nest.
- When sections flow and reading runs down, a title whose first entry has a row to itself has one too. Any other title there counts toward the median and the widest tenth, and can be bulky. If it gets its own row, its entry starts the band below.
- In blocks, with repeats or without, every title is a band of its own. A section starts right below the one before, if the screen has room for its title and any first entry.
- With repeated titles, a screen repeats one just when its first item is an entry that has a section. The repeat is alone in row 0, and has no cell and no band number.
- In blocks, every band of a section's entries starts at the indent, on any screen, and so does a bulky entry's own row. Flagged items and the entries before the first title stay at the left edge.
- An indent that's over the width counts as the width, so it leaves no room, and no offset is past the right edge.
- Blocks, repeats and the indent are never dropped to save room. Each layout that's compared is measured with its own repeats.
- Reading across, of the grids with the fewest rows, the one with the most columns is used.
- Spare width is left at the right. Columns aren't stretched.
- No items make no screens.
- The median and the widest tenth are taken over the whole listing, without the items that have a row to themselves even with spilling off. In blocks, that leaves out every title, and any entry that's too wide for the whole indent. They aren't taken again once the bulky items have their rows. Of two middle widths, the median is the smaller. Items of one width are among the widest tenth only if all of them are.
- Spills are kept or dropped for the listing as a whole. They're kept whenever that's shorter than the listing that I'd otherwise get, also around the bulky items' own rows.
- An item never spills across a column that would have no item of its own.
