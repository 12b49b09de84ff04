# Reviews

## 2027-01-07, at 7495ed5
I found no bug.

### What I tried
All of it went through a built caller, which isn't committed.
- 100,000 random listings, in both directions and all three settings for sections, with heights, indents, ties, empty sections and items of no width. With spilling off, every cell and screen matched a brute-force model that I wrote for this review. With spilling on, 23,000 changed, and all kept the rules on order, titles, rarity, bulky rows, band numbers and tight columns.
- 30,000 listings built from a known grid with one spill, and again at seven times the scale and with one more unit of width.
- A million items, with eight kinds of widths, six heights and both directions. They took under 1 s with spilling off, and up to 12 s with it on.
- The ticket's six cases, the demo and slow/importer.sh, which all came out right.

### For the owner to decide
These break no rule as it's written, but could hurt a user. Items are given by their widths, and T4 is a title of width 4. Each case has a gap of 2, no height and reads down, unless it says otherwise.

1. **With spilling on, a person can't always tell the reading order.** A spill across every column looks just like a bulky item's own row, but the columns run on past the first and start again below the second. At a width of 14, take sixteen entries of 2 and one of 14, which is at position 2 on the left and 8 on the right. A program can tell them apart by `band`.
   ```
   0   5   9   13        0   2   4   6
   1   6   10  14        1   3   5   7
   2.............        8.............
   3   7   11  15        9   11  13  15
   4   8   12  16        10  12  14  16
   ```
2. **A spill that would save a screen, but no row, is dropped.** Width 14, height 2, across, spilling on; 2, 2, 2, 2, 10, 2. That gives two screens of one row each. With no height, the 10 spills and they're two rows, which would fit on one screen. NOTES.md says so, yet bulky items do get their own rows to save just a screen.
3. **An entry that's too wide for its indent can look like a title,** which the indent was meant to prevent. This is the open question in NOTES.md. Width 10, blocks, indent 3; T4, 4, 9, 10. The entries have offsets 3, 1 and 0, and none is flagged. With an indent of 12, entries of 4, 2 and 7 are pushed to the right edge, at 6, 8 and 3.
4. **An indent makes one late, long name cost more,** since bulky is still measured against the whole space. Width 80, blocks, indent 20, spilling on; T4, 99 entries of 6, then one of 40. That takes 35 rows, and 17 if the last is 41.
5. **Spilling can miss by a lot where columns are uneven.** It matched every known grid of even columns, but missed 27% of the uneven ones, at worst with 30 rows for 13. Width 37; 3, 3, 2, 8, 8, 8, 9, 7, 18, 6, 4, 1, 2, 2 takes 5 rows, and would take 3 if the 18 took two columns. So a wider space can also add rows. Across with a gap of 1, these take 9 rows at a width of 27, and 12 at 28: 2, 5, 14, 4, 6, 2, 10, 4, 6, 3, 8, 2, 6, 3, 9, 4, 6, 2, 10, 4, 5, 4, 8, 3, 3, 2, 6, 4, 6, 4, 10.

Two limits that you've already accepted are as README.md says. A screen can end early: at width 9 and height 3, the entries 1, 1, 1, 9 take two screens of one row. And across, at width 80,000 with no gap, 80,000 items of no width and then two of 50,000 take 18 s.

## 2027-01-07, at 6e4b543
I found no bug. This review looked where the one above didn't.

### What I tried
All of it went through callers that add the package, and aren't committed.
- About 30 real folders, in both directions and at many widths, against `ls -C` and `ls -x`. Of 2,058 listings, none took more rows than `ls` did, and 101 took fewer.
- 40,000 listings with widths, gaps, indents and heights up to 2^56. An optimized build, a development build, JavaScript and WebAssembly all gave the same cells.
- 60,000 listings again with a height that just holds them, and with other heights. With spilling off, a height that held a listing never changed it, and a taller screen never added a screen. Scaling 15,000 of them up to near 2^56 changed no layout with spilling off, and 62 of another 15,000 with it on.
- A million names in cells, pixels and 64ths of a pixel, shuffled and sorted, with heights from 1 to 2^56. They took up to about 1 s with spilling off, and 8 s with it on.
- Titles that spill, the same long name several times, and adding a section after another.

### For the owner to decide
These break no rule as it's written, but could hurt a user. They're written as above, and all have spilling on.

1. **A title that spills can stand right above another section's entry,** when sections flow. Width 16; T4, 4, T14, 4, T4, 4, 4. Item 6 belongs to title 4, but a person would read it as title 2's. Blocks avoid this. NOTES.md's "Only then can a title spill" can be read as ruling it out, if "then" means that the title's first entry has a row to itself. I took it to mean flowing and reading down.
   ```
   T0..  T4..
   1...  5...
   T2............
   3...  6...
   ```
2. **A taller screen can add both rows and screens,** so a menu can get longer as its window grows. Width 21; 2, 21, 2, 3, 17, 3, 3, 2, 3. That takes 4 rows on two screens at a height of 3, and 7 rows on three at a height of 4. It happened in 57 of 300,000 small listings.
3. **One section can undo the gain in another,** since rarity is taken over the whole listing, as you chose. Width 80, blocks; T4, 99 entries of 6, then one of 70. That section takes 12 rows. Add a second section of twelve entries of 70, or a hundred of 35, and the first takes 51.
4. **The time can depend on the unit, even where few items fit in a row.** README.md warns only of rows that hold very many. With no gap, repeat 0, 0, 0, 96, 96, 0, 0, 0, 96, 96, 0, 0, 0, 96, 960 to make 300,000 items, of which no more than 29 in turn fit in a width of 1,920. That takes 1 s. With every width a thousand times larger, it has the same count of rows and takes 30 s, or 8 s for half as many items. A million take about a minute at 64 times the size. I saw this only reading down, with most items and the gap next to nothing, so I doubt that a real listing would meet it.
5. **An item can span more columns than it needs,** which pushes its neighbor away. Width 44, across; 28, 2, 26, 2, 2, 2. The 28 takes four columns where two would hold it, so 12 units are blank after it.
