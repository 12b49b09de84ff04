# columns

A Stet package that arranges short items in as few rows as a width allows, with each column only as wide as it needs. It's for file listings, completion menus and chart legends. You measure the items, in any whole unit such as terminal cells or pixels, and it says where to draw them.

Add it with `stet add DIR local/columns`, where DIR is this folder.

```stet
import local/columns { Options }

fn main() {
  names = ["fig", "kiwi", "blackcurrant", "gooseberry", "lime", "pear", "plum"]
  layout = columns.arrange(names.map(name => columns.entry(name.size)), Options { width: 30 })

  for screen in layout.screens {
    for row in screen.rows {
      var line = ""
      for index in row { line = line.pad_end(layout.cells[index].offset) + names[index] }
      Console.print(line)
    }
  }
}
```
```
fig   blackcurrant  lime  plum
kiwi  gooseberry    pear
```

`name.size` counts bytes, which only measures ASCII. demo/main.stet shows titles, spilling, screens and an item that's too wide.

## What you give it
Each item is `entry(width)` or `title(width)`. A title goes directly above its first entry, on the same screen. Reading down, it sits in a column. Reading across, it has a row to itself.

| Option | Default | |
|-|-|-|
| `width` | | The width of the whole space. |
| `gap` | `2` | The least space between neighbors in a row. |
| `direction` | `:down` | Whether reading runs `:down` each column or `:across` each row. |
| `height` | `none` | The most rows on a screen. Each screen in turn takes as many items as it can, in columns of its own. That may leave some of its rows unused. |
| `spill` | `false` | Lets an item take several columns, if it's over twice the median width and among the widest tenth, and that makes the listing shorter. The widest may get their own rows instead, as below. |

`arrange` fails only with `ScreenTooShort`, when the height is 1 and a title has an entry to go below it.

### Long items with a row to themselves
An item spills to the right, so one that comes late has little to spill across. With spilling on, in either direction, one more layout is therefore considered.

An item is *bulky* if it may spill, and is also wider than half of the whole space. Exactly half isn't enough. In this layout, every bulky item has a row to itself, as does a title whose first entry it is. It isn't flagged, and its cell has column 0, span 1, offset 0 and the item's own width. The other items go around those rows as they do around an item that's too wide, and the long ones among them still spill if that saves a row and adds no screen.

This layout is used only if it's *shorter*: it has no more rows, no more screens, and fewer of one or the other. So 99 names of width 6 and then one of 70 take 11 rows at a width of 80, and not 50. The rule doesn't always find the shortest layout. Reading down, a late item of half the width or less still gains little: if that last name's width is 40, they take 17 rows.

## What you get
`layout.screens` lists the items in each row of each screen, from left to right. `layout.cells` has a cell for each item, in your order:

| Field | |
|-|-|
| `screen`, `row`, `column` | Where the item is, counting from 0. |
| `offset`, `width` | Its distance from the left edge, and the room that it has there. |
| `span` | The columns that it takes, which is 1 unless it spills. |
| `is_too_wide` | It's wider than the whole space, and has a row to itself. Cut it to the cell's `width`, or let it overflow. |
| `band` | Which stack of rows it's in. A new screen, or an item with a row to itself, starts a new band with new columns. Read one band to its end before the next. |

A million file names take 0.1 to 0.3 s at a width of 200, and up to about 6 s with spilling, which takes up to twice as long if any item is bulky. Reading across, or with spilling, the time can grow as the count of items times the count that fit in one row. So 80,000 items can take 10 s or more if tens of thousands fit in a row, as those of no width do with no gap.

## What's proved
The claims are on `arrange` and the two lemmas below it, in columns.stet. Their terms are defined in layout/rules.stet.

For any items and options, with spilling on or off:
- `arrange` ends, and doesn't panic, unless memory runs out. It fails in just the case above, and then names the first title that has an entry.
- Each item has one cell, and reading the cells in the chosen direction gives the items in their order.
- Every cell is within the width and the height, neighbors are at least the gap apart, and a band's columns line up.
- An item is flagged exactly when it's wider than the whole space. Its cell then has the whole width, and nothing shares its row. Any other item fits in its cell.
- A title's first entry is directly below it, on the same screen.
- `layout.screens` lists each item once, in the screen and row that its cell names, from left to right. No row or screen is empty.
- A band ends only at an item that needs a row to itself, or at the end of a screen. With spilling on, either all of the bulky items count as needing one, or none does. Just before or after such an item, a screen ends only if it has no room for what comes next.
- Entries that fit side by side, with no titles among them, take one row.

With spilling off:
- Each band holds as many items as any grid could, in the rows that were left on its screen and up to the next item with a row to itself, and no grid with fewer rows holds that many. So if there's no height and no item needs a row to itself, no grid in that direction with fewer rows would fit. A grid fills each column (down) or row (across) before it begins the next, as `ls` does, except that a title moves on with its entry.
- Every span is 1, and each column is exactly as wide as its widest item. The first is at the left edge, and the rest are exactly the gap apart.

With spilling on:
- The layout is either the same as with spilling off, or shorter. It can only save a screen without a row if the bulky items have their own rows.
- If a screen is cut into bands for one bulky item, then every bulky item, and a title whose first entry it is, is a band of its own. Its cell has column 0, span 1, offset 0 and its own width.
- Giving the bulky items their own rows and spilling nothing wouldn't be shorter. That layout comes from the same code as with spilling off, and its bands are proved to be the best in the same way.
- An item that spills is over twice the median width, and among the widest tenth. Items that have a row to themselves even with spilling off aren't counted.

The fewest rows are proved band by band. Ending a screen early would often save a row on a later one, and now and then a screen, but no screen ends early for that.

The package says `must not panic`, so a program that uses it proves much of this again, which adds about a minute to its first release. slow/importer.sh tries that with the example above. Run it after you change a proof.

## What's only tested
- With spilling off, which of the grids with the fewest rows is used, and that its columns or rows are filled in turn. Every cell is compared with a slow model that tries all the grids.
- That the layout with the bulky items' own rows is used exactly when it's shorter than the one in which they spill, and that the other long items still spill in it. tests/choice.tests compares every cell with a model of that choice.
- That spilling finds a shorter layout at all. It's a heuristic, so it may miss one.
- That an item never spills across a column that has no item of its own.
- With spilling on, that columns and gaps are only as wide as they need to be.
- Speed. test/orders.stet limits the time for 300,000 items with spilling off, with their widths in eight orders. test/large.stet arranges as many with spilling on too, with and without bulky items, but sets no time limit of its own.
