# columns

A Stet package that arranges short items in as few rows as a width allows, with each column only as wide as it needs. It's for file listings, completion menus and chart legends. You measure the items, in any whole unit such as terminal cells or pixels, and it says where to draw them.

Add it with `stet add DIR local/columns`, where DIR is this folder.

```stet
import local/columns { Options }

fn main() {
  names = ["fig", "kiwi", "blackcurrant", "gooseberry", "lime", "pear", "plum"]
  layout = columns.arrange(names.map(name => columns.entry(name.size)), Options { width: 30 })

  for screen in layout.screens {
    for row in screen.rows {
      var line = ""
      for index in row { line = line.pad_end(layout.cells[index].offset) + names[index] }
      Console.print(line)
    }
  }
}
```
```
fig   blackcurrant  lime  plum
kiwi  gooseberry    pear
```

`name.size` counts bytes, which only measures ASCII. demo/main.stet shows titles, spilling, screens, blocks, repeated titles, an indent and an item that's too wide.

## What you give it
Each item is `entry(width)` or `title(width)`. A title goes in the row right above its first entry, on the same screen. By default it sits in a column reading down, and has a row to itself reading across.

| Option | Default | |
|-|-|-|
| `width` | | The width of the whole space. |
| `gap` | `2` | The least space between neighbors in a row. |
| `direction` | `:down` | Whether reading runs `:down` each column or `:across` each row. |
| `height` | `none` | The most rows on a screen. Each screen in turn takes as many items as it can, in columns of its own. That may leave some of its rows unused. |
| `spill` | `false` | Lets an entry take several columns, if it's over twice the median width and among the widest tenth, and that makes the listing shorter. The widest may get their own rows instead, as below. |
| `sections` | `:flowing` | Whether sections are `:flowing`, `:blocks`, or blocks with `:repeated_titles`, as below. |
| `indent` | `0` | In blocks, how far a section's entries are set in from the left edge, as below. |

`arrange` fails only with `ScreenTooShort`, when the height is 1 and a title has an entry to go below it.

### Sections
An entry's section is that of the nearest title before it. Entries before the first title have none.

- **`:flowing`** lets sections run on through the columns when reading down. A title there counts toward the median and the widest tenth, and can be bulky.
- **`:blocks`** gives every title a row to itself, in either direction. Its entries go below it, in columns of their own. A section starts right below the one before, if the screen has room for its title and first entry. An empty section needs just one row. Titles are never bulky, and don't count toward the median or the widest tenth.
- **`:repeated_titles`** is blocks, and a screen whose first item is an entry with a section shows that section's title again, alone in row 0. The repeat takes one of the screen's rows, so the items start in row 1.

Here are the same items at a width of 18 and a height of 3, with a line above each screen:
```
:flowing                :blocks                 :repeated_titles
------------------      ------------------      ------------------
Fruit:  kiwi  plum      Fruit:                  Fruit:
date    lime  sloe      date  kiwi  pear        date  kiwi  pear
fig     pear  yuzu      fig   lime  plum        fig   lime  plum
------------------      ------------------      ------------------
Nuts:  pine             sloe  yuzu              Fruit:
pecan                   Nuts:                   sloe  yuzu
                        pecan  pine             ------------------
                                                Nuts:
                                                pecan  pine
```

A repeat isn't an item, so it has no cell and takes no band number. The screen lists the title's position as its row 0, and you draw it by the `offset`, `width` and `is_too_wide` of the title's one cell, as the loop above does. `screen.repeated_title` has that position too, or none if the screen repeats no title, so that you can dim the repeat or skip it.

Blocks and repeats may take more rows or screens than flowing does, and are never dropped to save room. Wherever layouts are compared, each one's repeats count among its rows.

### Indenting a section's entries
In blocks, with repeats or without, and in either direction, `indent` sets a section's entries in under its title. Their first column starts that far from the left edge, on every screen, and they're arranged in the width that's left. Here's a width of 18:
```
indent: 0               indent: 2
------------------      ------------------
Functions:              Functions:
abs   floor  min          abs   floor  min
ceil  max                 ceil  max
Constants:              Constants:
pi                        pi
```

Offsets are still measured from the left edge of the whole space, so the loop above draws this too. The indent isn't a column, and no gap is added to it. It may cost rows or screens, and is never dropped to save one.

- Titles, their repeats and the entries before the first title aren't indented. Nor is a flagged item, which keeps offset 0 and the whole width.
- An entry that fits the whole space, but not the width that's left, isn't flagged. It has a row to itself, and is set in as far as it can be, so it ends at the right edge. It never spills, and doesn't count toward the median or the widest tenth.
- An indent that's over the width counts as the width.
- Flowing sections ignore the indent, in both directions.

### Spilling
Spills are kept whenever they make the whole listing *shorter*: it has no more rows, no more screens, and fewer of one or the other.

A title never spills, since it would stand over another section's entries. A long one widens its column, or gets its own row as below.

Reading down, an item that spills always shares its row with another item, even if that costs rows. Alone, it would look like a band of its own, and a person couldn't tell whether the columns run on past it. So it may take fewer, wider columns to leave room for a neighbor. Reading across, a spill may be alone in its row.

Spilling is a guess, so with it on:
- A wider space or a taller screen can lengthen a listing.
- One section's widths can change what spills in another, since the median and the widest tenth are taken over the whole listing.
- A spill may take more columns than it needs.

### Long items with a row to themselves
An item spills to the right, so one that comes late has little to spill across. With spilling on, in either direction, another layout is therefore considered.

An item is *bulky* if it's over twice the median width and among the widest tenth, and is also wider than half of the whole space, whatever the indent. Exactly half isn't enough. In this layout, every bulky item has a row to itself, as does a title whose first entry it is. It isn't flagged, and its cell has column 0, span 1 and the item's own width, at offset 0 or at its section's indent. The other items go around those rows as they do around an item that's too wide.

This layout is tried with nothing spilling, and then with the other long entries spilling. Each is used only if it's shorter than the best so far. So 99 names of width 6 and then one of 70 take 11 rows at a width of 80, and not 50. The rule doesn't always find the shortest layout. Reading down, a late item of half the width or less still gains little: if that last name's width is 40, they take 17 rows.

## What you get
`layout.screens` lists the items in each row of each screen, from left to right, and any title that the screen repeats. `layout.cells` has a cell for each item, in your order:

| Field | |
|-|-|
| `screen`, `row`, `column` | Where the item is, counting from 0. |
| `offset`, `width` | Its distance from the left edge, with any indent, and the room that it has there. |
| `span` | The columns that it takes, which is 1 unless it spills. |
| `is_too_wide` | It's wider than the whole space, and has a row to itself. Cut it to the cell's `width`, or let it overflow. |
| `band` | Which stack of rows it's in. A new screen, or an item with a row to itself, starts a new band with new columns. Read one band to its end before the next. |

A million file names take 0.1 to 0.3 s at a width of 200, and up to about 6 s with spilling, which takes up to twice as long if any item is bulky, or if screens are many thousands of rows tall. Blocks, repeats and an indent take about as long, also as one section on screens of two rows, or as very many small sections. Reading across, or with spilling, the time can grow as the count of items times the count that fit in one row. So 80,000 items can take 10 s or more if tens of thousands fit in a row, as those of no width do with no gap. The unit that you measure in hardly affects the time.

## What's proved
The claims are on `arrange` and the five lemmas below it, in columns.stet. Their terms are defined in layout/rules.stet.

For any items and options, with spilling on or off, and in all three settings for sections:
- `arrange` ends, and doesn't panic, unless memory runs out. It fails just when the height is 1 and a title has an entry, and then names the first such title.
- Each item has one cell, and reading one band after another in the chosen direction gives the items in their order. An item that spills is read in its first column.
- Every cell is within the width and the height, neighbors are at least the gap apart, and a band's columns line up.
- An item is flagged exactly when it's wider than the whole space. Its cell then has the whole width, and nothing shares its row. Any other item fits in its cell.
- A title's first entry is in the row right below it, on the same screen, and at the same offset but for its indent.
- Each band starts in column 0. For items that aren't indented, which is all of them if sections flow, that column is at the left edge.
- `layout.screens` lists each item once, in the screen and row that its cell names, from left to right. It lists nothing else but repeats. No row or screen is empty, and no screen is taller than the height, counting its repeat.
- A band ends only at the end of a screen, or at an item that needs a row to itself: one that's too wide for the space or for its indent, a title that can't share a row, or a bulky item if those have their own rows. Just before or after such an item, a screen ends only if it has no room for what comes next.
- If the whole listing has no titles and fits side by side, it takes one row.
- A screen repeats a title exactly when you chose `:repeated_titles` and its first item is an entry that has a section. It's that section's title, it's the whole of row 0, and it's never alone on the screen.

In blocks, with repeats or without:
- Every title is a band of its own, and never spills. Its cell has column 0, span 1, offset 0 and its own width, or the whole width if it's flagged.
- An entry that has a section, and has room for the indent, starts no further left than the indent. If it's in column 0, it starts exactly there. This holds on any screen, and with spilling on or off.
- If an entry has a section, and fits the whole space but not the width that's left, it's a band of its own, isn't flagged, and ends at the right edge.
- With repeats, every entry that has a section has that section's title above it on its own screen, with no other title between them.

With spilling off:
- Each band holds as many items as any grid could in its space, and no grid holds that many in fewer rows. Its space is the width that any indent leaves, and the rows that were left on its screen. It stops at the next item with a row to itself. A *grid* fills each column (down) or row (across) before it begins the next, as `ls` does, except that a title moves on with its entry.
- So if there's no height and no item needs a row to itself, no grid in that direction would fit the listing in fewer rows.
- Every span is 1, and each column is exactly as wide as its widest item. Columns are exactly the gap apart.

With spilling on, where a repeat counts as a row:
- The layout is either the same as with spilling off, or shorter.
- Keeping the spills that the search found wouldn't be shorter, with the bulky items' own rows or without. Finding them is only tested.
- Either all of the bulky items get their own rows, or no screen is cut into bands for any of them. If they do, so does a title whose first entry is bulky. Each such cell is a band of its own, with column 0, span 1 and its own width, at offset 0 or at its section's indent.
- Giving the bulky items their own rows and spilling nothing wouldn't be shorter. That layout comes from the same code as with spilling off, and its bands are proved to be the best in the same way.
- A title never spills. Reading down, an item that spills has another item in its row.
- An item that spills is over twice the median width, and among the widest tenth. Items that have a row to themselves even with spilling off aren't counted, which in blocks includes every title, and any entry that's too wide for the whole indent.

The fewest rows are proved only with spilling off, and only band by band. Ending a screen early would often save a row on a later one, and now and then a screen, but no screen ends early for that.

The package says `must not panic`, so a program that uses it proves much of this again, which adds about a minute to its first release. slow/importer.sh tries that with the example above. Run it after you change a proof.

## What's only tested
- With spilling off, which of the grids with the fewest rows is used, and that its columns or rows are filled in turn. Every cell is compared with a slow model that tries all the grids, in each setting for sections, with an indent and without.
- That flowing sections give the very same layout with any indent as with none.
- That bands are numbered from 0 with none skipped, so that a repeat takes no number.
- Which layout is used where neither of two is shorter than the other: it's the one that was tried first. tests/choice.tests compares every cell with a model of that choice.
- That spilling finds a shorter layout at all. It's a heuristic, so it may miss one.
- That an item never spills across a column that has no item of its own.
- With spilling on, that columns and gaps are only as wide as they need to be.
- Speed. test/orders.stet limits the time for 300,000 items with spilling off, with their widths in eight orders. test/large.stet arranges as many with spilling on too, with and without bulky items, but sets no time limit of its own. test/sections.stet limits the time for a million items in blocks, as one section on screens of two rows, and as very many small sections, with an indent and without. test/units.stet limits how much longer a listing takes in a finer unit, with spilling on.
