# columns

This Stet package arranges short items in as few rows as a width allows, with each column only as wide as it needs. It's for file listings, completion menus and chart legends. You measure the items, in any whole unit such as terminal cells or pixels, and it says where to draw them.

## A first listing
Make a program with `stet new . tool empty`, and add the package with `stet add DIR local/columns`, where DIR is this folder. Then put this in src/main.stet, and run `stet run`.

```stet
import local/columns { Options }

fn main() {
  names = ["fig", "kiwi", "blackcurrant", "gooseberry", "lime", "pear", "plum"]
  layout = columns.arrange(names.map(name => columns.entry(name.size)), Options { width: 30 })

  for screen in layout.screens {
    for row in screen.rows {
      var line = ""
      for index in row { line = line.pad_end(layout.cells[index].offset) + names[index] }
      Console.print(line)
    }
  }
}
```
```
fig   blackcurrant  lime  plum
kiwi  gooseberry    pear
```

`name.size` counts bytes, so it only measures ASCII. To see the other options at work, run `stet run demo/main.stet` in this folder.

## What you give it
Each item is an `entry(width)` or a `title(width)`.

| Option | Default | Meaning |
|-|-|-|
| `width` | | The width of the whole space. |
| `gap` | `2` | The least space between neighbors in a row. |
| `direction` | `:down` | Whether reading runs `:down` each column or `:across` each row. |
| `height` | `none` | The most rows on a screen. With none, there's one screen. |
| `sections` | `:flowing` | How titles and their entries are set out. |
| `indent` | `0` | How far the entries of a block are set in. |
| `spill` | `false` | Whether a rare, very long entry may take several columns. |

`arrange` fails with `ScreenTooShort` if the height is 1 and a title has an entry to go below it.

## What you get
`layout.screens` lists the positions of the items in each row of each screen. `layout.cells` has a cell for each item, in your order.

| Field | Meaning |
|-|-|
| `screen`, `row`, `column` | Where the item is, counting from 0. |
| `offset`, `width` | Its distance from the left edge, with any indent, and the room that it has there. |
| `span` | The columns that it takes, which is 1 unless it spills. |
| `is_too_wide` | Whether it's wider than the whole space. If so, cut it to the cell's `width`, or let it overflow. |
| `band` | The *band* that it's in, which is a stack of rows that share their columns. |

Each screen starts a new band. An item with a row to itself is a band too, so the items before it are above it, and the rest start new columns below. A band is a *grid*: it fills each column (down) or row (across) before it begins the next, as `ls` does, except that a title moves on with its entry. A screen ends when its grid can hold no more, even with rows to spare, and never sooner to help a later one.

## Sections
An entry belongs to the section of the nearest title before it, if there is one.

- **`:flowing`** lets sections run on through the columns. Reading across, each title has a row to itself.
- **`:blocks`** gives every title a row to itself, and its entries columns of their own below it.
- **`:repeated_titles`** is blocks, and a screen that opens in the middle of a section shows its title again.

Here are the same items at a width of 18 and a height of 3, with a line above each screen:
```
:flowing                :blocks                 :repeated_titles
------------------      ------------------      ------------------
Fruit:  kiwi  plum      Fruit:                  Fruit:
date    lime  sloe      date  kiwi  pear        date  kiwi  pear
fig     pear  yuzu      fig   lime  plum        fig   lime  plum
------------------      ------------------      ------------------
Nuts:  pine             sloe  yuzu              Fruit:
pecan                   Nuts:                   sloe  yuzu
                        pecan  pine             ------------------
                                                Nuts:
                                                pecan  pine
```

A repeat counts as a row, but has no cell of its own, so the loop above draws it by its title's cell. `screen.repeated_title` names it, in case you want to dim it or mark it. No room is left for a mark.

In blocks, with repeats or without, `indent` sets a section's entries in under its title. They're arranged in the width that's left, which may cost rows. Here's a width of 18:
```
indent: 0               indent: 2
------------------      ------------------
Functions:              Functions:
abs   floor  min          abs   floor  min
ceil  max                 ceil  max
Constants:              Constants:
pi                        pi
```

## Spilling
One long name widens its whole column. With `spill: true`, an entry may take several columns if it's *rare and long*, which means over twice the median width and among the widest tenth.

An item spills to the right, so a late one has little to spill across. The *bulky* items may therefore each get a row to themselves instead. Those are the rare and long ones that are also wider than half of the whole space. So 99 names of width 6 and then one of 70 take 11 rows at a width of 80, and not 50.

Four layouts are tried: the one with spilling off, then spills, then the bulky items' own rows, and then both. Each replaces the best so far only if it's *shorter*, which means that it has no more rows, no more screens, and fewer of one or the other.

The search for spills is a guess, and has these limits:
- **Reading down, spilling may save nothing,** because a spill needs a neighbor in its row. Alone, it would look like a band of its own. At a width of 80, 98 names of width 18 between two of 40 take 100 rows, just as with spilling off. If those two are 41, they're bulky, and it takes 27.
- Reading down, a late item that isn't bulky gains little. If the name of 70 above were 40, that listing would take 17 rows.
- A wider space or a taller screen can lengthen a listing.
- One section's widths can change what spills in another, since rarity is taken over the whole listing.
- A spill may take more columns than it needs.

## How long it takes
These times are for an optimized build, at a width of 200. The names have widths of 3 to 18, and one in fifty has 40 to 120. Each time is a little over the slowest run on a small shared machine.

| A million names | Down | Across |
|-|-|-|
| Spilling off, at any height | 0.5 s | 0.3 s |
| Spilling on, at a height of 24 or 100 | 2 s | 3 s |
| Spilling on, at a height of 1,000 | 8 s | 3 s |
| Spilling on, at a height of 10,000 | 25 s | 4 s |
| Spilling on, at a height of about 100,000 | 4 minutes | 6 s |
| Spilling on, with no height | 40 s | 3 s |

So if you spill a very long listing that's read down, give it the height of a real screen. Ten thousand such names take about 0.1 s with no height, and 0.6 s at a height of 1,000. Blocks, repeats, an indent and the unit that you measure in add little.

Reading across, or with spilling, the time also grows with the count of items that fit in one row. So 80,000 items can take 20 s or more if tens of thousands fit in a row, as those of no width do with no gap.

A program that uses the package proves many of its claims again, which adds about a minute to its first release.

## What's proved
The claims are in columns.stet, and layout/rules.stet defines their terms.

For any items and options:
- `arrange` ends, and doesn't panic unless memory runs out. It fails in just the case above, and names the first such title.
- Each item has one cell, and reading one band after another in your direction gives the items in their order. A spill is read in its first column.
- Every cell is within the width and the height. Neighbors are at least the gap apart, and a band's columns line up. Each band starts in column 0, which is at the left edge but for any indent.
- Just the items that are wider than the whole space are flagged, and each has a whole row to itself. Any other item fits in its cell.
- A title never spills. Its first entry is in the row right below it, on the same screen, and at the same offset but for any indent.
- The screens list each item once, where its cell says, from left to right. They list nothing else but repeats. No row or screen is empty, and no screen is taller than the height.
- A band ends only at the end of a screen, or at an item that needs a row to itself. Beside such an item, a screen ends only if it has no room for what comes next.
- A listing that has no titles and fits side by side takes one row.

In blocks:
- Each title is a band of its own, at the left edge.
- A section's first column starts exactly at the indent, on every screen, and no entry that has room for the indent starts further left. One that fits the whole space, but not the width that's left, has a row to itself and ends at the right edge. A flagged one stays at the left edge.
- Repeats are on just the screens that need one, if you chose them. Each is the whole of row 0, and is never alone on its screen. So every entry of a section is then under its own title, with no other title between them.

With spilling off:
- Each band holds as many items as any grid could in the width and the rows that were left to it, and no grid holds that many in fewer rows. So if there's no height and no item needs a row to itself, no grid would fit the listing in fewer rows.
- Each item takes one column. Each column is exactly as wide as its widest item, and exactly the gap from the next.

With spilling on:
- The layout is the same as with spilling off, or shorter. None of the four that were tried is shorter than it. The one with just the bulky items' own rows has the best bands, as above, but the spills that were found needn't be the best.
- Only rare and long entries spill, and reading down, each has a neighbor.
- Either every bulky item is a band of its own, as is any title that heads one, or no screen is cut into bands for any of them.

## What's only tested
- Tests compare every cell with a slow model that tries all the grids, with spilling off. That covers which of the grids with the fewest rows is used, that it's filled in turn, and that bands are numbered with none skipped.
- Another model checks which of the four layouts is used when neither of two is shorter.
- Tests check that the search finds spills at all, that a spill never crosses a column with no item of its own, and that columns with spills are no wider than they need to be.
- Tests check that flowing sections ignore the indent.
- The programs in test/ arrange up to a million items, and most of them set a time limit. They don't check the times above.
