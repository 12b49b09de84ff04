// Bands that are read down each column in turn.

import ../columns { Item, Options }
import ./grid { Fit, Slot, Span }
import ./invariants { are_placed, are_plain, slots_skip_no_row }
import ./rules { fits_down, heads_entry, widest }
import ./titles

const max_columns = 1 << 56  // The most that a Size can count.

// The items from some position up to `end`, and the width of the widest.
pub data Stretch { end: Int, width: Size }

// The stretch that starts at each position. None is empty, so following them comes to an end.
pub type Stretches = List<Stretch> where every index, stretch in it { stretch.end > index }

// Fits as many items as it can from `start` on, in the fewest rows that hold that many.
//
// It tries every count of rows. Bisecting would miss some, since items that fit in four rows
// needn't fit in five. So would going by the count of columns, since 6 + 4 items may fit where
// 5 + 5 don't.
pub fn search(
  items: [Item],
  stretches: Stretches,
  start: Size,
  max_rows: Size,
  options: Options,
) -> Fit {
  proved require start <= items.size and max_rows >= 1 and are_stretches(items, stretches)
  claim start <= result.end <= items.size and 1 <= result.line_size <= max_rows
  claim result.end == start or not heads_entry(items, result.end - 1)
  claim fits_down(items, start, result.end, result.line_size, options.width, options.gap)
  claim every rows in 1..=max_rows {
    every end in result.end..=items.size {
      if fits_down(items, start, end, rows, options.width, options.gap) {
        end == result.end and rows >= result.line_size
      }
    }
  }

  var best = Fit { end: start, line_size: 1 }
  for rows in 1..max_rows + 1 {
    invariant start <= best.end <= items.size and 1 <= best.line_size <= min(rows, max_rows)

    reached = reach(items, stretches, start, rows, options)
    if reached > best.end { best = Fit { end: reached, line_size: rows } }
    if reached == items.size { break }
  }

  best
}

// A stretch is one item, and the two stretches after it if those are the same size. So the sizes
// are 1, 3, 7 and so on, and a column of n items can be crossed in about log n steps, whatever its
// widths.
pub fn find_stretches(items: [Item]) -> Stretches {
  claim are_stretches(items, result)

  var stretches = List.filled(items.size, Stretch { end: items.size, width: 0 })
  for index in reverse 0..items.size {
    var stretch = Stretch { end: index + 1, width: items[index].width }
    if stretches.get(stretch.end) is some(near)
        and stretches.get(near.end) is some(far)
        and near.end - stretch.end == far.end - near.end {
      stretch = Stretch { end: far.end, width: max(stretch.width, max(near.width, far.width)) }
    }

    stretches[index] = stretch
  }

  stretches
}

spec fn is_stretch(items: [Item], start: Int, stretch: Stretch) -> Bool {
  start < stretch.end <= items.size and stretch.width == widest(items, start, stretch.end)
}

pub spec fn are_stretches(items: [Item], stretches: [Stretch]) -> Bool {
  stretches.size == items.size
    and every index, stretch in stretches { is_stretch(items, index, stretch) }
}

// Returns the position of the first item that doesn't fit, in columns of this many rows.
fn reach(items: [Item], stretches: Stretches, start: Size, rows: Size, options: Options) -> Size {
  proved require start <= items.size and rows >= 1 and are_stretches(items, stretches)
  claim start <= result <= items.size and (result == start or not heads_entry(items, result - 1))
  claim fits_down(items, start, result, rows, options.width, options.gap)
  claim every end in result + 1..=items.size {
    not fits_down(items, start, end, rows, options.width, options.gap)
  }

  var top = start, room: Int = options.width
  while top < items.size {
    invariant start <= top <= items.size and (top == start or not heads_entry(items, top - 1))
    invariant every end in top..=items.size {
      fits_down(items, start, end, rows, options.width, options.gap)
        == fits_down(items, top, end, rows, room, options.gap)
    }

    foot = titles.break_before(items, min(top + rows, items.size))
    if foot <= top { return top }

    var at = top, width = 0
    while at < foot {
      invariant top <= at <= foot and (at == top or width <= room)
      invariant width == widest(items, top, at)
      decreases foot - at

      stretch = stretches[at]
      if stretch.end <= foot and stretch.width <= room {
        width = max(width, stretch.width)
        at = stretch.end
      } else if items[at].width <= room {
        width = max(width, items[at].width)
        at += 1
      } else {
        return max(top, titles.break_before(items, at))
      }
    }

    room -= width + options.gap
    top = foot
  }

  items.size
}

// Fills columns of this many rows, with a slot for each span. It passes over a cell that an item
// to the left spills across, and over one where a title's entry couldn't go below it.
//
// It stops if the columns run out. Such a grid would be refused anyway, since it has more columns
// than there are items.
pub fn slots(items: [Item], spans: [Span], rows: Size) -> List<Slot> {
  proved require spans.size <= items.size
  claim are_placed(result, items, rows, :down) and result.size <= spans.size
  claim every slot in result { slot.column < max_columns }
  claim every i, slot in result { slot.span == spans[i] }
  spec is_plain = every span in spans { span == 1 }
  claim if is_plain {
    result.size == spans.size or rows < 1 or (rows == 1 and heads_entry(items, result.size))
  }

  claim if is_plain {
    are_plain(result) and invariants.are_dealt_down(result, items, rows)
  }

  var placed = List<Slot>(), row = 0, column = 0
  var first_free_column = List.filled(rows, 0)
  spec var rows_used = 0
  for index, span in spans {
    invariant if is_plain {
      are_plain(placed)
        and column <= max(index - 1, 0)
        and invariants.are_dealt_down(placed, items, rows)
        and (index == 0
          or (column == placed[index - 1].column and row == placed[index - 1].row + 1))
        and every at, free in first_free_column {
          free <= if at < row { column + 1 } else { column }
        }
    }

    invariant every at in 0..rows_used {
      any slot in placed { slot.row == at }
    }

    invariant every at in rows_used..rows { first_free_column[at] == 0 }
    invariant every slot in placed {
      slot.column + slot.span <= first_free_column[slot.row]
        and (slot.column < column or (slot.column == column and slot.row < row))
    }

    invariant if heads_entry(items, index - 1) {
      row == placed[index - 1].row + 1
        and column == placed[index - 1].column
        and row < rows
        and first_free_column[row] <= column
    }

    needed = titles.rows_needed(items, index)
    if needed > rows { break }

    spec last_column = column
    spec next_row = row
    while row + needed > rows
        or max(first_free_column[row], first_free_column[row + needed - 1]) > column {
      invariant row <= rows_used and column < max_columns
      invariant if is_plain {
        (column == last_column or (column == last_column + 1 and row == 0 and index > 0))
          and if next_row + needed <= rows {
            column == last_column and row == next_row
          } else {
            column > last_column or row >= next_row
          }
          and every at, free in first_free_column {
            free <= if at < row { column + 1 } else { column }
          }
      }

      invariant row >= 0 and column >= 0 and (index > 0 or (row == 0 and column == 0))
      invariant every slot in placed {
        slot.column < column or (slot.column == column and slot.row < row)
      }

      invariant if heads_entry(items, index - 1) {
        row == placed[index - 1].row + 1 and column == placed[index - 1].column
      }

      decreases (max_columns - column, rows - row)

      row += 1
      if row >= rows {
        row = 0
        column += 1
        if column == max_columns { return placed }
      }
    }

    placed.push(Slot { row, column, span })
    first_free_column[row] = column + span
    row += 1
    spec rows_used = max(rows_used, row)
  }

  placed
}
