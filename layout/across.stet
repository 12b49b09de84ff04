// Bands that are read across each row in turn.

import ../columns { Item, Options }
import ./grid { Fit, Slot, Span }
import ./invariants { are_plain, slot_precedes, slots_skip_no_row }
import ./lemmas
import ./rules { column_width, fits_across, total_width }

// Fits as many of the first items as it can, in the most columns that hold that many. More columns
// never take more rows.
//
// It tries every count of columns, since items that fit in four columns needn't fit in three.
pub fn search(items: [Item], max_rows: Size, options: Options) -> Fit {
  proved require items.size >= 1 and max_rows >= 1
  claim result.end <= items.size and result.line_size >= 1
  claim fits_across(items, result.end, result.line_size, max_rows, options)
  claim every columns in 1..=items.size { beats(result, items, columns, max_rows, options) }

  in_first_row = reach(items, items.size, 1, options)
  prove every columns in in_first_row + 1..=items.size {
    every count in in_first_row + 1..=items.size {
      not fits_across(items, count, columns, max_rows, options)
    }
  } by {
    lemmas.first_row_limits(items, in_first_row, columns, max_rows, options)
  }

  prove in_first_row == 0 or fits_across(items, in_first_row, in_first_row, max_rows, options) by {
    if in_first_row > 0 {
      lemmas.one_row_across(items, in_first_row, items.size, in_first_row, in_first_row)
    }
  }

  var best = Fit { end: 0, line_size: 1 }
  for columns in reverse 1..in_first_row + 1 {
    invariant if columns > in_first_row {
      best.end == 0
    } else {
      best.end >= in_first_row and best.line_size >= columns
    }

    invariant every more in columns..in_first_row + 1 {
      beats(best, items, more, max_rows, options)
    }

    reached = reach(items, columns, max_rows, options)
    if reached > best.end { best = Fit { end: reached, line_size: columns } }
    if reached == items.size { break }
  }

  best
}

// Rows of this many columns hold no more items than `fit` does, nor as many in longer rows.
pub spec fn beats(fit: Fit, items: [Item], columns: Int, max_rows: Int, options: Options) -> Bool {
  every count in fit.end..=items.size {
    if fits_across(items, count, columns, max_rows, options) {
      count == fit.end and min(columns, count) <= fit.line_size
    }
  }
}

// Returns the position of the first item that doesn't fit, in rows of this many columns.
fn reach(items: [Item], columns: Size, max_rows: Size, options: Options) -> Size {
  proved require columns >= 1
  claim result <= items.size and fits_across(items, result, columns, max_rows, options)
  claim every count in result + 1..=items.size {
    not fits_across(items, count, columns, max_rows, options)
  }

  var widths = List<Int>(), room = options.width + options.gap, row = 0, column = 0
  for index, item in items {
    invariant 0 <= column < columns and 0 <= row <= max_rows and index == row * columns + column
    invariant index <= max_rows * columns and widths.size == min(index, columns)
    invariant every at in 0..columns {
      column_width(items, index, columns, at) == if at < widths.size { widths[at] } else { 0 }
    }

    invariant room
      == options.width
        - total_width(items, index, columns, widths.size)
        - (widths.size - 1) * options.gap

    prove index % columns == column
    proof lemmas.one_more_item_across(items, index, columns, min(index + 1, columns))
    prove every count in index + 1..=items.size {
      if fits_across(items, count, columns, max_rows, options) {
        fits_across(items, index + 1, columns, max_rows, options)
      }
    } by {
      lemmas.fewer_items_fit(items, index + 1, count, columns, max_rows, options)
    }

    if row == max_rows { return index }
    if column == widths.size {
      widths.push(0)
      room -= options.gap
    }

    growth = max(item.width - widths[column], 0)
    if growth > room { return index }
    widths[column] += growth
    room -= growth

    column += 1
    if column == columns {
      column = 0
      row += 1
    }
  }

  items.size
}

// Fills rows of this many columns, with a slot for each span until the rows run out. A span that's
// longer than what's left of a row starts the next.
pub fn slots(spans: [Span], columns: Size, max_rows: Size) -> List<Slot> {
  claim result.size <= spans.size and every slot in result { slot.row < max_rows }
  claim if columns >= 1 and every span in spans { span == 1 } {
    result.size == min(spans.size, max_rows * columns)
      and are_plain(result)
      and every i, slot in result { slot.row * columns <= i and slot.column == i % columns }
  }

  claim slots_skip_no_row(result) and every i, slot in result { slot.span == spans[i] }
  claim result.size >= 1 or spans.size == 0 or max_rows == 0
  claim result.size == 0 or (result[0].row == 0 and result[0].column == 0)
  claim every j in 0..result.size {
    every i in 0..j { slot_precedes(result[i], result[j], :across) }
  }

  var placed = List<Slot>(), row = 0, column = 0
  for index, span in spans {
    invariant if index == 0 { row == 0 and column == 0 } else { row == placed[index - 1].row }
    invariant if columns >= 1 and every each in spans { each == 1 } {
      index == row * columns + column
        and column <= columns
        and are_plain(placed)
        and (index == 0 or column == placed[index - 1].column + 1)
        and index <= max_rows * columns
        and every i, slot in placed { slot.row * columns <= i and slot.column == i % columns }
    }

    if column > 0 and column + span > columns {
      row += 1
      column = 0
    }

    if row == max_rows { break }
    placed.push(Slot { row, column, span })
    column += span
  }

  placed
}
