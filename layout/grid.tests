import ../columns { entry }
import ./across
import ./down

fn places(slots: [Slot]) -> List<(Size, Size)> { slots.map(slot => (slot.row, slot.column)) }

test "reading down, later columns pass over the cells that an item spills across" {
  items = List.filled(5, entry(1))
  expect places(down.slots(items, [3, 1, 1, 1, 1], 2)) == [(0, 0), (1, 0), (1, 1), (1, 2), (0, 3)]
}

test "reading across, a span that doesn't fit in its row starts the next" {
  expect places(across.slots([1, 1, 2, 1, 1], 3, 2)) == [(0, 0), (0, 1), (1, 0), (1, 2)]
}

test "a span only widens its last column, and only by what it lacks" {
  slots = across.slots([2, 1, 1], 2, 2)
  options = Options { width: 10, gap: 1 }
  expect measure([entry(6), entry(2), entry(3)], slots, options)?.edges == [0, 3, 7]
  expect measure([entry(10), entry(2), entry(3)], slots, options)?.edges == [0, 3, 11]
  expect measure([entry(11), entry(2), entry(3)], slots, options) is none
}

test "a span stops at the last column" {
  measured = measure([entry(1), entry(9)], across.slots([1, 4], 9, 1), Options { width: 12 })
  expect measured?.slots.map(slot => slot.span) == [1, 1]
}
