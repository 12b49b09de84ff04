test "an item is unusual only if it's both very long and rare" {
  expect find_usual([2, 7, 3, 4, 3]) == Usual { median: 3, widest: 4 }
  expect find_usual([2, 6, 3, 4, 3]) is none
  expect find_usual(List.filled(18, Size(3)) + [30, 30]) == Usual { median: 3, widest: 3 }
  expect find_usual(List.filled(17, Size(3)) + [30, 30, 30]) is none
  expect find_usual([]) is none and find_usual([9]) is none
}
