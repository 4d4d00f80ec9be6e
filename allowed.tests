fn stretch(first: Size, last: Size) -> Stretch { Stretch { first, last } }

test "an item may go where all of its ranges permit, and anywhere if it has none" {
  ranges = [
    Range { item: 0, earliest: 1 },
    Range { item: 1, earliest: 2, latest: 99 },
    Range { item: 0, latest: 1 },
  ]

  expect places(4, ranges) == [stretch(1, 1), stretch(2, 3), stretch(0, 3), stretch(0, 3)]
}

test "a range stops at the ends of the batch" {
  everywhere = Range { item: 0, earliest: Int.min_value(), latest: Int.max_value() }
  expect places(2, [everywhere]) == anywhere(2)
  expect places(2, [Range { item: 1, earliest: -3, latest: -1 }]) fails NoPlace { item: 1 }
  expect places(2, [Range { item: 1, earliest: 2, latest: 5 }]) fails NoPlace { item: 1 }
}

test "of the items with no place, the first in the batch is named" {
  ranges = [Range { item: 2, earliest: 2, latest: 1 }, Range { item: 1, earliest: 3 }]
  expect places(3, ranges) fails NoPlace { item: 1 }
}

test "of the ranges that name no item, the first is given, before any item with no place" {
  ranges = [Range { item: 0, earliest: 9 }, Range { item: 7 }, Range { item: 3 }]
  expect places(3, ranges) fails NoSuchItem { item: 7 }
  expect places(3, [Range { item: -1 }]) fails NoSuchItem { item: -1 }
  expect places(0, [Range { item: 0 }]) fails NoSuchItem { item: 0 }
}

expect "{NoSuchItem { item: 3 }}" == "a range names item 3, which isn't in the batch"
expect "{NoPlace { item: 1 }}" == "item 1 has no allowed place"
