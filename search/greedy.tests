import ../allowed { Range, anywhere, places }
import ./groups { group, order_of }

const rules = [
  Limit { name: "a", at_most: 2, in_any: 3 },
  Limit { name: "b", at_most: 1, in_any: 4 },
]

// Groups 0, 1 and 2 are plain, a and b.
const items: List<Traits> = [[], ["a"], ["a"], ["a"], ["b"], ["b"]]

test "the tightest trait goes first, and again as soon as it may" {
  expect by_tightness(group(items, rules, anywhere(6)), rules, []) == [2, 1, 1, 0, 2, 1]
}

test "a trait waits until the tail is out of reach" {
  expect by_tightness(group(items, rules, anywhere(6)), rules, [["b"], [], ["a"]])
    == [1, 2, 1, 1, 0, 2]
}

fn first_order(ranges: [Range]) -> List<Size> {
  grouped = group(items, rules, places(items.size, ranges))
  order_of(by_tightness(grouped, rules, []), grouped, items.size)
}

test "an item waits for its first place" {
  expect first_order([]) == [4, 1, 2, 0, 5, 3]
  expect first_order([Range { item: 4, earliest: 5 }]) == [5, 1, 2, 0, 3, 4]
}

test "items that need every place up to their last go first, however they crowd it" {
  ranges = [1, 2, 3].map(item => Range { item, latest: 2 })
  expect first_order(ranges) == [1, 2, 3, 4, 0, 5]
}

test "a place is kept free for an item that can't have an earlier one" {
  ranges = [Range { item: 0, latest: 1 }, Range { item: 3, earliest: 1, latest: 1 }]
  expect first_order(ranges)[..2] == [0, 3]
}

test "an item that's due soon goes before a tighter one that can wait" {
  expect first_order([Range { item: 3, latest: 1 }])[0] == 3
}
