import ../allowed { anywhere }

const rules = [
  Limit { name: "a", at_most: 1, in_any: 2 },
  Limit { name: "b", at_most: 1, in_any: 3 },
]

const items: List<Traits> = [["a", "b"], [], ["b", "a", "b"], ["unlimited"]]

test "items are grouped by the limits that apply, however their traits are listed" {
  places = Stretch { first: 0, last: 3 }
  expect group(items, rules, anywhere(4)) == [
    Group { limits: [0, 1], places, members: [0, 2] },
    Group { limits: [], places, members: [1, 3] },
  ]
}

test "items with other places are in other groups, and those that are due sooner come first" {
  var allowed = anywhere(4)
  allowed[2] = Stretch { first: 1, last: 2 }
  expect group(items, rules, allowed).map(found => found.members) == [[2], [0], [1, 3]]
}

test "a group's members fill its places in their given order" {
  expect order_of([1, 0, 0, 1], group(items, rules, anywhere(4)), 4) == [1, 0, 2, 3]
}

expect given_sequence(group(items, rules, anywhere(4))) == [0, 1, 0, 1]
