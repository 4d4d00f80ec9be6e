const rules = [
  Limit { name: "a", at_most: 1, in_any: 2 },
  Limit { name: "b", at_most: 1, in_any: 3 },
]

const items: List<Traits> = [["a", "b"], [], ["b", "a", "b"], ["unlimited"]]

test "items are grouped by the limits that apply, however their traits are listed" {
  expect group(items, rules)
    == [Group { limits: [0, 1], members: [0, 2] }, Group { limits: [], members: [1, 3] }]
}

test "a group's members fill its places in their given order" {
  expect order_of([1, 0, 0, 1], group(items, rules), 4) == [1, 0, 2, 3]
}

expect given_sequence(group(items, rules)) == [0, 1, 0, 1]
