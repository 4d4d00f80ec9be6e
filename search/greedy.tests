import ./groups { group }

const rules = [
  Limit { name: "a", at_most: 2, in_any: 3 },
  Limit { name: "b", at_most: 1, in_any: 4 },
]

// Groups 0, 1 and 2 are plain, a and b.
const items: List<Traits> = [[], ["a"], ["a"], ["a"], ["b"], ["b"]]

test "the tightest trait goes first, and again as soon as it may" {
  expect first_sequence(group(items, rules), rules, []) == [2, 1, 1, 0, 2, 1]
}

test "a trait waits until the tail is out of reach" {
  expect first_sequence(group(items, rules), rules, [["b"], [], ["a"]]) == [1, 2, 1, 1, 0, 2]
}
