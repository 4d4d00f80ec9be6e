import spacing { Limit, NoLimit, Shortage, Traits, shortages }
import ./helpers { Flags, Ratios, batch, items_of, limit, limits_of, plain_violations }

test "a partial window at the end has room too" {
  expect shortages(batch("a a a a - - -"), [limit("a", 2, 5)]) == []
  expect shortages(batch("a a a a a - -"), [limit("a", 2, 5)])
    == [Shortage { name: "a", count: 5, room: 4 }]
}

test "the tail takes up room" {
  expect shortages(batch("a - a"), [limit("a", 1, 2)], batch("-")) == []
  expect shortages(batch("a - a"), [limit("a", 1, 2)], batch("a"))
    == [Shortage { name: "a", count: 2, room: 1 }]
}

test "a tail that's already crowded isn't a shortage" {
  expect shortages(batch("a - - -"), [limit("a", 2, 5)], batch("a a a")) == []
}

test "two limits on a trait can leave less room than either" {
  items = batch("a a a - - -")
  (apart, few) = (limit("a", 1, 2), limit("a", 2, 5))
  tail = batch("a")
  expect shortages(items, [apart], tail) == [] and shortages(items, [few], tail) == []
  expect shortages(items, [apart, few], tail) == [Shortage { name: "a", count: 3, room: 2 }]
}

test "every trait that's too common is named" {
  found = shortages(batch("abc ab"), [limit("b", 1, 2), limit("a", 1, 1), limit("c", 0, 1)])
  expect found.map(shortage => "{shortage}")
    == ["b: 2 in the batch, and room for 1", "c: 1 in the batch, and room for 0"]
}

expect shortages(batch("b"), []) fails NoLimit { name: "b" }

// Tries every choice of places for the trait, and keeps the largest that puts none of them in a
// crowded window.
fn plain_room(name: Text, size: Size, limits: [Limit], tail: [Traits]) -> Int {
  own_limits = limits.filter(rule => rule.name == name)
  var most = 0
  for choice in 0..1 << size {
    items: List<Traits> =
      List.filled_by(size, at => if (choice >> at) & 1 == 1 { [name] } else { [] })
    is_clear = plain_violations(items, own_limits, tail).all(window => {
      items[max(window.start, 0)..window.end].all(item => item.is_empty())
    })

    if is_clear { most = max(most, items.count(item => not item.is_empty())) }
  }

  most
}

test "it matches trying every choice of places" (
  flags: List<Flags>,
  ratios: Ratios,
  tail_flags: List<Flags>,
) {
  (items, limits) = (items_of(flags.first_items(7)), limits_of(ratios))
  tail = items_of(tail_flags.first_items(7))
  var expected = List<Shortage>()
  for name in ["a", "b", "c"] {
    count = items.count(item => item.has(name))
    room = plain_room(name, items.size, limits, tail)
    if count > room { expected.push(Shortage { name, count, room }) }
  }

  expect shortages(items, limits, tail) == expected
}
