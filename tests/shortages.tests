import spacing { Limit, NoLimit, Shortage, TooCommon, Traits, arrange, shortages }
import ./helpers { Flags, Ratios, batch, items_of, limit, limits_of, plain_violations }

test "a partial window at the end has room too" {
  expect shortages(batch("a a a a - - -"), [limit("a", 2, 5)]) == []
  expect shortages(batch("a a a a a - -"), [limit("a", 2, 5)])
    == [Shortage { name: "a", count: 5, room: 4 }]
}

test "the tail takes up room" {
  expect shortages(batch("a - a"), [limit("a", 1, 2)], batch("-")) == []
  expect shortages(batch("a - a"), [limit("a", 1, 2)], batch("a"))
    == [Shortage { name: "a", count: 2, room: 1 }]
}

test "a tail that's already crowded isn't a shortage" {
  expect shortages(batch("a - - -"), [limit("a", 2, 5)], batch("a a a")) == []
}

test "a crowded tail adds no shortage, and hides none" {
  (limits, tail) = ([limit("a", 1, 3), limit("b", 1, 2)], batch("a a"))
  expect shortages(batch("- - -"), limits, tail) == []
  expect shortages(batch("a b b"), limits, tail) == []
  expect shortages(batch("a a b"), limits, tail) == [Shortage { name: "a", count: 2, room: 1 }]
}

test "two limits on a trait can leave less room than either" {
  items = batch("a a a - - -")
  (apart, few) = (limit("a", 1, 2), limit("a", 2, 5))
  tail = batch("a")
  expect shortages(items, [apart], tail) == [] and shortages(items, [few], tail) == []
  expect shortages(items, [apart, few], tail) == [Shortage { name: "a", count: 3, room: 2 }]
}

test "every trait that's too common is named" {
  found = shortages(batch("abc ab"), [limit("b", 1, 2), limit("a", 1, 1), limit("c", 0, 1)])
  expect found.map(shortage => "{shortage}")
    == ["b: 2 in the batch, and room for 1", "c: 1 in the batch, and room for 0"]
}

expect shortages(batch("b"), []) fails NoLimit { name: "b" }

// Tries every choice of places for the trait, and keeps the largest that puts none of them in a
// crowded window.
fn plain_room(name: Text, size: Size, limits: [Limit], tail: [Traits]) -> Int {
  own_limits = limits.filter(rule => rule.name == name)
  var most = 0
  for choice in 0..1 << size {
    items: List<Traits> =
      List.filled_by(size, at => if (choice >> at) & 1 == 1 { [name] } else { [] })
    is_clear = plain_violations(items, own_limits, tail).all(window => {
      items[max(window.start, 0)..window.end].all(item => item.is_empty())
    })

    if is_clear { most = max(most, items.count(item => not item.is_empty())) }
  }

  most
}

test "it matches trying every choice of places" (
  flags: List<Flags>,
  ratios: Ratios,
  tail_flags: List<Flags>,
) {
  (items, limits) = (items_of(flags.first_items(7)), limits_of(ratios))
  tail = items_of(tail_flags.first_items(7))
  var expected = List<Shortage>()
  for name in ["a", "b", "c"] {
    count = items.count(item => item.has(name))
    room = plain_room(name, items.size, limits, tail)
    if count > room { expected.push(Shortage { name, count, room }) }
  }

  expect shortages(items, limits, tail) == expected
}

type Length = Int where 0 <= it <= 400

test "a long batch is refused from one item past its room" (
  at_most: Length,
  slack: Length,
  size: Length,
  quiet: Length,
) {
  // The tail is a full window's worth of the trait and then `quiet` plain items, so the batch has
  // to wait for the rest of that window. After that, each window's length holds `at_most` more.
  rule = limit("a", at_most, at_most + slack + 1)
  tail = batch("a ".repeat(at_most) + "- ".repeat(quiet))
  free = max(size - max(slack + 1 - quiet, 0), 0)
  room = free / rule.in_any * at_most + min(free % rule.in_any, at_most)

  var items = batch("- ".repeat(size - room) + "a ".repeat(room))
  expect arrange(items, [rule], tail).violations == []
  if room < size {
    items[0] = ["a"]
    expect arrange(items, [rule], tail) fails TooCommon { .. }
    expect shortages(items, [rule], tail) == [Shortage { name: "a", count: room + 1, room }]
  }
}
