// Works out, with no search, which traits are too common to fit.

import ./limits { Limit, Traits }
import ./recount { count_with_trait, keeps_limit }

// `count` of the batch's items have the trait, and its limits leave `room` for fewer than that.
pub data Shortage { name: Text, count: Int, room: Int }

Shortage is Shown {
  fn text(self) -> Text { "{@name}: {@count} in the batch, and room for {@room}" }
}

pub fn shortages(items: [Traits], limits: [Limit], tail: [Traits]) -> List<Shortage> {
  claim every shortage in result {
    shortage.count == items.count(item => item.has(shortage.name))
  }

  claim every shortage in result { shortage.count > shortage.room }
  claim every shortage in result {
    is_ceiling(shortage.room, shortage.name, items.size, limits, tail)
  }

  var found = List<Shortage>(), seen = Set<Text>()
  for limit in limits {
    name = limit.name
    if seen.has(name) { continue }
    seen.add(name)
    count = items.count(item => item.has(name))
    room = room_for(name, items.size, limits, tail)
    if count > room { found.push(Shortage { name, count, room }) }
  }

  found
}

// How many items with a trait can go in `size` places, without any of them being in a crowded
// window. Putting each as early as its limits allow leaves the most room for the rest.
fn room_for(name: Text, size: Size, limits: [Limit], tail: [Traits]) -> Int {
  claim is_ceiling(result, name, size, limits, tail)

  own_limits = limits.filter(limit => limit.name == name)

  // most[end] is how many of the line's first `end` places have the trait.
  var most = running_counts(tail, name)
  for end in tail.size + 1..tail.size + size + 1 {
    invariant most.size == end and most[tail.size] == count_with_trait(tail, name, 0, tail.size)
    invariant every batch: [Traits] {
      if is_good_batch(batch, name, size, limits, tail) { stays_under(tail + batch, name, most) }
    }

    is_full =
      own_limits.any(limit => most[end - 1] - most[max(end - limit.in_any, 0)] >= limit.at_most)
    most.push(most[end - 1] + Int(not is_full))
  }

  most[tail.size + size] - most[tail.size]
}

fn running_counts(items: [Traits], name: Text) -> List<Int> {
  claim result.size == items.size + 1
  claim every end, count in result { count == count_with_trait(items, name, 0, end) }

  var counts: List<Int> = [0]
  for at, item in items { counts.push(counts[at] + Int(item.has(name))) }

  counts
}

// No `size` items that follow the tail, and keep the trait's limits, have it more than `room`
// times.
pub spec fn is_ceiling(room: Int, name: Text, size: Int, limits: [Limit], tail: [Traits]) -> Bool {
  every batch: [Traits] {
    if is_good_batch(batch, name, size, limits, tail) {
      batch.count(item => item.has(name)) <= room
    }
  }
}

pub spec fn is_good_batch(
  batch: [Traits],
  name: Text,
  size: Int,
  limits: [Limit],
  tail: [Traits],
) -> Bool {
  batch.size == size and every limit in limits {
    if limit.name == name { keeps_limit(tail + batch, tail.size, limit) }
  }
}

spec fn stays_under(line: [Traits], name: Text, most: [Int]) -> Bool {
  most.size <= line.size + 1
    and every end, count in most { count_with_trait(line, name, 0, end) <= count }
}
