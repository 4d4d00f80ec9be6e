// Works out, with no search, which traits are too common to fit.

part proofs/room

must not panic

import ./limits { Limit, Traits, trait_names }
import ./recount { count_with_trait }

// `count` of the batch's items have the trait, and its limits leave `room` for fewer than that.
pub data Shortage { name: Text, count: Int, room: Int }

Shortage is Shown {
  fn text(self) -> Text { "{@name}: {@count} in the batch, and room for {@room}" }
}

pub fn shortages(items: [Traits], limits: [Limit], tail: [Traits]) -> List<Shortage> {
  claim are_shortages(result, items, limits, tail)

  in_batch = trait_names(items)
  limits_by_name = limits.group_by(limit => limit.name)
  var found = List<Shortage>()
  for name, own_limits in limits_by_name {
    invariant every other: Text {
      found.count(shortage => shortage.name == other) == Int(
        limits_by_name.has(other)
          and not _rest.has(other)
          and is_too_common(other, items, limits, tail)
      )
    }

    if not in_batch.has(name) {
      prove is_spaced(name, items, limits, tail)
      continue
    }

    count = items.count(item => item.has(name))
    near = within_reach(tail, own_limits)
    room = room_for(name, items.size, own_limits, near)
    proof only_near_tail_matters(room, name, items.size, own_limits, tail, tail.size - near.size)
    proof only_own_limits_matter(room, name, items.size, own_limits, limits, tail)
    if count > room { found.push(Shortage { name, count, room }) }
  }

  // A trait with no limit is spaced in the order that the items already have.
  prove every name: Text {
    if not limits_by_name.has(name) { not is_too_common(name, items, limits, tail) }
  }

  found
}

// The end of the tail that can share one of these limits' windows with the batch.
fn within_reach(tail: [Traits], limits: [Limit]) -> [Traits] {
  claim result.size <= tail.size and result == tail[tail.size - result.size..]
  claim result.size == tail.size or every limit in limits { limit.in_any <= result.size + 1 }

  widest = limits.map(limit => limit.in_any).max() else 1
  tail.last_items(widest - 1)
}

// How many items with a trait can go in `size` places, without any of them being in a crowded
// window. Putting each as early as its limits allow leaves the most room for the rest.
fn room_for(name: Text, size: Size, limits: [Limit], tail: [Traits]) -> Int {
  proved require limits.all(limit => limit.name == name)
  claim is_room(result, name, size, limits, tail)

  // most[end] is how many of the line's first `end` places have the trait.
  var most = running_counts(tail, name)
  for end in tail.size + 1..tail.size + size + 1 {
    // All of the reasoning in proofs/room.stet starts from this.
    invariant most.size == end and is_earliest(most, name, limits, tail)
    invariant every at, count in most { 0 <= count <= at }

    is_full = limits.any(limit => most[end - 1] - most[max(end - limit.in_any, 0)] >= limit.at_most)
    most.push(most[end - 1] + Int(not is_full))
  }

  proof earliest_is_room(most, name, size, limits, tail)
  most[tail.size + size] - most[tail.size]
}

fn running_counts(items: [Traits], name: Text) -> List<Int> {
  claim result.size == items.size + 1
  claim every end, count in result { count == count_with_trait(items, name, 0, end) }

  var counts: List<Int> = [0]
  for at, item in items { counts.push(counts[at] + Int(item.has(name))) }

  counts
}

// What "too common" means. These are never compiled.

// `found` has each trait that's too common, once, with its true count and room, and nothing else.
pub spec fn are_shortages(
  found: [Shortage],
  items: [Traits],
  limits: [Limit],
  tail: [Traits],
) -> Bool {
  (every name: Text {
    found.count(shortage => shortage.name == name) == Int(is_too_common(name, items, limits, tail))
  })
    and every shortage in found {
      shortage.count == items.count(item => item.has(shortage.name))
        and shortage.count > shortage.room
        and is_room(shortage.room, shortage.name, items.size, limits, tail)
    }
}

// In every order, one of the batch's own items with the trait is in a crowded stretch.
pub spec fn is_too_common(name: Text, items: [Traits], limits: [Limit], tail: [Traits]) -> Bool {
  every batch: [Traits] {
    if is_permutation(batch, items) { not is_spaced(name, batch, limits, tail) }
  }
}

// None of the batch's own items with the trait is in a stretch that's over one of the trait's
// limits. A stretch that only the tail crowds isn't held against the batch.
pub spec fn is_spaced(name: Text, batch: [Traits], limits: [Limit], tail: [Traits]) -> Bool {
  every limit in limits {
    every at, item in batch {
      if limit.name == name and item.has(name) { is_clear(tail + batch, tail.size + at, limit) }
    }
  }
}

// No stretch that holds this place, and is short enough for the limit to apply, is too crowded.
pub spec fn is_clear(line: [Traits], place: Int, limit: Limit) -> Bool {
  require 0 <= place < line.size

  every end in place + 1..line.size + 1 {
    every start in max(end - limit.in_any, 0)..place + 1 {
      count_with_trait(line, limit.name, start, end) <= limit.at_most
    }
  }
}

// Among any `size` items, the trait is too common exactly when more than `room` of them have it.
pub spec fn is_room(room: Int, name: Text, size: Int, limits: [Limit], tail: [Traits]) -> Bool {
  0 <= room <= size and every items: [Traits] {
    if items.size == size {
      is_too_common(name, items, limits, tail) == (items.count(item => item.has(name)) > room)
    }
  }
}
