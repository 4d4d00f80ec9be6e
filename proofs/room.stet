// Why putting a trait in each place as early as its limits allow finds the room for it.

part of room

// `most` has the running counts of the tail, and then of a batch that has the trait in each place
// where no limit is full.
spec fn is_earliest(most: [Int], name: Text, limits: [Limit], tail: [Traits]) -> Bool {
  most.size > tail.size
    and (every end in 0..tail.size + 1 { most[end] == count_with_trait(tail, name, 0, end) })
    and every at in tail.size..most.size - 1 {
      most[at + 1] == most[at] + Int(not is_full_at(most, at, name, limits))
    }
}

spec fn is_full_at(most: [Int], at: Int, name: Text, limits: [Limit]) -> Bool {
  require 0 <= at < most.size

  any limit in limits {
    limit.name == name and most[at] - most[max(at + 1 - limit.in_any, 0)] >= limit.at_most
  }
}

proof fn earliest_is_room(most: [Int], name: Text, size: Int, limits: [Limit], tail: [Traits]) {
  require is_earliest(most, name, limits, tail), most.size == tail.size + size + 1
  claim is_room(most[tail.size + size] - most[tail.size], name, size, limits, tail)

  room = most[tail.size + size] - most[tail.size]
  rises_by_one_at_most(most, name, limits, tail, size)
  prove every items: [Traits] {
    if items.size == size {
      is_too_common(name, items, limits, tail) == (items.count(item => item.has(name)) > room)
    }
  } by {
    if items.count(item => item.has(name)) > room {
      more_is_too_common(most, name, items, limits, tail)
    } else {
      batch = dealt(most, name, items, tail.size)
      dealt_follows(most, name, items, limits, tail)
      follower_is_spaced(most, name, batch, limits, tail)

      // This is the order that shows that the trait isn't too common.
      prove is_permutation(batch, items) and is_spaced(name, batch, limits, tail)
    }
  }
}

proof fn rises_by_one_at_most(most: [Int], name: Text, limits: [Limit], tail: [Traits], done: Int) {
  require is_earliest(most, name, limits, tail), 0 <= done < most.size - tail.size
  claim 0 <= most[tail.size + done] - most[tail.size] <= done

  if done > 0 { rises_by_one_at_most(most, name, limits, tail, done - 1) }
}

// No batch beats the earliest one.

proof fn more_is_too_common(
  most: [Int],
  name: Text,
  items: [Traits],
  limits: [Limit],
  tail: [Traits],
) {
  require is_earliest(most, name, limits, tail), most.size == tail.size + items.size + 1
  require items.count(item => item.has(name)) > most[tail.size + items.size] - most[tail.size]
  claim is_too_common(name, items, limits, tail)

  prove every batch: [Traits] {
    if is_permutation(batch, items) { not is_spaced(name, batch, limits, tail) }
  } by {
    if is_spaced(name, batch, limits, tail) {
      stays_behind(most, name, batch, limits, tail, batch.size)
    }
  }
}

// A batch that's spaced never gets ahead of the earliest one, in its first `done` places.
proof fn stays_behind(
  most: [Int],
  name: Text,
  batch: [Traits],
  limits: [Limit],
  tail: [Traits],
  done: Int,
) {
  require is_earliest(most, name, limits, tail), most.size == tail.size + batch.size + 1
  require is_spaced(name, batch, limits, tail), 0 <= done <= batch.size
  claim every end in 0..tail.size + done + 1 {
    count_with_trait(tail + batch, name, 0, end) <= most[end]
  }

  if done > 0 {
    stays_behind(most, name, batch, limits, tail, done - 1)
    (line, at) = (tail + batch, tail.size + done - 1)
    prove every limit in limits {
      if limit.name == name and batch[done - 1].has(name) {
        count_with_trait(line, name, 0, at + 1)
          <= most[max(at + 1 - limit.in_any, 0)] + limit.at_most
      }
    }
  }
}

// Items that are within the room can be dealt into the earliest batch's places, and are then
// spaced.

// Fills the places from the back. Each gets an item with the trait if the earliest batch has it
// there and one is left, and otherwise one without.
spec fn dealt(most: [Int], name: Text, items: [Traits], tail_size: Int) -> [Traits] {
  require 0 <= tail_size, tail_size + items.size < most.size
  decreases items.size
  claim result.size == items.size

  if items.size == 0 { return [] }
  at = next_dealt(most, name, items, tail_size)
  dealt(most, name, items.without(at), tail_size) + [items[at]]
}

spec fn next_dealt(most: [Int], name: Text, items: [Traits], tail_size: Int) -> Int {
  require 0 <= tail_size, tail_size + items.size < most.size, items.size > 0
  claim 0 <= result < items.size

  end = tail_size + items.size
  items.find_where(item => item.has(name) == (most[end] > most[end - 1])) else 0
}

// The batch only has the trait in places where the earliest one does.
spec fn follows(most: [Int], name: Text, batch: [Traits], tail_size: Int) -> Bool {
  require 0 <= tail_size, tail_size + batch.size < most.size

  every at, item in batch {
    if item.has(name) { most[tail_size + at + 1] > most[tail_size + at] }
  }
}

proof fn dealt_follows(most: [Int], name: Text, items: [Traits], limits: [Limit], tail: [Traits]) {
  require is_earliest(most, name, limits, tail), tail.size + items.size < most.size
  require items.count(item => item.has(name)) <= most[tail.size + items.size] - most[tail.size]
  decreases items.size
  claim is_permutation(dealt(most, name, items, tail.size), items)
  claim follows(most, name, dealt(most, name, items, tail.size), tail.size)

  if items.size > 0 {
    at = next_dealt(most, name, items, tail.size)
    rises_by_one_at_most(most, name, limits, tail, items.size - 1)
    sum_without(items, at, item => Int(item.has(name)))
    dealt_follows(most, name, items.without(at), limits, tail)
  }
}

proof fn follower_is_spaced(
  most: [Int],
  name: Text,
  batch: [Traits],
  limits: [Limit],
  tail: [Traits],
) {
  require is_earliest(most, name, limits, tail), most.size == tail.size + batch.size + 1
  require follows(most, name, batch, tail.size)
  claim is_spaced(name, batch, limits, tail)

  prove every limit in limits {
    every at, item in batch {
      if limit.name == name and item.has(name) { is_clear(tail + batch, tail.size + at, limit) }
    }
  } by {
    (line, place) = (tail + batch, tail.size + at)
    prove every end in place + 1..line.size + 1 {
      every start in max(end - limit.in_any, 0)..place + 1 {
        count_with_trait(line, name, start, end) <= limit.at_most
      }
    } by {
      follower_keeps_limit(most, batch, limit, limits, tail, at, start, end)
    }
  }
}

// The last item with the trait in a stretch went where the limit wasn't full.
proof fn follower_keeps_limit(
  most: [Int],
  batch: [Traits],
  limit: Limit,
  limits: [Limit],
  tail: [Traits],
  at: Int,
  start: Int,
  end: Int,
) {
  require is_earliest(most, limit.name, limits, tail), most.size == tail.size + batch.size + 1
  require follows(most, limit.name, batch, tail.size), limits.has(limit)
  require 0 <= at < batch.size, batch[at].has(limit.name)
  require max(end - limit.in_any, 0) <= start <= tail.size + at < end < most.size
  decreases end
  claim count_with_trait(tail + batch, limit.name, start, end) <= limit.at_most

  if batch[end - 1 - tail.size].has(limit.name) {
    follower_has_no_more(most, limit.name, batch, limits, tail, max(end - limit.in_any, 0), end)
  } else {
    follower_keeps_limit(most, batch, limit, limits, tail, at, start, end - 1)
  }
}

proof fn follower_has_no_more(
  most: [Int],
  name: Text,
  batch: [Traits],
  limits: [Limit],
  tail: [Traits],
  start: Int,
  end: Int,
) {
  require is_earliest(most, name, limits, tail), most.size == tail.size + batch.size + 1
  require follows(most, name, batch, tail.size), 0 <= start <= end < most.size
  decreases end
  claim count_with_trait(tail + batch, name, start, end) <= most[end] - most[start]

  if start < end {
    follower_has_no_more(most, name, batch, limits, tail, start, end - 1)
  }
}

// A trait's room can be worked out from just what bears on it.

proof fn only_own_limits_matter(
  room: Int,
  name: Text,
  size: Int,
  own: [Limit],
  limits: [Limit],
  tail: [Traits],
) {
  require own == limits.filter(limit => limit.name == name)
  require is_room(room, name, size, own, tail)
  claim is_room(room, name, size, limits, tail)

  prove every batch: [Traits] {
    is_spaced(name, batch, own, tail) == is_spaced(name, batch, limits, tail)
  }
}

proof fn only_near_tail_matters(
  room: Int,
  name: Text,
  size: Int,
  limits: [Limit],
  tail: [Traits],
  skipped: Int,
) {
  require 0 <= skipped <= tail.size
  require skipped == 0 or every limit in limits { limit.in_any <= tail.size - skipped + 1 }
  require is_room(room, name, size, limits, tail[skipped..])
  claim is_room(room, name, size, limits, tail)

  near = tail[skipped..]
  prove every batch: [Traits] {
    is_spaced(name, batch, limits, near) == is_spaced(name, batch, limits, tail)
  } by {
    prove every limit in limits {
      every at in 0..batch.size {
        is_clear(near + batch, near.size + at, limit)
          == is_clear(tail + batch, tail.size + at, limit)
      }
    } by {
      clear_without_start(tail + batch, tail.size + at, limit, skipped)
    }
  }
}

proof fn clear_without_start(line: [Traits], place: Int, limit: Limit, skipped: Int) {
  require 0 <= skipped <= place < line.size
  require skipped == 0 or skipped <= place + 1 - limit.in_any
  claim is_clear(line[skipped..], place - skipped, limit) == is_clear(line, place, limit)

  rest = line[skipped..]
  prove every end in skipped..line.size + 1 {
    every start in skipped..end + 1 {
      count_with_trait(line, limit.name, start, end)
        == count_with_trait(rest, limit.name, start - skipped, end - skipped)
    }
  }
}
