// Why putting a trait in each place as early as its limits allow finds the room for it.

part of room

// `most` has the running counts of the tail, and then of a batch that has the trait in each place
// where no limit is full.
spec fn is_earliest(most: [Int], name: Text, limits: [Limit], tail: [Traits]) -> Bool {
  most.size > tail.size
    and (every end in 0..tail.size + 1 { most[end] == count_with_trait(tail, name, 0, end) })
    and every at in tail.size..most.size - 1 {
      most[at + 1] == most[at] + Int(not is_full_at(most, at, name, limits))
    }
}

spec fn is_full_at(most: [Int], at: Int, name: Text, limits: [Limit]) -> Bool {
  require 0 <= at < most.size

  any limit in limits {
    limit.name == name and most[at] - most[max(at + 1 - limit.in_any, 0)] >= limit.at_most
  }
}

proof fn earliest_is_ceiling(most: [Int], name: Text, size: Int, limits: [Limit], tail: [Traits]) {
  require is_earliest(most, name, limits, tail), most.size == tail.size + size + 1
  claim is_ceiling(most[tail.size + size] - most[tail.size], name, size, limits, tail)

  room = most[tail.size + size] - most[tail.size]
  prove every items: [Traits] {
    if items.size == size and items.count(item => item.has(name)) > room {
      is_too_common(name, items, limits, tail)
    }
  } by {
    prove every batch: [Traits] {
      if is_permutation(batch, items) { not is_spaced(name, batch, limits, tail) }
    } by {
      permutation_size(batch, items)
      permutation_sum(batch, items, item => Int(item.has(name)))
      if is_spaced(name, batch, limits, tail) {
        stays_behind(most, name, batch, limits, tail, size)
      }
    }
  }
}

// A batch that's spaced never gets ahead of the earliest one, in its first `done` places.
proof fn stays_behind(
  most: [Int],
  name: Text,
  batch: [Traits],
  limits: [Limit],
  tail: [Traits],
  done: Int,
) {
  require is_earliest(most, name, limits, tail), most.size == tail.size + batch.size + 1
  require is_spaced(name, batch, limits, tail), 0 <= done <= batch.size
  claim every end in 0..tail.size + done + 1 {
    count_with_trait(tail + batch, name, 0, end) <= most[end]
  }

  if done > 0 {
    stays_behind(most, name, batch, limits, tail, done - 1)
    (line, at) = (tail + batch, tail.size + done - 1)
    prove every limit in limits {
      if limit.name == name and batch[done - 1].has(name) {
        count_with_trait(line, name, 0, at + 1)
          <= most[max(at + 1 - limit.in_any, 0)] + limit.at_most
      }
    } by {
      start = max(at + 1 - limit.in_any, 0)
      prove is_clear(line, at, limit)
      prove count_with_trait(line, name, start, at + 1) <= limit.at_most
      prove count_with_trait(line, name, 0, start) <= most[start]
    }

    prove count_with_trait(line, name, 0, at + 1) <= most[at + 1]
  }
}
