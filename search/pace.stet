// A trait keeps pace with the batch if its count in the first places stays near its share of them.

must not panic

import ../limits { Limit }
import ./groups { Group, are_limits }

// The part of the batch's items that have a trait. Its share of the first m places is m times that.
pub type Rate = F64

// Gives each trait's rate to the first of its limits and to no other, so that traits matter alike
// however many limits each has.
pub fn rates(groups: [Group], limits: [Limit], batch_size: Size) -> List<Rate?> {
  proved require every group in groups { are_limits(group.limits, limits.size) }
  claim result.size == limits.size

  var counts = List.filled(limits.size, 0.0)
  for group in groups {
    for limit in group.limits { counts[limit] += F64(group.members.size) }
  }

  var found = List<Rate?>(), seen = Set<Text>()
  for at, limit in limits {
    found.push(if seen.has(limit.name) { none } else { counts[at] / F64(batch_size) })
    seen.add(limit.name)
  }

  found
}

// How much nearer its share a trait would be for taking a place, as half the fall in the square of
// the gap. `left` of its items are yet to be placed, and there are `places_after` this one.
pub fn gain(rate: Rate, left: Int, places_after: Int) -> F64 {
  F64(left) - rate * F64(places_after) - 0.5
}
