// A trait keeps pace with the batch if its count in the first places stays near its share of them.

must not panic

import ../limits { Limit }
import ./groups { Group, are_limits }

// The part of the batch's items that have a trait. Its share of the first m places is m times that.
pub type Rate = F64

// The traits alone would keep pace on the items that are easy to place, and leave the others to
// crowd the end. So each group is held loosely to a pace of its own, and an item's traits may each
// run a little ahead, the more so the more it has. These were tuned on tight lines of cars.
const group_weight = 0.3
const lead_per_trait = 0.15
const most_lead = 2.0

// `rates` has an entry for each limit, and `head_starts` for each group. Only the first of a
// trait's limits has its rate, so that traits matter alike however many limits each has.
pub data Pace { batch_size: Size, rates: List<Rate?>, head_starts: List<F64> }

pub fn Pace.new(groups: [Group], limits: [Limit], batch_size: Size) -> Pace {
  proved require every group in groups { are_limits(group.limits, limits.size) }
  claim result.rates.size == limits.size and result.head_starts.size == groups.size

  var counts = List.filled(limits.size, 0.0)
  for group in groups {
    for limit in group.limits { counts[limit] += F64(group.members.size) }
  }

  var rates = List<Rate?>(), seen = Set<Text>()
  for at, limit in limits {
    rates.push(if seen.has(limit.name) { none } else { counts[at] / F64(batch_size) })
    seen.add(limit.name)
  }

  head_starts = groups.map(group => {
    traits = F64(group.limits.count(limit => rates[limit] is not none))
    traits * min(traits * lead_per_trait, most_lead)
  })

  Pace { batch_size, rates, head_starts }
}

// How much nearer its share a limit's trait would be for taking this place, as half the fall in the
// square of the gap. `left` of its items are yet to be placed.
pub fn Pace.trait_pull(self, limit: Size, left: Int, place: Size) -> F64 {
  require limit < @rates.size

  rate = @rates[limit] else return 0.0
  @lag(rate, left, place) - 0.5
}

// What a group of `size` items adds to the pull of its traits.
pub fn Pace.group_pull(self, group: Size, size: Size, left: Int, place: Size) -> F64 {
  require group < @head_starts.size

  @head_starts[group] + group_weight * @lag(F64(size) / F64(@batch_size), left, place)
}

// How far a count would be behind its share without this place.
fn Pace.lag(self, rate: Rate, left: Int, place: Size) -> F64 {
  F64(left) - rate * F64(@batch_size - place - 1)
}

// The sum, over traits and places, of the square of the gap between a trait's count and its share.
// This leaves out a part that's the same for every order, and so has only to look at how far each
// of a trait's items is from its ideal place.
pub fn unevenness(sequence: [Size], groups: [Group], rates: [Rate?]) -> F64 {
  proved require every group in sequence { group < groups.size }
  proved require every group in groups { are_limits(group.limits, rates.size) }

  var counts = List.filled(rates.size, 0.0), total = 0.0
  for place, group in sequence {
    for limit in groups[group].limits {
      rate = rates[limit] else continue
      ideal = (counts[limit] + 0.5) / rate - 0.5
      total += rate * (F64(place) - ideal).powi(2)
      counts[limit] += 1.0
    }
  }

  total
}
