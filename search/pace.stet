// A trait keeps pace with the batch if its count in the first places stays near its share of them.

must not panic

import ../limits { Limit }
import ./groups { Group, are_limits }

// The part of the batch's items that have a trait. Its share of the first m places is m times that.
pub type Rate = F64

// The traits alone would keep pace on the items that are easy to place, and leave the others to
// crowd the end. So each group is held loosely to a pace of its own, and an item's traits may each
// run a little ahead, the more so the more it has. These were tuned on tight lines of cars.
const group_weight = 0.3
const lead_per_trait = 0.15
const most_lead = 2.0

// A rare trait's items have ideal places that are far apart. Each of an item's rare traits pulls it
// toward one, and many together would bunch the items there. So they share one trait's weight.
const most_rare_rate = 0.1

// A trait's rate, and how much the square of its gap from that counts.
pub data Share { rate: Rate, weight: F64 }

// `shares` has an entry for each limit, and `head_starts` for each group.
pub data Pace { batch_size: Size, shares: List<Share?>, head_starts: List<F64> }

pub fn Pace.new(groups: [Group], limits: [Limit], batch_size: Size) -> Pace {
  proved require every group in groups { are_limits(group.limits, limits.size) }
  claim result.shares.size == limits.size and result.head_starts.size == groups.size

  shares = shares_of(groups, limits, batch_size)
  head_starts = groups.map(group => {
    traits = group.limits.sum(limit => shares[limit]?.weight else 0.0)
    traits * min(traits * lead_per_trait, most_lead)
  })

  Pace { batch_size, shares, head_starts }
}

// Only the first of a trait's limits has its share, so that it matters no more for having several.
// A trait that only one item has gets none, since it drifts by less than 1 wherever that goes.
fn shares_of(groups: [Group], limits: [Limit], batch_size: Size) -> List<Share?> {
  proved require every group in groups { are_limits(group.limits, limits.size) }
  claim result.size == limits.size

  var counts = List.filled(limits.size, 0.0)
  for group in groups {
    for limit in group.limits { counts[limit] += F64(group.members.size) }
  }

  var rates = List<Rate?>(), seen = Set<Text>()
  for at, limit in limits {
    is_spread = counts[at] > 1.0 and not seen.has(limit.name)
    rates.push(if is_spread { counts[at] / F64(batch_size) } else { none })
    seen.add(limit.name)
  }

  // For each rare trait, how many other rare ones its items have in all.
  var others = List.filled(limits.size, 0.0)
  for group in groups {
    rare = group.limits.filter(limit => rates[limit] is some(rate) and rate <= most_rare_rate)
    for limit in rare {
      others[limit] += F64(group.members.size) * F64(rare.size - 1)
    }
  }

  List.filled_by(limits.size, limit => {
    rates[limit].map(rate => Share { rate, weight: 1.0 / (1.0 + others[limit] / counts[limit]) })
  })
}

// How much nearer its share a limit's trait would be for taking this place, as half the fall in the
// square of the gap. `left` of its items are yet to be placed.
pub fn Pace.trait_pull(self, limit: Size, left: Int, place: Size) -> F64 {
  require limit < @shares.size

  share = @shares[limit] else return 0.0
  share.weight * (@lag(share.rate, left, place) - 0.5)
}

// What a group of `size` items adds to the pull of its traits.
pub fn Pace.group_pull(self, group: Size, size: Size, left: Int, place: Size) -> F64 {
  require group < @head_starts.size

  @head_starts[group] + group_weight * @lag(F64(size) / F64(@batch_size), left, place)
}

// How far a count would be behind its share without this place.
fn Pace.lag(self, rate: Rate, left: Int, place: Size) -> F64 {
  F64(left) - rate * F64(@batch_size - place - 1)
}

// The sum, over traits and places, of the weighted square of the gap between a trait's count and
// its share. This leaves out a part that's the same for every order, and so has only to look at how
// far each of a trait's items is from its ideal place.
pub fn unevenness(sequence: [Size], groups: [Group], shares: [Share?]) -> F64 {
  proved require every group in sequence { group < groups.size }
  proved require every group in groups { are_limits(group.limits, shares.size) }

  var counts = List.filled(shares.size, 0.0), total = 0.0
  for place, group in sequence {
    for limit in groups[group].limits {
      Share { rate, weight } = shares[limit] else continue
      ideal = (counts[limit] + 0.5) / rate - 0.5
      total += weight * rate * (F64(place) - ideal).powi(2)
      counts[limit] += 1.0
    }
  }

  total
}
