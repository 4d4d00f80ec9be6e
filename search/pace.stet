// A trait keeps pace with the batch if its count in the first places stays near its share of them.

must not panic

import ../allowed { Stretch }
import ../limits { Limit }
import ./course { Course, Leg, Track, are_tracks }
import ./groups { Group, are_limits }

// The part of the batch's items that have a trait. Its share of the first m places is m times that.
pub type Rate = F64

// The traits alone would keep pace on the items that are easy to place, and leave the others to
// crowd the end. So each family of items is held loosely to a pace of its own, and an item's traits
// may each run a little ahead, the more so the more it has. These were tuned on tight lines of
// cars.
const family_weight = 0.3
const lead_per_trait = 0.15
const most_lead = 2.0

// A family that ran past its count for the course's next mark would take places from items that are
// due by then. It loses this much pull, times the square of the excess, so that rounding a fraction
// of an item up costs little.
const overrun_weight = 1.5

// The course is too coarse for narrow ranges, so an item gains up to this much as it comes due.
const most_due_bonus = 2.0

// A rare trait's items have ideal places that are far apart. Each of an item's rare traits pulls it
// toward one, and many together would bunch the items there. So they share one trait's weight.
const most_rare_rate = 0.1

// The rate that a trait should keep, and how much the square of its gap from its share counts.
pub data Target { rate: Rate, weight: F64 }

// Groups are in one family if they have the same traits to spread. They then pull alike, and so the
// one that's due first goes first.
//
// `targets` has an entry for each limit, and `head_starts` and `families` for each group.
// `families_left` counts each family's items that are yet to be placed. The course has a track for
// each limit, then for each family, and last for all the items.
pub type Pace {
  batch_size: Size,
  targets: [Target?],
  head_starts: List<F64>,
  families: List<Size>,
  family_sizes: List<F64>,
  families_left: List<F64>,
  course: Course,
}
  claim @head_starts.size == @families.size and @families.all(family => family < @family_sizes.size)
  claim @families_left.size == @family_sizes.size
  claim @course.track_count == @targets.size + @family_sizes.size + 1

pub fn Pace.new(groups: [Group], targets: [Target?], batch_size: Size) -> Pace {
  proved require every group in groups {
    are_limits(group.limits, targets.size) and group.places.last < batch_size
  }

  claim result.is_for(groups.size, targets.size)

  traits_of = traits_to_spread(groups, targets)
  head_starts = traits_of.map(traits => head_start(traits, targets))
  (families, family_sizes) = families_of(groups, traits_of)

  var tracks = targets.map(target => Track { rate: target?.rate else 0.0, weight: target?.weight })
  tracks.append(family_sizes.map(size => Track { rate: size / F64(batch_size), weight: none }))
  tracks.push(Track { rate: 1.0, weight: 1.0 })

  var tracks_of = List<List<Size>>()
  for at, traits in traits_of {
    tracks_of.push(traits + [family_track(families[at], targets), tracks.size - 1])
  }

  course = Course.new(groups, tracks_of, tracks, batch_size)
  Pace {
    batch_size,
    targets,
    head_starts,
    families,
    family_sizes,
    families_left: family_sizes,
    course,
  }
}

fn family_track(family: Size, targets: [Target?]) -> Int { targets.size + family }

// For each group, its limits that have a target.
fn traits_to_spread(groups: [Group], targets: [Target?]) -> List<List<Size>> {
  proved require every group in groups { are_limits(group.limits, targets.size) }
  claim result.size == groups.size and are_tracks(result, targets.size)

  groups.map(group => group.limits.filter(limit => targets[limit] is not none))
}

fn head_start(traits: [Size], targets: [Target?]) -> F64 {
  proved require every limit in traits { limit < targets.size }

  count = traits.sum(limit => targets[limit]?.weight else 0.0)
  count * min(count * lead_per_trait, most_lead)
}

// Returns each group's family, and how many items each family has.
fn families_of(groups: [Group], traits_of: [List<Size>]) -> (List<Size>, List<F64>) {
  proved require traits_of.size == groups.size
  claim result.0.size == groups.size and result.0.all(family => family < result.1.size)

  var family_by_traits = Map<List<Size>, Size>(), families = List<Size>(), sizes = List<F64>()
  for at, group in groups {
    invariant every _, family in family_by_traits { family < sizes.size }

    family = family_by_traits.get_or_insert(traits_of[at], sizes.size)
    if family == sizes.size { sizes.push(0.0) }
    sizes[family] += F64(group.members.size)
    families.push(family)
  }

  (families, sizes)
}

// Only the first of a trait's limits has its target, so that it matters no more for having several.
// A trait that only one item has gets none, since it drifts by less than 1 wherever that goes.
pub fn targets_of(groups: [Group], limits: [Limit], batch_size: Size) -> List<Target?> {
  proved require every group in groups { are_limits(group.limits, limits.size) }
  claim result.size == limits.size

  var counts = List.filled(limits.size, 0.0)
  for group in groups {
    for limit in group.limits { counts[limit] += F64(group.members.size) }
  }

  var rates = List<Rate?>(), seen = Set<Text>()
  for at, limit in limits {
    is_spread = counts[at] > 1.0 and not seen.has(limit.name)
    rates.push(if is_spread { counts[at] / F64(batch_size) } else { none })
    seen.add(limit.name)
  }

  // For each rare trait, how many other rare ones its items have in all.
  var others = List.filled(limits.size, 0.0)
  for group in groups {
    rare = group.limits.filter(limit => rates[limit] is some(rate) and rate <= most_rare_rate)
    for limit in rare {
      others[limit] += F64(group.members.size) * F64(rare.size - 1)
    }
  }

  List.filled_by(limits.size, limit => {
    rates[limit].map(rate => Target { rate, weight: 1.0 / (1.0 + others[limit] / counts[limit]) })
  })
}

pub fn Pace.leg_at(self, place: Size) -> Leg {
  claim @has_leg(result)

  @course.leg_at(place)
}

// Counts one of a group's items as placed.
pub fn Pace.add(edit self, group: Size) {
  require group < @families.size

  @families_left[@families[group]] -= 1.0
}

// How much nearer its course a limit's trait would be for taking this place, as half the fall in
// the square of the gap. `left` of its items are yet to be placed.
pub fn Pace.trait_pull(self, limit: Size, left: Int, place: Size, leg: Leg) -> F64 {
  require limit < @targets.size
  proved require @has_leg(leg)

  target = @targets[limit] else return 0.0
  target.weight * (@lag(target.rate, F64(left), place + 1) + leg.gap(limit) - 0.5)
}

// What a group adds to the pull of its traits.
pub fn Pace.group_pull(self, group: Size, places: Stretch, place: Size, leg: Leg) -> F64 {
  require group < @families.size
  proved require @has_leg(leg)

  family = @families[group]
  (rate, left) = (@family_sizes[family] / F64(@batch_size), @families_left[family])
  track = family_track(family, @targets)
  lag = @lag(rate, left, place + 1) + leg.gap(track)
  overrun = max(1.0 - @lag(rate, left, leg.end) - leg.gaps_at_end[track], 0.0)
  is_due_early = places.last < @batch_size - 1
  due_bonus = if is_due_early {
    most_due_bonus / (1.0 + F64(places.last - place) / 2.0)
  } else {
    0.0
  }

  @head_starts[group] + family_weight * lag - overrun_weight * overrun * overrun + due_bonus
}

// How far a count would be behind its share of the places before `end`, if it took no more of them.
fn Pace.lag(self, rate: Rate, left: F64, end: Int) -> F64 {
  left - rate * (F64(@batch_size) - F64(end))
}

pub fn is_more_even(one: [Size], other: [Size], groups: [Group], targets: [Target?]) -> Bool {
  proved require one.all(group => group < groups.size), other.all(group => group < groups.size)
  proved require every group in groups { are_limits(group.limits, targets.size) }

  unevenness(one, groups, targets) < unevenness(other, groups, targets)
}

// The sum, over traits and places, of the weighted square of the gap between a trait's count and
// its share. This leaves out a part that's the same for every order, and so has only to look at how
// far each of a trait's items is from its ideal place.
pub fn unevenness(sequence: [Size], groups: [Group], targets: [Target?]) -> F64 {
  proved require every group in sequence { group < groups.size }
  proved require every group in groups { are_limits(group.limits, targets.size) }

  var counts = List.filled(targets.size, 0.0), total = 0.0
  for place, group in sequence {
    for limit in groups[group].limits {
      Target { rate, weight } = targets[limit] else continue
      ideal = (counts[limit] + 0.5) / rate - 0.5
      total += weight * rate * (F64(place) - ideal).powi(2)
      counts[limit] += 1.0
    }
  }

  total
}

// The claims above are written in these terms, which are never compiled.

pub spec fn Pace.is_for(self, group_count: Int, limit_count: Int) -> Bool {
  @families.size == group_count and @targets.size == limit_count
}

pub spec fn Pace.has_leg(self, leg: Leg) -> Bool { leg.has_tracks(@course.track_count) }
