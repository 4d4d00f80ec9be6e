// Makes the first sequence, from front to back. Of the groups that may have a place, it goes to the
// one that crowds it least, and among those, to the one whose traits are tightest, or else
// furthest behind their pace.

part proofs/greedy

must not panic

import ../allowed { Stretch }
import ../booking { is_within }
import ../limits { Limit, Traits }
import ./groups {
  Group, are_by_last_place, are_free, are_groups, are_limits, booked_by, few_limits_apply,
  has_ranges, is_in_place, is_rising, is_sequence_of, item_count,
}
import ./pace { Pace }
import ./sizes { max_limits, max_places }

// How far along one limit is. `recent` has the places with its trait that could still share a
// window with the next place, and `left` counts the items with its trait that are yet to be placed.
type Progress { limit: Limit, recent: Deque<Int>, left: Int }

// What it would mean to put a trait, or all of a group's traits, in the next place. `excess` is how
// far over their limits that would put the windows that end there, and `pull` is how much the place
// is wanted.
type Score { excess: Int = 0, pull: F64 = 0.0 }

// Returns the group for each place. With a `pace`, it goes by that and not by tightness.
pub fn first_sequence(
  groups: [Group],
  limits: [Limit],
  tail: [Traits],
  pace: Pace? = none,
) -> List<Size> {
  spec size = item_count(groups)

  proved require are_groups(groups, size, limits.size)
  proved require tail.size + size <= max_places, limits.size <= max_limits
  proved require can_be_placed(groups, size)
  proved require if pace is some(kept) {
    kept.targets.size == limits.size and kept.families.size == groups.size
  }

  claim is_sequence_of(result, groups) and is_in_place(result, groups)

  var progress = limits.map(limit => Progress.new(limit, tail))
  for at, group in groups {
    invariant progress.size == limits.size
    invariant every one in progress {
      one.recent.size <= tail.size and 0 <= one.left <= item_count(groups[..at])
    }

    prove item_count(groups[..at]) + group.members.size <= size
    for done, limit in group.limits {
      invariant progress.size == limits.size
      invariant every one in progress {
        one.recent.size <= tail.size and 0 <= one.left <= item_count(groups[..at + 1])
      }

      invariant every later in group.limits[done..] {
        progress[later].left <= item_count(groups[..at])
      }

      progress[limit].left += group.members.size
    }
  }

  var unplaced = groups.map(group => group.members.size)
  var open = List<Size>.filled_by(groups.size, group => group)
  var sequence = List<Size>(), scores = List.filled(limits.size, Score {})
  prove unplaced.sum() == size and every count in unplaced { count >= 0 }
  batch_size = unplaced.sum()
  is_ranged = has_ranges(groups, batch_size)
  var families_left = if pace is some(kept) { copy kept.family_sizes } else { List<F64>() }
  proof starts_on_time(unplaced, groups, size)
  for place in 0..batch_size {
    invariant progress.size == limits.size, scores.size == limits.size, unplaced.size == groups.size
    invariant sequence.size == place, sequence.all(group => group < groups.size)
    invariant unplaced.sum() == size - place
    invariant every at, group in groups {
      sequence.count_of(at) + unplaced[at] == group.members.size
    }

    invariant is_rising(open), open.all(group => group < groups.size)
    invariant every at, count in unplaced { count >= 0 and open.has(at) == (count > 0) }
    invariant every one in progress { one.is_within(tail.size + place) }
    invariant if pace is some(kept) { families_left.size == kept.family_sizes.size }
    invariant is_in_place(sequence, groups), is_on_time(unplaced, groups, place)

    for limit in 0..limits.size {
      invariant progress.size == limits.size, scores.size == limits.size
      invariant every one in progress { one.is_within(tail.size + place) }
      invariant every at in 0..limit { 0 <= scores[at].excess <= max_places }

      scores[limit] = progress[limit].score_at(place)
    }

    prove any count in unplaced { count > 0 }
    group = if pace is some(kept) {
      leg = kept.course.leg_at(place)
      for limit in 0..limits.size {
        invariant scores.size == limits.size
        invariant every score in scores { 0 <= score.excess <= max_places }

        scores[limit].pull = kept.trait_pull(limit, progress[limit].left, place, leg)
      }

      choices = candidates(place, open, unplaced, groups)
      extras = choices.map(at => kept.group_pull(at, groups[at].places, families_left, place, leg))
      best_of(choices, groups, scores, _ => 1.0, extras)
    } else if is_ranged {
      // Going by tightness alone would use up the demanding items that could wait, and leave those
      // that can't to come due together.
      choices = candidates(place, open, unplaced, groups)
      best_of(choices, groups, scores, places => 1.0 / (F64(places.last) - F64(place) + 1.0))
    } else {
      proof any_may_go_next(unplaced, groups, place, size)
      best_of(open, groups, scores, _ => 1.0)
    }

    proof stays_on_time(unplaced, groups, place, group)
    sequence.push(group)
    for done, limit in groups[group].limits {
      invariant progress.size == limits.size
      invariant every one in progress { one.is_within(tail.size + place + 1) }
      invariant every later in groups[group].limits[done..] {
        progress[later].is_within(tail.size + place)
      }

      progress[limit].add(place)
    }

    if pace is some(kept) { families_left[kept.families[group]] -= 1.0 }
    unplaced[group] -= 1
    if unplaced[group] == 0 { close(edit open, group) }
  }

  sequence
}

fn close(edit open: List<Size>, group: Size) {
  proved require is_rising(open), open.has(group)
  claim is_rising(open)
  claim every other: Size {
    open.has(other) == ((old open).has(other) and other != group)
  }

  _ = open.remove(open.partition_point(other => other < group))
}

// The open groups that are allowed this place, and would leave a place for every other item.
// Without ranges, that's all of them.
fn candidates(place: Size, open: [Size], unplaced: [Int], groups: [Group]) -> List<Size> {
  spec size = place + unplaced.sum()

  proved require can_be_placed(groups, size), is_on_time(unplaced, groups, place)
  proved require unplaced.size == groups.size, is_rising(open), open.size > 0, size <= max_places
  proved require open.all(group => group < groups.size)
  proved require every at, count in unplaced { count >= 0 and open.has(at) == (count > 0) }
  claim result.size > 0 and every group in result { may_go_next(unplaced, groups, place, group) }

  var found = List<Size>(), due = 0
  spec var next = 0
  for at, group in open {
    invariant next == if at == 0 { 0 } else { open[at - 1] + 1 }
    invariant due == unplaced[..next].sum(), has_slack(unplaced, groups, place, next)
    invariant found.size > 0 or none_has_started(unplaced, groups, place, next)

    proof skips_none(unplaced, next, group)
    proof waiting_leaves_slack(unplaced, groups, place, group, size)
    spec next = group + 1
    places = groups[group].places
    if places.first <= place { found.push(group) }

    // If the items so far need every place up to their last, no later group can have this one.
    due += unplaced[group]
    if place + due > places.last { return found }
  }

  proof last_has_no_slack(unplaced, groups, place, open[open.size - 1], size)
  found
}

// A group's pull is scaled by the `urgency` of its places, and then its entry in `extras` is added.
// The first of equal groups wins.
fn best_of(
  choices: [Size],
  groups: [Group],
  scores: [Score],
  urgency: fn(Stretch) -> F64,
  extras: [F64] = [],
) -> Size {
  proved require extras.is_empty() or extras.size == choices.size
  proved require choices.all(group => group < groups.size)
  proved require every group in groups { are_limits(group.limits, scores.size) }
  proved require scores.size <= max_limits,
    every score in scores { 0 <= score.excess <= max_places }
  claim choices.is_empty() or choices.has(result)

  var choice: Size = 0, best = Score {}
  for at, group in choices {
    var score = Score {}
    proof few_limits_apply(groups[group].limits, scores.size)
    for limit in groups[group].limits {
      score.excess += scores[limit].excess
      score.pull += scores[limit].pull
    }

    score.pull *= urgency(groups[group].places)
    if not extras.is_empty() { score.pull += extras[at] }
    if at == 0 or score.beats(best) { (choice, best) = (group, score) }
  }

  choice
}

fn Score.beats(self, other: Score) -> Bool {
  @excess < other.excess or (@excess == other.excess and @pull > other.pull)
}

fn Progress.new(limit: Limit, tail: [Traits]) -> Progress {
  claim result.recent.size <= tail.size and result.left == 0

  lead = tail.last_items(limit.in_any - 1)
  var recent = Deque<Int>()
  for at, item in lead {
    if item.has(limit.name) { recent.push_back(at - lead.size) }
  }

  Progress { limit, recent, left: 0 }
}

// Places have to be scored in rising order, since this forgets those that are out of reach.
fn Progress.score_at(edit self, place: Size) -> Score {
  claim @recent.size <= old @recent.size and @left == old @left
  claim 0 <= result.excess <= @recent.size + 1

  while @recent.first() is some(oldest) and oldest <= place - @limit.in_any {
    _ = @recent.pop_front()
  }

  Score { excess: max(@recent.size + 1 - @limit.at_most, 0), pull: @places_needed() }
}

// Roughly how long a line the remaining items need. A trait that's banned gains nothing by going
// early.
fn Progress.places_needed(self) -> F64 {
  if @limit.at_most == 0 { 0.0 } else { F64(@left) * F64(@limit.in_any) / F64(@limit.at_most) }
}

fn Progress.add(edit self, place: Size) {
  proved require @is_within(max_places)

  @recent.push_back(place)
  @left -= 1
}

// It has counted no more than `places` items.
spec fn Progress.is_within(self, places: Int) -> Bool {
  @recent.size <= places and @left >= -places
}

// The groups are in the order that they're due, and overbook no stretch of `size` places.
pub spec fn can_be_placed(groups: [Group], size: Int) -> Bool {
  opaque

  are_by_last_place(groups)
    and (every group in groups { group.places.last < size })
    and every last in 0..size {
      every first in 0..last + 1 { booked_by(groups, first, last) <= last - first + 1 }
    }
}
