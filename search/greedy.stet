// Makes the first sequence, from front to back. Of the groups that may have a place, it goes to the
// one that crowds it least, and among those, to the one whose traits are tightest, or else
// furthest behind their pace.

part proofs/greedy

must not panic

import ../booking { is_within }
import ../limits { Limit, Traits }
import ./groups {
  Group, are_by_last_place, are_free, are_groups, are_limits, booked_by, few_limits_apply,
  has_ranges, is_in_place, is_rising, is_sequence_of, item_count,
}
import ./pace { Pace }
import ./sizes { max_limits, max_places }

// How far along one limit is. `recent` has the places with its trait that could still share a
// window with the next place, and `left` counts the items with its trait that are yet to be placed.
type Progress { limit: Limit, recent: Deque<Int>, left: Int }

// What it would mean to put a trait, or all of a group's traits, in the next place. `excess` is how
// far over their limits that would put the windows that end there, and `pull` is how much the place
// is wanted.
type Score { excess: Int = 0, pull: F64 = 0.0 }

// A `sequence` of groups that will fill `size` places. `unplaced` counts the items that each group
// has left, and `open` lists the groups that have any. `progress` and `scores` have an entry for
// each limit. The sizes are in a `where`, since a claim would leave guards in the hot loops.
type Pass {
  groups: [Group],
  size: Size,
  sequence: List<Size>,
  unplaced: List<Int>,
  open: List<Size>,
  progress: List<Progress>,
  scores: List<Score>,
} where scores.size == progress.size and unplaced.size == groups.size
  // Every index that's stored is in range, and every total has room.
  claim are_groups(@groups, @size, @progress.size) and @size <= max_places
  claim @progress.size <= max_limits
  claim every score in @scores { 0 <= score.excess <= max_places }
  claim every one in @progress { one.is_within(max_places - @size + @sequence.size) }

  // Each item is either in the sequence or counted as unplaced.
  claim @sequence.size + @unplaced.sum() == @size
  claim every at, group in @groups { @sequence.count_of(at) + @unplaced[at] == group.members.size }
  claim is_rising(@open) and @open.all(group => group < @groups.size)
  claim every at, count in @unplaced { count >= 0 and @open.has(at) == (count > 0) }

  // The items so far are in places that they're allowed, and the others still can be.
  claim is_in_place(@sequence, @groups)
  claim can_be_placed(@groups, @size) and is_on_time(@unplaced, @groups, @sequence.size)

// Returns the group for each place, with the tightest traits first.
pub fn by_tightness(groups: [Group], limits: [Limit], tail: [Traits]) -> List<Size> {
  proved require can_start(groups, limits, tail)
  claim is_sequence_of(result, groups) and is_in_place(result, groups)

  var pass = Pass.new(groups, limits, tail)
  is_ranged = has_ranges(groups, pass.size)
  for place in 0..pass.size {
    invariant pass.sequence.size == place

    pass.add(if is_ranged { pass.tightest_for_its_time() } else { pass.tightest() })
  }

  pass.sequence
}

// Returns the group for each place, with the traits that are furthest behind their pace first.
pub fn by_pace(groups: [Group], limits: [Limit], tail: [Traits], take pace: Pace) -> List<Size> {
  proved require can_start(groups, limits, tail), pace.is_for(groups.size, limits.size)
  claim is_sequence_of(result, groups) and is_in_place(result, groups)

  var pass = Pass.new(groups, limits, tail)
  for place in 0..pass.size {
    invariant pass.sequence.size == place

    group = pass.furthest_behind(pace)
    pass.add(group)
    pace.add(group)
  }

  pass.sequence
}

// Without ranges, any open group may go next.
fn Pass.tightest(edit self) -> Size {
  proved require @sequence.size < @size, are_free(@groups, @size)
  claim @may_add(result)

  proof any_may_go_next(@unplaced, @groups, @sequence.size, @size)
  @score_limits((_, progress) => progress.places_needed())
  @best_of(@open, (_, pull) => pull)
}

// Going by tightness alone would use up the demanding items that could wait, and leave those that
// can't to come due together. So a group's pull is divided among the places that it has left.
fn Pass.tightest_for_its_time(edit self) -> Size {
  proved require @sequence.size < @size
  claim @may_add(result)

  place = @sequence.size
  @score_limits((_, progress) => progress.places_needed())
  @best_of(@candidates(), (group, pull) => {
    urgency = 1.0 / (F64(@groups[group].places.last) - F64(place) + 1.0)
    pull * urgency
  })
}

fn Pass.furthest_behind(edit self, pace: Pace) -> Size {
  proved require @sequence.size < @size, pace.is_for(@groups.size, @progress.size)
  claim @may_add(result)

  place = @sequence.size
  leg = pace.leg_at(place)
  @score_limits((limit, progress) => pace.trait_pull(limit, progress.left, place, leg))
  @best_of(@candidates(), (group, pull) => {
    pull + pace.group_pull(group, @groups[group].places, place, leg)
  })
}

fn Pass.new(groups: [Group], limits: [Limit], tail: [Traits]) -> Pass {
  spec size = item_count(groups)

  proved require can_start(groups, limits, tail)
  claim result.groups == groups and result.size == size and result.sequence.is_empty()
  claim result.progress.size == limits.size

  var progress = limits.map(limit => Progress.new(limit, tail))
  for at, group in groups {
    invariant every one in progress {
      one.recent.size <= tail.size and 0 <= one.left <= item_count(groups[..at])
    }

    for done, limit in group.limits {
      invariant every later in group.limits[done..] {
        progress[later].left <= item_count(groups[..at])
      }

      progress[limit].left += group.members.size
    }
  }

  unplaced: List<Int> = groups.map(group => group.members.size)
  prove unplaced.sum() == size and every count in unplaced { count >= 0 }
  proof starts_on_time(unplaced, groups, size)
  Pass {
    groups,
    size: unplaced.sum(),
    sequence: [],
    unplaced,
    open: List<Size>.filled_by(groups.size, group => group),
    progress,
    scores: List.filled(limits.size, Score {}),
  }
}

// Gives the next place to one of a group's items.
fn Pass.add(edit self, group: Size) {
  proved require @sequence.size < @size, @may_add(group)
  claim @sequence.size == old @sequence.size + 1 and @progress.size == old @progress.size

  place = @sequence.size
  spec counted = max_places - @size + place
  proof stays_on_time(@unplaced, @groups, place, group)
  for done, limit in @groups[group].limits {
    invariant @progress.size == old @progress.size
    invariant every one in @progress { one.is_within(counted + 1) }
    invariant every later in @groups[group].limits[done..] { @progress[later].is_within(counted) }

    @progress[limit].add(place)
  }

  @sequence.push(group)
  @unplaced[group] -= 1
  if @unplaced[group] == 0 { close(edit @open, group) }
}

fn close(edit open: List<Size>, group: Size) {
  proved require is_rising(open), open.has(group)
  claim is_rising(open)
  claim every other: Size {
    open.has(other) == ((old open).has(other) and other != group)
  }

  _ = open.remove(open.partition_point(other => other < group))
}

// The open groups that are allowed the next place, and would leave a place for every other item.
fn Pass.candidates(self) -> List<Size> {
  proved require @sequence.size < @size
  claim result.size > 0 and every group in result { @may_add(group) }

  place = @sequence.size
  var found = List<Size>(), due = 0
  spec var next = 0
  prove any count in @unplaced { count > 0 }
  for at, group in @open {
    invariant next == if at == 0 { 0 } else { @open[at - 1] + 1 }
    invariant due == @unplaced[..next].sum(), has_slack(@unplaced, @groups, place, next)
    invariant found.size > 0 or none_has_started(@unplaced, @groups, place, next)

    proof skips_none(@unplaced, next, group)
    proof waiting_leaves_slack(@unplaced, @groups, place, group, @size)
    spec next = group + 1
    places = @groups[group].places
    if places.first <= place { found.push(group) }

    // If the items so far need every place up to their last, no later group can have this one.
    due += @unplaced[group]
    if place + due > places.last { return found }
  }

  proof last_has_no_slack(@unplaced, @groups, place, @open[@open.size - 1], @size)
  found
}

// Scores each limit's trait for the next place.
inline fn Pass.score_limits(edit self, pull_of: fn(Size, Progress) -> F64) {
  proved require @sequence.size < @size

  place = @sequence.size
  for limit in 0..@progress.size {
    invariant @progress.size == old @progress.size, @scores.size == @progress.size
    invariant every one in @progress { one.is_within(max_places - @size + place) }
    invariant every score in @scores { 0 <= score.excess <= max_places }

    excess = @progress[limit].excess_at(place)
    @scores[limit] = Score { excess, pull: pull_of(limit, @progress[limit]) }
  }
}

// `pull_of` is given a group and the sum of its traits' pulls. The first of equal groups wins.
inline fn Pass.best_of(self, choices: [Size], pull_of: fn(Size, F64) -> F64) -> Size {
  proved require choices.all(group => group < @groups.size)
  claim choices.is_empty() or choices.has(result)

  var choice: Size = 0, best = Score {}
  for at, group in choices {
    var score = Score {}
    proof few_limits_apply(@groups[group].limits, @scores.size)
    for limit in @groups[group].limits {
      score.excess += @scores[limit].excess
      score.pull += @scores[limit].pull
    }

    score.pull = pull_of(group, score.pull)
    if at == 0 or score.beats(best) { (choice, best) = (group, score) }
  }

  choice
}

fn Score.beats(self, other: Score) -> Bool {
  @excess < other.excess or (@excess == other.excess and @pull > other.pull)
}

fn Progress.new(limit: Limit, tail: [Traits]) -> Progress {
  claim result.recent.size <= tail.size and result.left == 0

  lead = tail.last_items(limit.in_any - 1)
  var recent = Deque<Int>()
  for at, item in lead {
    if item.has(limit.name) { recent.push_back(at - lead.size) }
  }

  Progress { limit, recent, left: 0 }
}

// Places have to be scored in rising order, since this forgets those that are out of reach.
fn Progress.excess_at(edit self, place: Size) -> Int {
  claim @recent.size <= old @recent.size and @left == old @left
  claim 0 <= result <= @recent.size + 1

  while @recent.first() is some(oldest) and oldest <= place - @limit.in_any {
    _ = @recent.pop_front()
  }

  max(@recent.size + 1 - @limit.at_most, 0)
}

// Roughly how long a line the remaining items need. A trait that's banned gains nothing by going
// early.
fn Progress.places_needed(self) -> F64 {
  if @limit.at_most == 0 { 0.0 } else { F64(@left) * F64(@limit.in_any) / F64(@limit.at_most) }
}

fn Progress.add(edit self, place: Size) {
  proved require @is_within(max_places)

  @recent.push_back(place)
  @left -= 1
}

// The claims above are written in these terms, which are never compiled.

spec fn Pass.may_add(self, group: Int) -> Bool {
  may_go_next(@unplaced, @groups, @sequence.size, group)
}

pub spec fn can_start(groups: [Group], limits: [Limit], tail: [Traits]) -> Bool {
  size = item_count(groups)
  are_groups(groups, size, limits.size)
    and can_be_placed(groups, size)
    and tail.size + size <= max_places
    and limits.size <= max_limits
}

// It has counted no more than `places` items.
spec fn Progress.is_within(self, places: Int) -> Bool {
  @recent.size <= places and @left >= -places
}

// The groups are in the order that they're due, and overbook no stretch of `size` places.
pub spec fn can_be_placed(groups: [Group], size: Int) -> Bool {
  opaque

  are_by_last_place(groups)
    and (every group in groups { group.places.last < size })
    and every last in 0..size {
      every first in 0..last + 1 { booked_by(groups, first, last) <= last - first + 1 }
    }
}
