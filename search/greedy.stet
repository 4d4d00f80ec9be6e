// Makes the first sequence, from front to back. Each place goes to the group that crowds it least,
// and among those, to the one whose traits are tightest.

import ../limits { Limit, Traits }
import ./groups { Group }

// How far along one limit is. `recent` has the places with its trait that could still share a
// window with the next place, and `left` counts the items with its trait that are yet to be placed.
type Progress { limit: Limit, recent: Deque<Int>, left: Int }

// What it would mean to put a trait, or all of a group's traits, in the next place.
type Score { crowding: Int = 0, tightness: F64 = 0.0 }

// Returns the group for each place.
pub fn first_sequence(groups: [Group], limits: [Limit], tail: [Traits]) -> List<Size> {
  var progress = limits.map(limit => Progress.new(limit, tail))
  for group in groups {
    for limit in group.limits { progress[limit].left += group.members.size }
  }

  var unplaced = groups.map(group => group.members.size)
  var open = List<Size>.filled_by(groups.size, group => group)
  var sequence = List<Size>(), scores = List.filled(limits.size, Score {})
  for place in 0..unplaced.sum() {
    for limit in 0..limits.size { scores[limit] = progress[limit].score_at(place) }
    choice = best_choice(open, groups, scores)
    group = open[choice]
    sequence.push(group)
    for limit in groups[group].limits { progress[limit].add(place) }
    unplaced[group] -= 1
    if unplaced[group] == 0 { _ = open.remove(choice) }
  }

  sequence
}

// Returns a position in `open`. The first of equal groups wins.
fn best_choice(open: [Size], groups: [Group], scores: [Score]) -> Size {
  var choice: Size = 0, best = Score {}
  for at, group in open {
    var score = Score {}
    for limit in groups[group].limits {
      score.crowding += scores[limit].crowding
      score.tightness += scores[limit].tightness
    }

    if at == 0 or score.beats(best) { (choice, best) = (at, score) }
  }

  choice
}

fn Score.beats(self, other: Score) -> Bool {
  @crowding < other.crowding or (@crowding == other.crowding and @tightness > other.tightness)
}

fn Progress.new(limit: Limit, tail: [Traits]) -> Progress {
  var recent = Deque<Int>()
  for at, item in tail {
    if item.has(limit.name) { recent.push_back(at - tail.size) }
  }

  Progress { limit, recent, left: 0 }
}

// Places have to be scored in rising order, since this forgets those that are out of reach.
fn Progress.score_at(edit self, place: Int) -> Score {
  while @recent.first() is some(oldest) and place - oldest >= @limit.in_any {
    _ = @recent.pop_front()
  }

  Score { crowding: max(@recent.size + 1 - @limit.at_most, 0), tightness: @places_needed() }
}

// Roughly how long a line the remaining items need. A trait that's banned gains nothing by going
// early.
fn Progress.places_needed(self) -> F64 {
  if @limit.at_most == 0 { 0.0 } else { F64(@left) * F64(@limit.in_any) / F64(@limit.at_most) }
}

fn Progress.add(edit self, place: Int) {
  @recent.push_back(place)
  @left -= 1
}
