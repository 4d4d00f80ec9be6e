// Picks the places for a move in a batch that has ranges. It passes over pinned items, and looks
// for an item's partner only in that item's own places, so that few steps go on moves that can't be
// made.

must not panic

import random
import ../allowed { Stretch }
import ./groups { Group }

// `movable` has the places whose items aren't pinned, in rising order. No move changes which those
// are. `rank[place]` is how many of them come before a place, or before the batch's end. `pairs`
// counts each item once for each movable place that it's allowed.
pub type Leeway { movable: List<Size>, rank: List<Size>, pub readonly pairs: i128 }
  claim @movable.size > 0 and @rank.size > 0 and every count in @rank { count <= @movable.size }
  claim every at, place in @movable { place < @rank.size - 1 and @rank[place] == at }
  claim @pairs.abs() <= i128(Size.largest()) * Size.largest()

pub fn Leeway.new(sequence: [Size], groups: [Group]) -> Leeway {
  proved require every group in sequence {
    group < groups.size and groups[group].places.last < sequence.size
  }

  proved require any group in sequence { not groups[group].places.is_pin() }
  claim result.batch_size() == sequence.size

  var movable = List<Size>(), rank: List<Size> = [0]
  for place, group in sequence {
    invariant movable.size > 0 or every other in sequence[..place] { groups[other].places.is_pin() }

    if not groups[group].places.is_pin() { movable.push(place) }
    rank.push(movable.size)
  }

  var pairs: i128 = 0
  for place, group in sequence {
    invariant pairs.abs() <= i128(place) * Size.largest()

    places = groups[group].places
    pairs += rank[places.last + 1] - rank[places.first]
  }

  Leeway { movable, rank, pairs }
}

pub fn Leeway.movable_count(self) -> Size { @movable.size }

pub fn Leeway.pick_place(self, edit rng: random.Rng) -> Size {
  claim result < @batch_size()

  @movable[rng.below(@movable.size)]
}

// Picks another movable place from `places`, at most `reach` such places away, if there is one.
pub fn Leeway.pick_partner(
  self,
  place: Size,
  places: Stretch,
  reach: Size,
  edit rng: random.Rng,
) -> Size? {
  proved require place < @batch_size(), places.last < @batch_size()
  claim if result is some(other) { other < @batch_size() and other != place }

  own = @rank[place]
  (low, high) =
    (max(own - reach, @rank[places.first]), min(own + reach, @rank[places.last + 1] - 1))
  if high <= low { return none }
  drawn = low + rng.below(high - low)
  @movable[if drawn < own { drawn } else { drawn + 1 }]
}

pub spec fn Leeway.batch_size(self) -> Int { @rank.size - 1 }
