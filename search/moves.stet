// Picks a search's next move, and checks that the ranges allow it.

part of repair

const swap_chance = 0.4

// A move is far if it goes further than this, which can rule out a reversal.
const longest_near_move = 64

// A short reach is one of this many powers of two, from 2 to 128 places. It limits where a partner
// is looked for, and so a move with a short reach may still be far.
const short_reaches = 7

// With more limits than this, a far reversal takes as many steps as thousands of swaps.
const many_limits = 1_000

// Half of the moves start at an item that crowds a window. The rest stir the line elsewhere, which
// opens gaps for those items. There's no move if the ranges keep the two items from trading places.
fn Search.pick_move(edit self) -> Move? {
  require @steps < Size.largest()
  proved require @crowding > 0
  claim if result is some(move) { move.last < @sequence.size }
  claim @steps >= old @steps + steps_per_pick
  claim if @leeway is none { @steps == old @steps + steps_per_pick }

  @steps += steps_per_pick
  @move_from(if @rng.chance(0.5) { @pick_culprit() } else { @pick_place() })
}

// Picks a move for the item at `start`, or for any other if that one is pinned.
fn Search.move_from(edit self, start: Size) -> Move? {
  require start < @sequence.size, @steps < Size.largest() + steps_per_pick
  claim if result is some(move) { move.last < @sequence.size }
  claim @steps >= old @steps
  claim if @leeway is none { @steps == old @steps }

  var place = start
  if @leeway is some(leeway) {
    // Pinned groups only cost time when a culprit turns out to be one.
    @steps += budget.lookup_steps(min(leeway.movable_count(), @groups.size))
    if @places_at(place).is_pin() {
      @steps += budget.lookup_steps(@groups.size)
      place = leeway.pick_place(edit @rng)
    }
  }

  other = try @pick_partner(place)
  if @leeway is not none and not @may_trade(place, other) { return none }
  Move {
    kind: @pick_kind((other - place).abs()),
    first: min(place, other),
    last: max(place, other),
  }
}

inline fn Search.pick_kind(edit self, distance: Int) -> MoveKind {
  // Each pin may leave something to mend, and a few costly moves would use up the steps for that.
  if is_far(distance) and @has_costly_moves() { return :swap }

  // Smoothing weighs a reversal at each place between its ends. It draws even for a far move, since
  // skipping a draw would change the plan that a seed gives.
  if @rng.chance(swap_chance) or (is_far(distance) and @job is :smoothing) {
    :swap
  } else {
    :reversal
  }
}

fn is_far(distance: Int) -> Bool { distance > longest_near_move }

// A long swap shifts every count between its ends. If moves are costly, smoothing would have few of
// them to undo what that did to the paced sequence.
fn Search.keeps_reach_short(self) -> Bool { @job is :paced_repairs and @has_costly_moves() }

fn Search.has_costly_moves(self) -> Bool { @leeway is not none and @tallies.size > many_limits }

fn Search.pick_place(edit self) -> Size {
  claim result < @sequence.size

  if @leeway is some(leeway) { leeway.pick_place(edit @rng) } else { @rng.below(@sequence.size) }
}

// Picks another place, either anywhere or within a short reach.
fn Search.pick_partner(edit self, place: Size) -> Size? {
  require place < @sequence.size
  claim if result is some(other) { other < @sequence.size and other != place }

  reach = if @rng.chance(0.5) and not @keeps_reach_short() {
    @sequence.size
  } else {
    2 << @rng.below(short_reaches)
  }

  if @leeway is some(leeway) {
    return leeway.pick_partner(place, @places_at(place), reach, edit @rng)
  }

  (low, high) = (max(place - reach, 0), min(place + reach, @sequence.size - 1))
  drawn = low + @rng.below(high - low)
  if drawn < place { drawn } else { drawn + 1 }
}

fn Search.pick_culprit(edit self) -> Size {
  proved require @crowding > 0
  claim result < @sequence.size

  proof some_window_is_crowded(@tallies)

  // Each pass forgets a window that isn't crowded, so it can't run out before it finds one that is.
  spec count = @suspects.size
  for forgotten in 0..@suspects.size {
    invariant @suspects.size == count - forgotten
    invariant are_windows(@suspects, @tallies)
    invariant every limit, tally in @tallies { has_crowded(@suspects, limit, tally) }

    window = @suspects.key_at(@rng.below(@suspects.size))
    tally = @tallies[window.limit]
    if tally.is_crowded(window.start) { return tally.pick_culprit(window.start, edit @rng) }
    @suspects.swap_remove(window)
  }

  never
}

// Whether a move would leave each item in a place that it's allowed.
fn Search.is_allowed(edit self, move: Move) -> Bool {
  require move.last < @sequence.size
  claim @steps >= old @steps
  claim if result { @keeps_places(move) }

  if @leeway is none { return true }

  // A reversal trades pairs of items. The outer ones go furthest, so they're likeliest to be
  // stopped.
  pairs = match move.kind {
    :swap => 1
    :reversal => (move.last - move.first + 1) / 2
  }

  for depth in 0..pairs {
    // The items outside the pairs that are left may have their mirror places.
    invariant every place in move.first..move.last + 1 {
      if place < move.first + depth or place > move.last - depth {
        @places_at(place).has(move.first + move.last - place)
      }
    }

    spend(edit @steps, steps_per_pair)
    if not @may_trade(move.first + depth, move.last - depth) { return false }
  }

  true
}

fn Search.may_trade(self, one: Size, other: Size) -> Bool {
  require one < @sequence.size, other < @sequence.size

  @places_at(one).has(other) and @places_at(other).has(one)
}

// The allowed places of the item that's now at this one.
fn Search.places_at(self, place: Size) -> Stretch {
  require place < @sequence.size

  @groups[@sequence[place]].places
}

// Each item that the move shifts is allowed its new place.
spec fn Search.keeps_places(self, move: Move) -> Bool {
  require move.last < @sequence.size

  every place in move.first..move.last + 1 {
    if move.kind is :reversal or place == move.first or place == move.last {
      @groups[@sequence[place]].places.has(move.first + move.last - place)
    }
  }
}
