// Spreads each trait over the whole batch, by the same swaps and reversals that repair it. It makes
// each move that leaves the sequence neither more crowded nor less even.

part of repair

// A round has this many moves, and more for each item. It's the last if it takes less than
// `least_gain_per_item` off the traits' unevenness.
const moves_per_round = 5_000
const round_moves_per_item = 10
const least_gain_per_item = 0.002

// Weighing a move takes time for each place between its ends. So a far one is dropped unless it
// helps at a sample of those places.
const sample_size = 4

// Returns a sequence that's no more crowded than `repaired`. It repairs `paced` with the steps that
// are left, starts from that if it's the better one, and then smooths it.
pub fn spread(
  take paced: List<Size>,
  repaired: Repaired,
  groups: [Group],
  limits: [Limit],
  tail: [Traits],
  targets: [Target?],
  seed: Int,
  max_steps: Size,
) -> List<Size> {
  proved require can_search(paced, groups, limits, tail), is_in_place(paced, groups)
  proved require can_search(repaired.sequence, groups, limits, tail)
  proved require is_in_place(repaired.sequence, groups)
  proved require targets.size == limits.size
  claim is_sequence_of(result, groups) and is_in_place(result, groups)
  claim before Search.try_smoothing(search, _) { search.steps < max_steps / 4 }
  claim before Search.pick_move(_) {
    repaired.steps + steps_per_pick * Search.pick_move.calls.size < max_steps
  }

  if not has_choice(groups) { return repaired.sequence }

  set_up_steps = budget.set_up_steps(paced.size, limits.size)
  most_crowding = crowding_of(repaired.sequence, groups, limits, tail)
  var start = paced, crowding = crowding_of(start, groups, limits, tail)
  if crowding > most_crowding and repaired.steps + set_up_steps < max_steps {
    // It doesn't go on once it's stuck, since there's a sequence to fall back on.
    var repairs = Search.new(start, groups, limits, tail, seed, :paced_repairs)
    repairs.descend(max_steps - repaired.steps)
    (start, crowding) = (repairs.sequence, repairs.crowding)
  }

  // With narrow ranges, the usual sequence can be the more even one.
  is_ranged = has_ranges(groups, start.size)
  is_less_even = is_ranged
    and unevenness(start, groups, targets) > unevenness(repaired.sequence, groups, targets)
  if crowding > most_crowding or (crowding == most_crowding and is_less_even) {
    (start, crowding) = (repaired.sequence, most_crowding)
  }

  // So can the given one, if there are more different ranges than the course has marks.
  if is_ranged {
    as_given = given_sequence(groups)
    is_better = keeps_ranges(as_given, groups)
      and unevenness(as_given, groups, targets) < unevenness(start, groups, targets)
      and crowding_of(as_given, groups, limits, tail) <= crowding
    if is_better { start = as_given }
  }

  smoothing_steps = budget.smoothing_steps(max_steps)
  if set_up_steps >= smoothing_steps { return start }
  var search = Search.new(start, groups, limits, tail, seed, :smoothing)
  search.smooth(targets, smoothing_steps)
  search.sequence
}

// Tries moves until a round gains next to nothing, or it has used `max_steps`.
fn Search.smooth(edit self, targets: [Target?], max_steps: Size) {
  proved require targets.size == @tallies.size
  claim before Search.try_smoothing(search, _) { search.steps < max_steps }

  size = @sequence.size
  loop {
    decreases max(max_steps - @steps, 0)

    var gain = 0.0
    for _ in 0..moves_per_round + round_moves_per_item * size {
      if @steps >= max_steps { return }
      gain += @try_smoothing(targets)
    }

    if gain < least_gain_per_item * F64(size) { return }
  }
}

// Returns what it took off the traits' unevenness.
fn Search.try_smoothing(edit self, targets: [Target?]) -> F64 {
  require @steps < Size.largest()
  proved require targets.size == @tallies.size
  claim @steps >= old @steps + steps_per_pick

  @steps += steps_per_pick
  move = @move_from(@pick_place()) else return 0.0
  @find_touched(move)
  if is_far(move.distance()) and @sampled_evening(move, targets) <= 0.0 { return 0.0 }
  if not @is_no_worse(move) { return 0.0 }

  gain = @evening(move, targets)
  if gain < 0.0 or not @is_allowed(move) { return 0.0 }
  @apply(move)
  gain
}

fn Search.evening(edit self, move: Move, targets: [Target?]) -> F64 {
  require move.last < @sequence.size
  proved require targets.size == @tallies.size
  claim @steps >= old @steps

  steps = budget.evening_steps(move)
  var gain = 0.0
  for limit in @touched {
    target = targets[limit] else continue
    spend(edit @steps, steps)
    gain += target.weight * @tallies[limit].evening(move, target.rate)
  }

  gain
}

fn Search.sampled_evening(edit self, move: Move, targets: [Target?]) -> F64 {
  require move.last < @sequence.size
  proved require targets.size == @tallies.size
  claim @steps >= old @steps

  var gain = 0.0
  for _ in 0..sample_size {
    place = move.first + @rng.below(move.distance())
    spend(edit @steps, budget.sampling_steps(@touched.size))
    for limit in @touched {
      target = targets[limit] else continue
      gain += target.weight * @tallies[limit].evening_at(place, move, target.rate)
    }
  }

  gain
}
