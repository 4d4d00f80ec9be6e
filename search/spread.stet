// Spreads each trait over the whole batch, by the same swaps and reversals that repair it. It makes
// each move that leaves the sequence neither more crowded nor less even.

part of repair

// A round has this many moves, and more for each item. It's the last if it takes less than
// `least_gain_per_item` off the traits' unevenness.
const moves_per_round = 5_000
const round_moves_per_item = 10
const least_gain_per_item = 0.002

// Weighing a move takes time for each place between its ends. So a far one is dropped unless it
// helps at a sample of those places.
const sample_size = 4

// A sequence that smoothing could start from.
type Start { sequence: List<Size>, crowding: Crowding }

// Returns a sequence that's no more crowded than `repaired`, which is the usual one. If `paced` is
// more crowded, it's repaired with the steps that are left. Then the best start is smoothed.
pub fn spread(
  take paced: List<Size>,
  take repaired: Repaired,
  groups: [Group],
  limits: [Limit],
  tail: [Traits],
  targets: [Target?],
  seed: Int,
  max_steps: Size,
) -> List<Size> {
  proved require can_search(paced, groups, limits, tail), is_in_place(paced, groups)
  proved require can_search(repaired.sequence, groups, limits, tail)
  proved require is_in_place(repaired.sequence, groups)
  proved require targets.size == limits.size
  claim is_sequence_of(result, groups) and is_in_place(result, groups)
  claim before Search.try_smoothing(search, _) { search.steps < max_steps / 4 }
  claim before Search.pick_move(_) {
    repaired.steps + steps_per_pick * Search.pick_move.calls.size < max_steps
  }

  if not has_choice(groups) { return repaired.sequence }

  set_up_steps = budget.set_up_steps(paced.size, limits.size)
  steps_left = max_steps - repaired.steps
  usual = Start.new(take repaired.sequence, groups, limits, tail)
  var by_pace = Start.new(paced, groups, limits, tail)
  if by_pace.crowding > usual.crowding and set_up_steps < steps_left {
    // It doesn't go on once it's stuck, since there's a sequence to fall back on.
    var repairs = Search.new(by_pace.sequence, groups, limits, tail, seed, :paced_repairs)
    repairs.descend(steps_left)
    by_pace = Start { sequence: repairs.sequence, crowding: repairs.crowding }
  }

  start = best_start(by_pace, usual, groups, limits, tail, targets)
  smoothing_steps = budget.smoothing_steps(max_steps)
  if set_up_steps >= smoothing_steps { return start }
  var search = Search.new(start, groups, limits, tail, seed, :smoothing)
  search.smooth(targets, smoothing_steps)
  search.sequence
}

fn Start.new(take sequence: List<Size>, groups: [Group], limits: [Limit], tail: [Traits]) -> Start {
  proved require can_search(sequence, groups, limits, tail) and groups.size >= 2
  claim result.sequence == sequence

  crowding = crowding_of(sequence, groups, limits, tail)
  Start { sequence, crowding }
}

// Of the paced, the usual and the given sequence, the least crowded wins. If there are ranges, a
// tie goes to the most even. Any other tie goes to the first of the three.
//
// Without ranges, the paced one is taken to be the most even. But narrow ranges can leave the usual
// one more even, and the given one can be if there are more ranges than the course has marks.
fn best_start(
  take paced: Start,
  take usual: Start,
  groups: [Group],
  limits: [Limit],
  tail: [Traits],
  targets: [Target?],
) -> List<Size> {
  proved require can_search(paced.sequence, groups, limits, tail),
    is_in_place(paced.sequence, groups)
  proved require can_search(usual.sequence, groups, limits, tail),
    is_in_place(usual.sequence, groups)
  proved require targets.size == limits.size, groups.size >= 2
  claim is_sequence_of(result, groups) and is_in_place(result, groups)

  is_ranged = has_ranges(groups, paced.sequence.size)
  does_usual_win = if usual.crowding == paced.crowding {
    is_ranged and is_more_even(usual.sequence, paced.sequence, groups, targets)
  } else {
    usual.crowding < paced.crowding
  }

  best = if does_usual_win { usual } else { paced }

  // The given one is never less crowded than the usual one, whose repairs would have started from
  // it. So it can only win a tie, and its crowding, which is slow to work out, is looked at last.
  if is_ranged
      and given_in_place(groups) is some(given)
      and is_more_even(given, best.sequence, groups, targets)
      and crowding_of(given, groups, limits, tail) <= best.crowding {
    return given
  }

  best.sequence
}

// Tries moves until a round gains next to nothing, or it has used `max_steps`.
fn Search.smooth(edit self, targets: [Target?], max_steps: Size) {
  proved require targets.size == @tallies.size
  claim before Search.try_smoothing(search, _) { search.steps < max_steps }

  size = @sequence.size
  loop {
    decreases max(max_steps - @steps, 0)

    var gain = 0.0
    for _ in 0..moves_per_round + round_moves_per_item * size {
      if @steps >= max_steps { return }
      gain += @try_smoothing(targets)
    }

    if gain < least_gain_per_item * F64(size) { return }
  }
}

// Returns what it took off the traits' unevenness.
fn Search.try_smoothing(edit self, targets: [Target?]) -> F64 {
  require @steps < Size.largest()
  proved require targets.size == @tallies.size
  claim @steps >= old @steps + steps_per_pick

  @steps += steps_per_pick
  move = @move_from(@pick_place()) else return 0.0
  @find_touched(move)
  if is_far(move.distance()) and @sampled_evening(move, targets) <= 0.0 { return 0.0 }
  if not @is_no_worse(move) { return 0.0 }

  gain = @evening(move, targets)
  if gain < 0.0 or not @is_allowed(move) { return 0.0 }
  @apply(move)
  gain
}

fn Search.evening(edit self, move: Move, targets: [Target?]) -> F64 {
  require move.last < @sequence.size
  proved require targets.size == @tallies.size
  claim @steps >= old @steps

  steps = budget.evening_steps(move)
  var gain = 0.0
  for limit in @touched {
    target = targets[limit] else continue
    spend(edit @steps, steps)
    gain += target.weight * @tallies[limit].evening(move, target.rate)
  }

  gain
}

fn Search.sampled_evening(edit self, move: Move, targets: [Target?]) -> F64 {
  require move.last < @sequence.size
  proved require targets.size == @tallies.size
  claim @steps >= old @steps

  var gain = 0.0
  for _ in 0..sample_size {
    place = move.first + @rng.below(move.distance())
    spend(edit @steps, budget.sampling_steps(@touched.size))
    for limit in @touched {
      target = targets[limit] else continue
      gain += target.weight * @tallies[limit].evening_at(place, move, target.rate)
    }
  }

  gain
}
