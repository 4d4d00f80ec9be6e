// Repairs crowded windows by swaps and reversals. It makes each move that leaves the crowding no
// higher, since most of the way to a better sequence is over level ground. When that stops
// helping, it shakes the sequence with a few moves that may make it worse. No move takes an item
// out of its allowed places.

part state, moves, spread

must not panic

import random
import ../allowed { Stretch }
import ../limits { Limit, Traits }
import ./budget { spend, steps_per_pair, steps_per_pick, steps_per_suspect }
import ./crowding { can_search, crowding_of, forced_crowding, tallies_of }
import ./groups {
  Group, are_free, is_in_place, few_limits_apply, given_in_place, has_ranges, is_sequence_of,
}
import ./leeway { Leeway }
import ./pace { Target, is_more_even }
import ./sizes { max_limits }
import ./tally { Move, MoveKind, Crowding, Starts, Tally, max_crowding, crowding_is_in_a_window }

// The search is stuck once it has gone this many moves, for each pair of an item and a place that
// it could take, without a gain.
const patience = 16
const moves_per_shake = 3

// A sequence, and the steps that its repairs used.
pub data Repaired { sequence: List<Size>, steps: Int } where steps >= 0

// Returns the best sequence that it finds. It starts from `sequence`, or from the items' given
// order if that keeps the ranges and is less crowded. It stops when nothing is crowded but by pins,
// or after `max_steps`.
pub fn repair(
  take sequence: List<Size>,
  groups: [Group],
  limits: [Limit],
  tail: [Traits],
  seed: Int,
  max_steps: Size,
) -> Repaired {
  proved require can_search(sequence, groups, limits, tail), is_in_place(sequence, groups)
  claim is_sequence_of(result.sequence, groups) and is_in_place(result.sequence, groups)
  claim result.steps >= steps_per_pick * Search.pick_move.calls.size
  claim before Search.run(_, given) { given == max_steps }
  claim before Search.pick_move(_) { steps_per_pick * Search.pick_move.calls.size < max_steps }

  if not has_choice(groups) { return Repaired { sequence, steps: 0 } }

  crowding = crowding_of(sequence, groups, limits, tail)
  if crowding == 0 { return Repaired { sequence, steps: 0 } }

  start = match given_in_place(groups) {
    some(given) if crowding_of(given, groups, limits, tail) < crowding => given
    else => sequence
  }

  var search = Search.new(start, groups, limits, tail, seed)
  best = search.run(max_steps)
  Repaired { sequence: best, steps: search.steps }
}

fn has_choice(groups: [Group]) -> Bool { groups.count(group => not group.places.is_pin()) >= 2 }

fn Search.run(edit self, max_steps: Size) -> List<Size> {
  proved require @steps >= 0

  // It starts no move once its steps are used, and doesn't give up before then.
  claim before Search.pick_move(search) { search.steps < max_steps }
  claim before Search.pick_move(_) {
    old @steps + steps_per_pick * Search.pick_move.calls.size < max_steps
  }

  claim @crowding <= @forced or @steps >= max_steps
  claim @steps >= old @steps
  claim @steps >= old @steps + steps_per_pick * Search.pick_move.calls.size
  claim is_sequence_of(result, old @groups) and is_in_place(result, old @groups)

  var best = @sequence, best_crowding = @crowding
  loop {
    decreases max(max_steps - @steps, 0)
    invariant @steps >= old @steps + steps_per_pick * Search.pick_move.calls.size

    @descend(max_steps)
    if @crowding < best_crowding { (best, best_crowding) = (@sequence, @crowding) }
    if not @should_go_on(max_steps) { return best }
    @shake(max_steps)
  }
}

fn Search.should_go_on(self, max_steps: Size) -> Bool { @crowding > @forced and @steps < max_steps }

// Tries moves until nothing is left to mend, it's stuck or it has used `max_steps`.
fn Search.descend(edit self, max_steps: Size) {
  proved require @steps >= 0
  claim @steps >= old @steps
  claim @steps >= old @steps + steps_per_pick * Search.pick_move.calls.size
  claim before Search.pick_move(_) {
    old @steps + steps_per_pick * Search.pick_move.calls.size < max_steps
  }

  pairs = @leeway?.pairs else i128(@sequence.size) * @sequence.size
  var since_gain = 0
  while @should_go_on(max_steps) {
    decreases max_steps - @steps
    invariant @steps >= old @steps + steps_per_pick * Search.pick_move.calls.size

    before = @crowding
    @try_move()
    since_gain = if @crowding < before { 0 } else { since_gain + 1 }
    if since_gain >= pairs * patience { return }
  }
}

fn Search.shake(edit self, max_steps: Size) {
  claim @steps >= old @steps + steps_per_pick * Search.pick_move.calls.size
  claim if old @crowding > old @forced and old @steps < max_steps { @steps > old @steps }

  for round in 0..moves_per_shake {
    invariant @steps >= old @steps + steps_per_pick * Search.pick_move.calls.size
    invariant @steps >= old @steps + round

    if not @should_go_on(max_steps) { return }
    move = @pick_move() else continue
    if not @is_allowed(move) { continue }
    @find_touched(move)
    @apply(move)
  }
}

fn Search.try_move(edit self) {
  require @steps < Size.largest()
  proved require @crowding > 0
  claim @steps >= old @steps + steps_per_pick
  claim Search.pick_move.calls.size == 1

  move = @pick_move() else return
  @find_touched(move)

  // Checking a long reversal's items costs far more than weighing it, so that comes last.
  if @is_no_worse(move) and @is_allowed(move) { @apply(move) }
}
