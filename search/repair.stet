// Repairs crowded windows by swaps and reversals. It makes each move that leaves the penalty no
// higher, since most of the way to a better sequence is over level ground. When that stops
// helping, it shakes the sequence with a few moves that may make it worse.

import random
import ../limits { Limit, Traits }
import ./groups { Group }
import ./tally { Move, MoveKind, Penalty, Starts, Tally }

const swap_share = 0.4

// The search is stuck once it has gone this many moves, for each pair of places, without a gain.
const patience = 16
const moves_per_shake = 3

// Choosing a move takes about as long as looking at this many windows.
const steps_per_pick = 20

// Shifting counts is vectorized, so this many take as long as one window.
const counts_per_step = 8

type Window { limit: Size, start: Size }

// `suspects` has every crowded window, and maybe some that have since been mended. `touched` has
// the limits that the current move affects.
type Search {
  groups: [Group],
  touched: List<Size> = [],
  sequence: List<Size>,
  tallies: List<Tally>,
  suspects: Set<Window> = Set(),
  penalty: Penalty,
  rng: random.Rng,
  steps: Int = 0,
}

// Returns the best sequence that it finds. It stops when nothing is crowded, or after `max_steps`.
pub fn repair(
  take sequence: List<Size>,
  groups: [Group],
  limits: [Limit],
  tail: [Traits],
  seed: Int,
  max_steps: Size,
) -> List<Size> {
  claim before Search.run(_, given) { given == max_steps }
  claim before Search.pick_move(_) { steps_per_pick * Search.pick_move.calls.size < max_steps }

  if groups.size < 2 { return sequence }

  var search = Search.new(sequence, groups, limits, tail, seed)
  search.run(max_steps)
}

fn Search.run(edit self, max_steps: Size) -> List<Size> {
  // It starts no move once its steps are used, and doesn't give up before then.
  claim before Search.pick_move(search) { search.steps < max_steps }
  claim before Search.pick_move(_) {
    old @steps + steps_per_pick * Search.pick_move.calls.size < max_steps
  }

  claim @penalty <= 0 or @steps >= max_steps

  var best = @sequence, best_penalty = @penalty
  loop {
    decreases max(max_steps - @steps, 0)
    invariant @steps >= old @steps + steps_per_pick * Search.pick_move.calls.size

    @descend(max_steps)
    if @penalty < best_penalty { (best, best_penalty) = (@sequence, @penalty) }
    if not @should_go_on(max_steps) { return best }
    @shake(max_steps)
  }
}

fn Search.should_go_on(self, max_steps: Size) -> Bool { @penalty > 0 and @steps < max_steps }

fn Search.new(
  take sequence: List<Size>,
  groups: [Group],
  limits: [Limit],
  tail: [Traits],
  seed: Int,
) -> Search {
  claim result.steps >= 0

  var places_with = List.filled(limits.size, List<Size>())
  for place, group in sequence {
    for limit in groups[group].limits { places_with[limit].push(place) }
  }

  tallies = List.filled_by(limits.size, limit => {
    var has_trait = List.filled(sequence.size, false)
    for place in places_with[limit] { has_trait[place] = true }
    Tally.new(limits[limit], tail, has_trait)
  })

  penalty = tallies.sum(tally => tally.penalty)
  var search = Search { groups, sequence, tallies, penalty, rng: random.new(seed) }
  for limit in 0..limits.size {
    search.note_crowded(limit, Starts { from: 0, to: search.tallies[limit].window_count() })
  }

  search
}

// Tries moves until nothing is crowded, it's stuck or it has used `max_steps`.
fn Search.descend(edit self, max_steps: Size) {
  claim @steps >= old @steps + steps_per_pick * Search.pick_move.calls.size

  var since_gain = 0
  while @should_go_on(max_steps) {
    decreases max_steps - @steps
    invariant @steps >= old @steps + steps_per_pick * Search.pick_move.calls.size

    before = @penalty
    @try_move()
    since_gain = if @penalty < before { 0 } else { since_gain + 1 }
    if since_gain >= i128(@sequence.size) * @sequence.size * patience { return }
  }
}

fn Search.shake(edit self, max_steps: Size) {
  claim @steps >= old @steps + steps_per_pick * Search.pick_move.calls.size
  claim if (old self).should_go_on(max_steps) { @steps > old @steps }

  for round in 0..moves_per_shake {
    invariant @steps >= old @steps + steps_per_pick * Search.pick_move.calls.size
    invariant @steps >= old @steps + round

    if not @should_go_on(max_steps) { return }
    move = @pick_move()
    @find_touched(move)
    @apply(move)
  }
}

fn Search.try_move(edit self) {
  claim @steps >= old @steps + steps_per_pick
  claim Search.pick_move.calls.size == 1

  move = @pick_move()
  @find_touched(move)
  if @is_no_worse(move) { @apply(move) }
}

// Half of the moves start at an item that crowds a window. The rest stir the line elsewhere, which
// opens gaps for those items.
fn Search.pick_move(edit self) -> Move {
  claim @steps == old @steps + steps_per_pick

  @steps += steps_per_pick
  place = if @rng.chance(0.5) { @pick_culprit() } else { @rng.below(@sequence.size) }
  other = @pick_partner(place)
  kind: MoveKind = if @rng.chance(swap_share) { :swap } else { :reversal }
  Move { kind, first: min(place, other), last: max(place, other) }
}

// Picks another place, either anywhere or 2 to 128 places away at most.
fn Search.pick_partner(edit self, place: Size) -> Size {
  reach = if @rng.chance(0.5) { @sequence.size } else { 2 << @rng.below(7) }
  (low, high) = (max(place - reach, 0), min(place + reach, @sequence.size - 1))
  drawn = low + @rng.below(high - low)
  if drawn < place { drawn } else { drawn + 1 }
}

fn Search.pick_culprit(edit self) -> Size {
  loop {
    decreases @suspects.size

    window = @suspects.key_at(@rng.below(@suspects.size))
    tally = @tallies[window.limit]
    if tally.is_crowded(window.start) { return tally.pick_culprit(window.start, edit @rng) }
    @suspects.swap_remove(window)
  }
}

// Sets `touched` to the limits whose items the move shifts.
fn Search.find_touched(edit self, move: Move) {
  claim @steps >= old @steps

  @touched.clear()
  match move.kind {
    :swap => {
      @touched.extend(@groups[@sequence[move.first]].limits)
      @touched.extend(@groups[@sequence[move.last]].limits)
    }
    :reversal => for limit in 0..@tallies.size { @touched.push(limit) }
  }

  @steps += @touched.size
  @touched.retain(limit => @tallies[limit].is_touched_by(move))
}

fn Search.is_no_worse(edit self, move: Move) -> Bool {
  claim @steps >= old @steps

  // `unseen` is the most that the limits not yet looked at could win back.
  var change: Penalty = 0, unseen = @touched.sum(limit => @tallies[limit].penalty)
  for limit in @touched {
    tally = @tallies[limit]
    @steps += 2 * min(tally.width, move.last - move.first)
    change += tally.change(move)
    unseen -= tally.penalty
    if change > unseen { return false }
  }

  true
}

fn Search.apply(edit self, move: Move) {
  claim @steps >= old @steps

  distance = move.last - move.first
  for at in 0..@touched.size {
    limit = @touched[at]
    edit tally = @tallies[limit]
    @steps += distance / counts_per_step
    @penalty -= tally.penalty
    tally.apply(move)
    @penalty += tally.penalty
    if tally.penalty == 0 { continue }
    (left, right) = tally.edges(move)
    for starts in [left, tally.mirrored(move), right] { @note_crowded(limit, starts) }
  }

  // A long reversal takes time even if it touches no limit.
  if move.kind is :reversal { @steps += distance / counts_per_step }
  move.apply_to(edit @sequence)
}

fn Search.note_crowded(edit self, limit: Size, starts: Starts) {
  claim @steps >= old @steps

  for start in starts.from..starts.to {
    @steps += 1
    if @tallies[limit].is_crowded(start) { @suspects.add(Window { limit, start }) }
  }
}
