// Repairs crowded windows by swaps and reversals. It makes each move that leaves the crowding no
// higher, since most of the way to a better sequence is over level ground. When that stops
// helping, it shakes the sequence with a few moves that may make it worse. No move takes an item
// out of its allowed places.

part spread

must not panic

import random
import ../allowed { Stretch }
import ../limits { Limit, Traits }
import ./budget { spend, steps_per_pair, steps_per_pick, steps_per_suspect }
import ./crowding { can_search, crowding_of, forced_crowding, tallies_of }
import ./groups {
  Group, are_free, is_in_place, few_limits_apply, given_sequence, has_ranges, is_sequence_of,
  keeps_ranges,
}
import ./leeway { Leeway }
import ./pace { Target, unevenness }
import ./sizes { max_limits }
import ./tally { Move, MoveKind, Crowding, Starts, Tally, max_crowding, crowding_is_in_a_window }

const swap_chance = 0.4

// A move is far if it goes further than this.
const near = 64

// With more limits than this, a far reversal takes as many steps as thousands of swaps.
const many_limits = 1_000

// The search is stuck once it has gone this many moves, for each pair of an item and a place that
// it could take, without a gain.
const patience = 16
const moves_per_shake = 3

type Window { limit: Size, start: Size }

// `suspects` has every crowded window, and maybe some that have since been mended. `touched` has
// the limits that the current move affects. `leeway` is none if no item has a range. No move can
// take the `crowding` below what's `forced`. If it `stays_near`, no move goes more than 128 places.
type Search {
  groups: [Group],
  leeway: Leeway?,
  stays_near: Bool = false,
  touched: List<Size> = [],
  sequence: List<Size>,
  tallies: List<Tally>,
  suspects: Set<Window>,
  crowding: Crowding,
  forced: Crowding,
  rng: random.Rng,
  steps: Int,
}
  // Every index that's stored is in range, and every total has room.
  claim @sequence.size >= 2 and is_sequence_of(@sequence, @groups)
  claim @sequence.all(group => group < @groups.size)
  claim @groups.all(group => group.limits.all(limit => limit < @tallies.size))
  claim @groups.all(group => group.limits.size <= max_limits)
  claim @touched.size <= 2 * max_limits and @touched.all(limit => limit < @tallies.size)
  claim @tallies.size <= max_limits and @tallies.all(tally => tally.batch_size() == @sequence.size)
  claim @groups.all(group => group.places.last < @sequence.size)
  claim if @leeway is some(leeway) { leeway.batch_size() == @sequence.size }

  // Every item is in a place that it's allowed, and only pins can force any crowding.
  claim is_in_place(@sequence, @groups)
  claim @leeway is not none or are_free(@groups, @sequence.size)
  claim @forced >= 0 and (@forced == 0 or @groups.any(group => group.places.is_pin()))

  // While there's any crowding, a crowded window can be found among the suspects.
  claim @crowding == @tallies.sum(tally => tally.crowding)
  claim are_windows(@suspects, @tallies)
  claim every limit, tally in @tallies { has_crowded(@suspects, limit, tally) }

// A sequence, and the steps that its repairs used.
pub data Repaired { sequence: List<Size>, steps: Int } where steps >= 0

// Returns the best sequence that it finds. It starts from `sequence`, or from the items' given
// order if that keeps the ranges and is less crowded. It stops when nothing is crowded but by pins,
// or after `max_steps`.
pub fn repair(
  take sequence: List<Size>,
  groups: [Group],
  limits: [Limit],
  tail: [Traits],
  seed: Int,
  max_steps: Size,
) -> Repaired {
  proved require can_search(sequence, groups, limits, tail), is_in_place(sequence, groups)
  claim is_sequence_of(result.sequence, groups) and is_in_place(result.sequence, groups)
  claim result.steps >= steps_per_pick * Search.pick_move.calls.size
  claim before Search.run(_, given) { given == max_steps }
  claim before Search.pick_move(_) { steps_per_pick * Search.pick_move.calls.size < max_steps }

  if not has_choice(groups) { return Repaired { sequence, steps: 0 } }

  crowding = crowding_of(sequence, groups, limits, tail)
  if crowding == 0 { return Repaired { sequence, steps: 0 } }

  as_given = given_sequence(groups)
  is_better =
    keeps_ranges(as_given, groups) and crowding_of(as_given, groups, limits, tail) < crowding
  start = if is_better { as_given } else { sequence }
  var search = Search.new(start, groups, limits, tail, seed)
  best = search.run(max_steps)
  Repaired { sequence: best, steps: search.steps }
}

fn has_choice(groups: [Group]) -> Bool { groups.count(group => not group.places.is_pin()) >= 2 }

fn Search.run(edit self, max_steps: Size) -> List<Size> {
  proved require @steps >= 0

  // It starts no move once its steps are used, and doesn't give up before then.
  claim before Search.pick_move(search) { search.steps < max_steps }
  claim before Search.pick_move(_) {
    old @steps + steps_per_pick * Search.pick_move.calls.size < max_steps
  }

  claim @crowding <= @forced or @steps >= max_steps
  claim @steps >= old @steps
  claim @steps >= old @steps + steps_per_pick * Search.pick_move.calls.size
  claim is_sequence_of(result, old @groups) and is_in_place(result, old @groups)

  var best = @sequence, best_crowding = @crowding
  loop {
    decreases max(max_steps - @steps, 0)
    invariant @steps >= old @steps + steps_per_pick * Search.pick_move.calls.size

    @descend(max_steps)
    if @crowding < best_crowding { (best, best_crowding) = (@sequence, @crowding) }
    if not @should_go_on(max_steps) { return best }
    @shake(max_steps)
  }
}

fn Search.should_go_on(self, max_steps: Size) -> Bool { @crowding > @forced and @steps < max_steps }

fn Search.new(
  take sequence: List<Size>,
  groups: [Group],
  limits: [Limit],
  tail: [Traits],
  seed: Int,
) -> Search {
  proved require can_search(sequence, groups, limits, tail) and groups.size >= 2
  proved require is_in_place(sequence, groups), groups.any(group => not group.places.is_pin())
  claim result.steps >= 0 and result.groups == groups

  prove every group in groups { group.limits.size <= max_limits } by {
    few_limits_apply(group.limits, limits.size)
  }

  tallies = tallies_of(sequence, groups, limits, tail)
  var crowding: Crowding = 0, suspects = Set<Window>(), steps = 0
  for limit, tally in tallies {
    invariant 0 <= crowding <= limit * max_crowding

    crowding += tally.crowding
    every_window = Starts { from: 0, to: tally.window_count() }
    note_crowded(edit suspects, edit steps, limit, tally, every_window)
  }

  leeway: Leeway? = if has_ranges(groups, sequence.size) {
    Leeway.new(sequence, groups)
  } else {
    none
  }

  forced = forced_crowding(sequence, groups, limits, tail)
  Search {
    groups,
    leeway,
    sequence,
    tallies,
    suspects,
    crowding,
    forced,
    rng: random.new(seed),
    steps,
  }
}

// Tries moves until nothing is left to mend, it's stuck or it has used `max_steps`.
fn Search.descend(edit self, max_steps: Size) {
  proved require @steps >= 0
  claim @steps >= old @steps
  claim @steps >= old @steps + steps_per_pick * Search.pick_move.calls.size
  claim before Search.pick_move(_) {
    old @steps + steps_per_pick * Search.pick_move.calls.size < max_steps
  }

  pairs = @leeway?.pairs else i128(@sequence.size) * @sequence.size
  var since_gain = 0
  while @should_go_on(max_steps) {
    decreases max_steps - @steps
    invariant @steps >= old @steps + steps_per_pick * Search.pick_move.calls.size

    before = @crowding
    @try_move()
    since_gain = if @crowding < before { 0 } else { since_gain + 1 }
    if since_gain >= pairs * patience { return }
  }
}

fn Search.shake(edit self, max_steps: Size) {
  claim @steps >= old @steps + steps_per_pick * Search.pick_move.calls.size
  claim if old @crowding > old @forced and old @steps < max_steps { @steps > old @steps }

  for round in 0..moves_per_shake {
    invariant @steps >= old @steps + steps_per_pick * Search.pick_move.calls.size
    invariant @steps >= old @steps + round

    if not @should_go_on(max_steps) { return }
    move = @pick_move() else continue
    if not @is_allowed(move) { continue }
    @find_touched(move)
    @apply(move)
  }
}

fn Search.try_move(edit self) {
  require @steps < Size.largest()
  proved require @crowding > 0
  claim @steps >= old @steps + steps_per_pick
  claim Search.pick_move.calls.size == 1

  move = @pick_move() else return
  @find_touched(move)

  // Checking a long reversal's items costs far more than weighing it, so that comes last.
  if @is_no_worse(move) and @is_allowed(move) { @apply(move) }
}

// Half of the moves start at an item that crowds a window. The rest stir the line elsewhere, which
// opens gaps for those items. There's no move if the ranges keep the two items from trading places.
fn Search.pick_move(edit self) -> Move? {
  require @steps < Size.largest()
  proved require @crowding > 0
  claim if result is some(move) { move.last < @sequence.size }
  claim @steps >= old @steps + steps_per_pick
  claim if @leeway is none { @steps == old @steps + steps_per_pick }

  @steps += steps_per_pick
  @move_from(if @rng.chance(0.5) { @pick_culprit() } else { @pick_place() })
}

// Picks a move for the item at `start`, or for any other if that one is pinned.
fn Search.move_from(edit self, start: Size) -> Move? {
  require start < @sequence.size, @steps < Size.largest() + steps_per_pick
  claim if result is some(move) { move.last < @sequence.size }
  claim @steps >= old @steps
  claim if @leeway is none { @steps == old @steps }

  var place = start
  if @leeway is some(leeway) {
    // Pinned groups only cost time when a culprit turns out to be one.
    @steps += budget.lookup_steps(min(leeway.movable_count(), @groups.size))
    if @places_at(place).is_pin() {
      @steps += budget.lookup_steps(@groups.size)
      place = leeway.pick_place(edit @rng)
    }
  }

  other = try @pick_partner(place)
  if @leeway is not none and not @may_trade(place, other) { return none }

  // Each pin may leave something to mend, and a few costly moves would use up the steps for that.
  is_costly = @has_costly_moves() and (other - place).abs() > near
  kind: MoveKind = if is_costly or @rng.chance(swap_chance) { :swap } else { :reversal }
  Move { kind, first: min(place, other), last: max(place, other) }
}

fn Search.has_costly_moves(self) -> Bool { @leeway is not none and @tallies.size > many_limits }

fn Search.pick_place(edit self) -> Size {
  claim result < @sequence.size

  if @leeway is some(leeway) { leeway.pick_place(edit @rng) } else { @rng.below(@sequence.size) }
}

// Picks another place, either anywhere or 2 to 128 places away at most.
fn Search.pick_partner(edit self, place: Size) -> Size? {
  require place < @sequence.size
  claim if result is some(other) { other < @sequence.size and other != place }

  reach = if @rng.chance(0.5) and not @stays_near { @sequence.size } else { 2 << @rng.below(7) }
  if @leeway is some(leeway) {
    return leeway.pick_partner(place, @places_at(place), reach, edit @rng)
  }

  (low, high) = (max(place - reach, 0), min(place + reach, @sequence.size - 1))
  drawn = low + @rng.below(high - low)
  if drawn < place { drawn } else { drawn + 1 }
}

fn Search.pick_culprit(edit self) -> Size {
  proved require @crowding > 0
  claim result < @sequence.size

  proof some_window_is_crowded(@tallies)

  // Each pass forgets a window that isn't crowded, so it can't run out before it finds one that is.
  spec count = @suspects.size
  for forgotten in 0..@suspects.size {
    invariant @suspects.size == count - forgotten
    invariant are_windows(@suspects, @tallies)
    invariant every limit, tally in @tallies { has_crowded(@suspects, limit, tally) }

    window = @suspects.key_at(@rng.below(@suspects.size))
    tally = @tallies[window.limit]
    if tally.is_crowded(window.start) { return tally.pick_culprit(window.start, edit @rng) }
    @suspects.swap_remove(window)
  }

  never
}

// Whether a move would leave each item in a place that it's allowed.
fn Search.is_allowed(edit self, move: Move) -> Bool {
  require move.last < @sequence.size
  claim @steps >= old @steps
  claim if result { @keeps_places(move) }

  if @leeway is none { return true }

  // A reversal trades pairs of items. The outer ones go furthest, so they're likeliest to be
  // stopped.
  pairs = match move.kind {
    :swap => 1
    :reversal => (move.last - move.first + 1) / 2
  }

  for depth in 0..pairs {
    // The items outside the pairs that are left may have their mirror places.
    invariant every place in move.first..move.last + 1 {
      if place < move.first + depth or place > move.last - depth {
        @places_at(place).has(move.first + move.last - place)
      }
    }

    spend(edit @steps, steps_per_pair)
    if not @may_trade(move.first + depth, move.last - depth) { return false }
  }

  true
}

fn Search.may_trade(self, one: Size, other: Size) -> Bool {
  require one < @sequence.size, other < @sequence.size

  @places_at(one).has(other) and @places_at(other).has(one)
}

// The allowed places of the item that's now at this one.
fn Search.places_at(self, place: Size) -> Stretch {
  require place < @sequence.size

  @groups[@sequence[place]].places
}

// Sets `touched` to the limits whose items the move shifts.
fn Search.find_touched(edit self, move: Move) {
  require move.last < @sequence.size
  claim @steps >= old @steps

  @touched.clear()
  match move.kind {
    :swap => {
      @touched.extend(@groups[@sequence[move.first]].limits)
      @touched.extend(@groups[@sequence[move.last]].limits)
    }
    :reversal => for limit in 0..@tallies.size {
      invariant @touched.size == limit and @touched.all(other => other < @tallies.size)

      @touched.push(limit)
    }
  }

  spend(edit @steps, @touched.size)
  @touched.retain(limit => @tallies[limit].is_touched_by(move))
}

fn Search.is_no_worse(edit self, move: Move) -> Bool {
  require move.last < @sequence.size
  claim @steps >= old @steps

  // `unseen` is the most that the limits not yet looked at could win back.
  var change: Crowding = 0, unseen = @touched.sum(limit => @tallies[limit].crowding)
  for done, limit in @touched {
    invariant change.abs() <= done * max_crowding
    invariant -done * max_crowding <= unseen <= @touched.size * max_crowding

    tally = @tallies[limit]
    spend(edit @steps, budget.weighing_steps(move, tally.width))
    change += tally.change(move)
    unseen -= tally.crowding
    if change > unseen { return false }
  }

  true
}

fn Search.apply(edit self, move: Move) {
  require move.last < @sequence.size
  proved require @keeps_places(move)
  claim @steps >= old @steps

  for at in 0..@touched.size {
    invariant @steps >= old @steps
    invariant @tallies.size == old @tallies.size
      and @tallies.all(tally => tally.batch_size() == @sequence.size)
    invariant @crowding == @tallies.sum(tally => tally.crowding)
    invariant are_windows(@suspects, @tallies)
    invariant every limit, tally in @tallies { has_crowded(@suspects, limit, tally) }

    proof sum_bounds(@tallies, tally => tally.crowding, 0, max_crowding)
    limit = @touched[at]
    edit tally = @tallies[limit]
    spend(edit @steps, budget.shifting_steps(move))
    @crowding -= tally.crowding
    tally.apply(move)
    @crowding += tally.crowding
    proof crowding_is_in_a_window(tally)
    if tally.crowding == 0 { continue }
    (left, right) = tally.edges(move)
    note_crowded(edit @suspects, edit @steps, limit, tally, left)
    note_crowded(edit @suspects, edit @steps, limit, tally, tally.mirrored(move))
    note_crowded(edit @suspects, edit @steps, limit, tally, right)
  }

  // A long reversal takes time even if it touches no limit.
  if move.kind is :reversal { spend(edit @steps, budget.shifting_steps(move)) }
  move.apply_to(edit @sequence)
}

fn note_crowded(
  edit suspects: Set<Window>,
  edit steps: Int,
  limit: Size,
  tally: Tally,
  starts: Starts,
) {
  require starts.to <= starts.from or (0 <= starts.from and starts.to <= tally.window_count())
  claim steps >= old steps
  claim every window: Window {
    suspects.has(window)
      == ((old suspects).has(window)
        or (window.limit == limit and starts.has(window.start) and tally.is_over(window.start)))
  }

  if starts.to <= starts.from { return }
  spend(edit steps, starts.to - starts.from)
  for start in starts.from..starts.to {
    invariant every window: Window {
      suspects.has(window)
        == ((old suspects).has(window)
          or (window.limit == limit
            and starts.from <= window.start < start
            and tally.is_over(window.start)))
    }

    if tally.is_crowded(start) {
      spend(edit steps, steps_per_suspect)
      suspects.add(Window { limit, start })
    }
  }
}

// The claims above are written in these terms, which are never compiled.

// Each item that the move shifts is allowed its new place.
spec fn Search.keeps_places(self, move: Move) -> Bool {
  require move.last < @sequence.size

  every place in move.first..move.last + 1 {
    if move.kind is :reversal or place == move.first or place == move.last {
      @groups[@sequence[place]].places.has(move.first + move.last - place)
    }
  }
}

spec fn are_windows(suspects: Set<Window>, tallies: [Tally]) -> Bool {
  every window in suspects {
    window.limit < tallies.size and window.start < tallies[window.limit].window_count()
  }
}

// Each of one limit's crowded windows is a suspect.
spec fn has_crowded(suspects: Set<Window>, limit: Size, tally: Tally) -> Bool {
  every start in 0..tally.window_count() {
    if tally.is_over(start) { suspects.has(Window { limit, start }) }
  }
}

proof fn some_window_is_crowded(tallies: [Tally]) {
  require tallies.sum(tally => tally.crowding) > 0
  claim any tally in tallies {
    any start in 0..tally.window_count() { tally.is_over(start) }
  }

  if tallies.first_where(tally => tally.crowding > 0) is some(tally) {
    crowding_is_in_a_window(tally)
  }
}
