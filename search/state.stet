// A search's state, and how a move is weighed and made without counting afresh.

part of repair

// What a search is for, which decides the moves that it picks.
type Job = usual_repairs | paced_repairs | smoothing

type Window { limit: Size, start: Size }

// `suspects` has every crowded window, and maybe some that have since been mended. `touched` has
// the limits that the current move affects. `leeway` is none if no item has a range. No move can
// take the `crowding` below what's `forced`.
type Search {
  job: Job,
  groups: [Group],
  leeway: Leeway?,
  touched: List<Size> = [],
  sequence: List<Size>,
  tallies: List<Tally>,
  suspects: Set<Window>,
  crowding: Crowding,
  forced: Crowding,
  rng: random.Rng,
  steps: Int,
}
  // Every index that's stored is in range, and every total has room.
  claim @sequence.size >= 2 and is_sequence_of(@sequence, @groups)
  claim @sequence.all(group => group < @groups.size)
  claim @groups.all(group => group.limits.all(limit => limit < @tallies.size))
  claim @groups.all(group => group.limits.size <= max_limits)
  claim @touched.size <= 2 * max_limits and @touched.all(limit => limit < @tallies.size)
  claim @tallies.size <= max_limits and @tallies.all(tally => tally.batch_size() == @sequence.size)
  claim @groups.all(group => group.places.last < @sequence.size)
  claim if @leeway is some(leeway) { leeway.batch_size() == @sequence.size }

  // Every item is in a place that it's allowed, and only pins can force any crowding.
  claim is_in_place(@sequence, @groups)
  claim @leeway is not none or are_free(@groups, @sequence.size)
  claim @forced >= 0 and (@forced == 0 or @groups.any(group => group.places.is_pin()))

  // While there's any crowding, a crowded window can be found among the suspects.
  claim @crowding == @tallies.sum(tally => tally.crowding)
  claim are_windows(@suspects, @tallies)
  claim every limit, tally in @tallies { has_crowded(@suspects, limit, tally) }

fn Search.new(
  take sequence: List<Size>,
  groups: [Group],
  limits: [Limit],
  tail: [Traits],
  seed: Int,
  job: Job = :usual_repairs,
) -> Search {
  proved require can_search(sequence, groups, limits, tail) and groups.size >= 2
  proved require is_in_place(sequence, groups), groups.any(group => not group.places.is_pin())
  claim result.steps >= 0 and result.groups == groups

  prove every group in groups { group.limits.size <= max_limits } by {
    few_limits_apply(group.limits, limits.size)
  }

  tallies = tallies_of(sequence, groups, limits, tail)
  var crowding: Crowding = 0, suspects = Set<Window>(), steps = 0
  for limit, tally in tallies {
    invariant 0 <= crowding <= limit * max_crowding

    crowding += tally.crowding
    every_window = Starts { from: 0, to: tally.window_count() }
    note_crowded(edit suspects, edit steps, limit, tally, every_window)
  }

  leeway: Leeway? = if has_ranges(groups, sequence.size) {
    Leeway.new(sequence, groups)
  } else {
    none
  }

  forced = forced_crowding(sequence, groups, limits, tail)
  Search {
    job,
    groups,
    leeway,
    sequence,
    tallies,
    suspects,
    crowding,
    forced,
    rng: random.new(seed),
    steps,
  }
}

// Sets `touched` to the limits whose items the move shifts.
fn Search.find_touched(edit self, move: Move) {
  require move.last < @sequence.size
  claim @steps >= old @steps

  @touched.clear()
  match move.kind {
    :swap => {
      @touched.extend(@groups[@sequence[move.first]].limits)
      @touched.extend(@groups[@sequence[move.last]].limits)
    }
    :reversal => for limit in 0..@tallies.size {
      invariant @touched.size == limit and @touched.all(other => other < @tallies.size)

      @touched.push(limit)
    }
  }

  spend(edit @steps, @touched.size)
  @touched.retain(limit => @tallies[limit].is_touched_by(move))
}

fn Search.is_no_worse(edit self, move: Move) -> Bool {
  require move.last < @sequence.size
  claim @steps >= old @steps

  // `unseen` is the most that the limits not yet looked at could win back.
  var change: Crowding = 0, unseen = @touched.sum(limit => @tallies[limit].crowding)
  for done, limit in @touched {
    invariant change.abs() <= done * max_crowding
    invariant -done * max_crowding <= unseen <= @touched.size * max_crowding

    tally = @tallies[limit]
    spend(edit @steps, budget.weighing_steps(move, tally.width))
    change += tally.change(move)
    unseen -= tally.crowding
    if change > unseen { return false }
  }

  true
}

fn Search.apply(edit self, move: Move) {
  require move.last < @sequence.size
  proved require @keeps_places(move)
  claim @steps >= old @steps

  for at in 0..@touched.size {
    invariant @steps >= old @steps
    invariant @tallies.size == old @tallies.size
      and @tallies.all(tally => tally.batch_size() == @sequence.size)
    invariant @crowding == @tallies.sum(tally => tally.crowding)
    invariant are_windows(@suspects, @tallies)
    invariant every limit, tally in @tallies { has_crowded(@suspects, limit, tally) }

    proof sum_bounds(@tallies, tally => tally.crowding, 0, max_crowding)
    limit = @touched[at]
    edit tally = @tallies[limit]
    spend(edit @steps, budget.shifting_steps(move))
    @crowding -= tally.crowding
    tally.apply(move)
    @crowding += tally.crowding
    proof crowding_is_in_a_window(tally)
    if tally.crowding == 0 { continue }
    (left, right) = tally.edges(move)
    note_crowded(edit @suspects, edit @steps, limit, tally, left)
    note_crowded(edit @suspects, edit @steps, limit, tally, tally.mirrored(move))
    note_crowded(edit @suspects, edit @steps, limit, tally, right)
  }

  // A long reversal takes time even if it touches no limit.
  if move.kind is :reversal { spend(edit @steps, budget.shifting_steps(move)) }
  move.apply_to(edit @sequence)
}

fn note_crowded(
  edit suspects: Set<Window>,
  edit steps: Int,
  limit: Size,
  tally: Tally,
  starts: Starts,
) {
  require starts.to <= starts.from or (0 <= starts.from and starts.to <= tally.window_count())
  claim steps >= old steps
  claim every window: Window {
    suspects.has(window)
      == ((old suspects).has(window)
        or (window.limit == limit and starts.has(window.start) and tally.is_over(window.start)))
  }

  if starts.to <= starts.from { return }
  spend(edit steps, starts.to - starts.from)
  for start in starts.from..starts.to {
    invariant every window: Window {
      suspects.has(window)
        == ((old suspects).has(window)
          or (window.limit == limit
            and starts.from <= window.start < start
            and tally.is_over(window.start)))
    }

    if tally.is_crowded(start) {
      spend(edit steps, steps_per_suspect)
      suspects.add(Window { limit, start })
    }
  }
}

// The claims above are written in these terms, which are never compiled.

spec fn are_windows(suspects: Set<Window>, tallies: [Tally]) -> Bool {
  every window in suspects {
    window.limit < tallies.size and window.start < tallies[window.limit].window_count()
  }
}

// Each of one limit's crowded windows is a suspect.
spec fn has_crowded(suspects: Set<Window>, limit: Size, tally: Tally) -> Bool {
  every start in 0..tally.window_count() {
    if tally.is_over(start) { suspects.has(Window { limit, start }) }
  }
}

proof fn some_window_is_crowded(tallies: [Tally]) {
  require tallies.sum(tally => tally.crowding) > 0
  claim any tally in tallies {
    any start in 0..tally.window_count() { tally.is_over(start) }
  }

  if tallies.first_where(tally => tally.crowding > 0) is some(tally) {
    crowding_is_in_a_window(tally)
  }
}
