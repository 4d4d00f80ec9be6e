import ../allowed { Range, anywhere, places }
import ./groups { given_sequence, group, keeps_ranges }
import ./pace { targets_of, unevenness }

type Model = Int where 0 <= it < 4

const models: List<Traits> = [[], ["a"], ["b"], ["a", "b"]]

const rules = [
  Limit { name: "a", at_most: 1, in_any: 2 },
  Limit { name: "b", at_most: 2, in_any: 5 },
]

fn free_groups(items: [Traits], limits: [Limit]) -> List<Group> {
  group(items, limits, anywhere(items.size))
}

test "the search's bookkeeping matches a fresh start after each move" (
  picks: List<Model>,
  tail_picks: List<Model>,
  seed: Int,
) {
  items = (picks + [0, 3]).map(model => models[model])
  tail = tail_picks.map(model => models[model])
  grouped = free_groups(items, rules)
  var bunched = List<Size>()
  for at, found in grouped { bunched.grow_by(found.members.size, at) }

  var search = Search.new(bunched, grouped, rules, tail, seed)
  for round in 1..=30 {
    if search.crowding == 0 { break }
    before = search.crowding
    is_shake = round % 10 == 0
    if is_shake { search.shake(Size.largest()) } else { search.try_move() }
    fresh = Search.new(search.sequence, grouped, rules, tail, seed)
    expect search.tallies == fresh.tallies and search.crowding == fresh.crowding
    expect search.suspects.has_all(fresh.suspects)
    if not is_shake { expect search.crowding <= before }
  }
}

test "a reversal is charged for its length, even if it touches no limit" {
  grouped = free_groups(List.filled(801, models[0]) + [models[1]], rules)
  var search = Search.new(List<Size>.filled(801, 0) + [1], grouped, rules, [], 0)
  move = Move { kind: :reversal, first: 0, last: 800 }
  search.find_touched(move)
  before = search.steps
  search.apply(move)
  expect search.touched == [] and search.steps == before + 100
}

type Steps = Int where 0 <= it <= 20_000

test "a hopeless search uses all its steps, and at most one move more" (
  max_steps: Steps,
  seed: Int,
) {
  // So short a line gets stuck quickly, and so is shaken too.
  grouped = free_groups([models[3], models[3], models[1]], rules)
  var search = Search.new([0, 0, 1], grouped, rules, [], seed)
  to_set_up = search.steps
  _ = search.run(max_steps)
  if max_steps <= to_set_up {
    expect search.steps == to_set_up
  } else {
    // The last move may find all three of the line's windows crowded.
    expect max_steps <= search.steps < max_steps + 2 * steps_per_pick + 3 * steps_per_suspect
  }
}

test "each part of a move is charged for its work" {
  wide = [Limit { name: "a", at_most: 1, in_any: 100 }, Limit { name: "b", at_most: 1, in_any: 2 }]
  grouped = free_groups(List.filled(3, models[1]) + List.filled(797, models[0]), wide)
  var search = Search.new(List<Size>.filled(3, 0) + List<Size>.filled(797, 1), grouped, wide, [], 0)
  expect search.steps == 701 + 799 + 2 * 8  // Each limit's windows, and the two that are crowded.

  search.steps = 0
  move = Move { kind: :reversal, first: 2, last: 402 }
  search.find_touched(move)
  expect search.steps == 2  // Each limit.

  search.steps = 0
  expect search.is_no_worse(move)
  expect search.steps == 100 + 100  // The most windows that hold just one end.

  search.steps = 0
  search.apply(move)

  // The counts, the sequence, the windows that changed and the one of those that's still crowded.
  expect search.steps == 50 + 50 + 403 + 8
}

// Measured on large batches: a set's insert takes at least as long as looking at this many windows.
const windows_per_insert = 6

test "the steps cover the time that it takes to remember crowded windows" (
  picks: List<Model>,
  seed: Int,
) {
  grouped = free_groups((picks + [0, 3]).map(model => models[model]), rules)
  var search = Search.new(given_sequence(grouped), grouped, rules, [], seed)
  expect search.steps >= windows_per_insert * search.suspects.size
  for _ in 0..30 {
    if search.crowding == 0 { break }
    move = search.pick_move() else panic("without ranges, there's always a move")
    search.find_touched(move)
    (steps, suspects) = (search.steps, search.suspects.size)
    search.apply(move)
    expect search.steps - steps >= windows_per_insert * (search.suspects.size - suspects)
  }
}

// Six items in their given order, of which the first two crowd a window.
fn search_within(ranges: [Range], then: fn(edit Search)) {
  grouped = group([1, 1, 0, 0, 0, 0].map(model => models[model]), rules, places(6, ranges))
  var search = Search.new(given_sequence(grouped), grouped, rules, [], 0)
  then(edit search)
}

test "a swap asks only about its ends, and a reversal about all that it moves" {
  search_within([Range { item: 2, earliest: 2, latest: 2 }], search => {
    expect search.is_allowed(Move { kind: :swap, first: 0, last: 5 })
    expect not search.is_allowed(Move { kind: :swap, first: 2, last: 5 })
    expect not search.is_allowed(Move { kind: :swap, first: 0, last: 2 })
    expect not search.is_allowed(Move { kind: :reversal, first: 0, last: 5 })
    expect search.is_allowed(Move { kind: :reversal, first: 0, last: 4 })
  })
}

test "checking a move is charged for each pair that it looks at" {
  search_within([Range { item: 5, earliest: 1 }], search => {
    search.steps = 0
    expect not search.is_allowed(Move { kind: :reversal, first: 0, last: 5 })
    expect search.steps == 1
    expect search.is_allowed(Move { kind: :reversal, first: 1, last: 5 })
    expect search.steps == 1 + 2
  })
}

test "no move takes an item out of its places, even in a shake" (
  picks: List<(Model, Model, Model)>,
  seed: Int,
) {
  items = (picks.map(pick => pick.0) + [0, 3]).map(model => models[model])
  var ranges = List<Range>()
  for item, (_, before, after) in picks {
    ranges.push(Range { item, earliest: item - before, latest: item + after })
  }

  grouped = group(items, rules, places(items.size, ranges))
  var search = Search.new(given_sequence(grouped), grouped, rules, [], seed)
  for round in 1..=60 {
    if search.crowding == 0 { break }
    if round % 3 == 0 { search.shake(search.steps + 1_000) } else { search.try_move() }
    expect keeps_ranges(search.sequence, grouped)
  }
}

test "choosing a move is charged more only if the ranges make many groups" {
  (ranged, charge) = each((0, 20), (10, 20), (10_000, 120))
  ranges = List.filled_by(ranged, item => Range { item, earliest: item - 5, latest: item + 5 })
  grouped = group(List.filled(10_000, models[1]) + [models[0]], rules, places(10_001, ranges))
  var search = Search.new(given_sequence(grouped), grouped, rules, [], 0)
  search.steps = 0
  _ = search.pick_move()
  expect search.steps == charge
}

test "smoothing keeps the bookkeeping, and adds neither crowding nor unevenness" (
  picks: List<Model>,
  tail_picks: List<Model>,
  seed: Int,
) {
  // The plain items make room for far moves.
  items = (picks + [3]).map(model => models[model]) + List.filled(each(1, 100), models[0])
  (grouped, tail) = (free_groups(items, rules), tail_picks.map(model => models[model]))
  targets = targets_of(grouped, rules, items.size)
  var search = Search.new(given_sequence(grouped), grouped, rules, tail, seed, :smoothing)
  for _ in 0..30 {
    before = search.crowding
    uneven = unevenness(search.sequence, grouped, targets)
    gain = search.try_smoothing(targets)
    expect gain >= 0.0
      and (uneven - gain - unevenness(search.sequence, grouped, targets)).abs() < 1e-6
    fresh = Search.new(search.sequence, grouped, rules, tail, seed)
    expect search.tallies == fresh.tallies and search.crowding <= before
  }
}

test "weighing a move's evening is charged for its work" {
  grouped = free_groups(List.filled(3, models[3]) + List.filled(797, models[0]), rules)
  var search = Search.new(given_sequence(grouped), grouped, rules, [], 0, :smoothing)
  targets = targets_of(grouped, rules, 800)
  (kind, charge) = each((MoveKind.swap, 2 + 50), (MoveKind.reversal, 2 * 400))
  move = Move { kind, first: 2, last: 402 }
  search.find_touched(move)

  search.steps = 0
  _ = search.evening(move, targets)
  expect search.steps == 2 * charge  // Each trait.

  search.steps = 0
  _ = search.sampled_evening(move, targets)
  expect search.steps == 4 * (2 + 2 * 2)  // Drawing each place, and each trait there.
}

test "smoothing uses all its steps while it gains, and at most one move more" (max_steps: Steps) {
  grouped = free_groups(List.filled(5, models[1]) + List.filled(15, models[0]), rules)
  var search = Search.new(given_sequence(grouped), grouped, rules, [], 0, :smoothing)
  search.steps = 0
  search.smooth(targets_of(grouped, rules, 20), max_steps)
  expect max_steps <= search.steps < max_steps + 200
}

test "a far move is a swap in smoothing, and may be a reversal in repairs" {
  (job, distance, may_reverse) =
    each((Job.smoothing, 64, true), (Job.smoothing, 65, false), (Job.paced_repairs, 65, true))
  grouped = free_groups([models[0], models[1]], rules)
  var search = Search.new([0, 1], grouped, rules, [], 0, job)
  expect List.filled_by(50, _ => search.pick_kind(distance)).has(:reversal) == may_reverse
}

// A line of six is written as its two places that have the trait a. Returns the best start.
fn start_of(paced: [Int], usual: [Int], given: [Int], latest: Int) -> List<Int> {
  items = List.filled_by(6, place => models[Int(given.has(place))])
  grouped = group(items, rules, places(6, given.map(item => Range { item, latest })))
  with_a = grouped.find_where(found => not found.limits.is_empty()) else panic("two items have a")
  starts = [copy paced, copy usual].map(line => {
    sequence = List<Size>.filled_by(6, place => if line.has(place) { with_a } else { 1 - with_a })
    Start.new(sequence, grouped, rules, [])
  })

  best = best_start(starts[0], starts[1], grouped, rules, [], targets_of(grouped, rules, 6))
  List<Int>.filled_by(6, place => place).filter(place => best[place] == with_a)
}

test "without ranges, the start is the paced sequence unless that's more crowded" {
  expect start_of([0, 2], [0, 3], [1, 4], 5) == [0, 2]
  expect start_of([2, 3], [0, 2], [1, 4], 5) == [0, 2]
}

test "with ranges, the start is the most even of the least crowded that keep them" {
  expect start_of([0, 3], [0, 2], [0, 2], 4) == [0, 3]
  expect start_of([0, 2], [0, 3], [0, 2], 4) == [0, 3]
  expect start_of([0, 2], [0, 3], [1, 4], 4) == [1, 4]
  expect start_of([0, 2], [0, 3], [1, 4], 3) == [0, 3]
  expect start_of([2, 3], [0, 2], [2, 3], 4) == [0, 2]
}
