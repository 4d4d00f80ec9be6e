fn tally_of(at_most: Size, in_any: Size, tail: [Bool], batch: [Bool]) -> Tally {
  tail_items: List<Traits> = tail.map(has => if has { ["a"] } else { [] })
  Tally.new(Limit { name: "a", at_most, in_any }, tail_items, batch)
}

test "the crowding adds up the squares of how far each window is over" {
  expect tally_of(1, 3, [], [true, true, true, false, false]).crowding == 4 + 1
  expect tally_of(1, 3, [true], [true, false, false]).crowding == 1
}

test "the batch pays only for what it adds to a crowded tail" {
  expect tally_of(1, 3, [true, true], [false, false, true]).crowding == 0
  expect tally_of(1, 3, [true, true], [false, true, false]).crowding == 1
}

type Small = Int where 0 <= it <= 8

test "moves leave the counts that a fresh tally has" (
  at_most: Small,
  slack: Small,
  tail: List<Bool>,
  start: List<Bool>,
  picks: List<(MoveKind, u8, u8)>,
) {
  in_any = at_most + slack + 1
  var batch = start + [true, false], tally = tally_of(at_most, in_any, tail, batch)
  for (kind, one, other) in picks {
    (a, b) = (Int(one) % batch.size, Int(other) % batch.size)
    if a == b { continue }
    move = Move { kind, first: min(a, b), last: max(a, b) }
    predicted = tally.crowding + tally.change(move)
    if tally.is_touched_by(move) { tally.apply(move) }
    move.apply_to(edit batch)
    expect tally == tally_of(at_most, in_any, tail, batch)
    expect tally.crowding == predicted
  }
}

fn unevenness(batch: [Bool], rate: F64) -> F64 {
  var total = 0.0
  for end in 0..=batch.size {
    total += (F64(batch[..end].count(has => has)) - rate * F64(end)).powi(2)
  }

  total
}

test "a move's evening is what it takes off the unevenness, whatever the tail" (
  tail: List<Bool>,
  start: List<Bool>,
  kind: MoveKind,
  one: u8,
  other: u8,
) {
  var batch = start + [true, false]
  (a, b) = (Int(one) % batch.size, Int(other) % batch.size)
  if a == b { return }
  move = Move { kind, first: min(a, b), last: max(a, b) }
  (tally, rate) = (tally_of(2, 5, tail, batch), F64(batch.count(has => has)) / F64(batch.size))
  before = unevenness(batch, rate)
  move.apply_to(edit batch)
  gain = before - unevenness(batch, rate)
  expect (tally.evening(move, rate) - gain).abs() < 1e-6

  var by_place = 0.0
  for place in move.first..move.last { by_place += tally.evening_at(place, move, rate) }
  expect (by_place - gain).abs() < 1e-6
}
