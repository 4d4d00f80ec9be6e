// Why a tally's crowding can be kept up by looking only at a move's edges.

part of tally

spec fn part_sum(numbers: [Int], from: Int, to: Int) -> Int {
  if 0 <= from < to <= numbers.size { numbers[from..to].sum() } else { 0 }
}

proof fn moved_counts_run(tally: Tally, move: Move) {
  require move.last < tally.batch_size()
  claim are_running_counts(tally.moved(move))
}

proof fn only_edges_change(tally: Tally, move: Move) {
  spec before = crowdings(tally.running, tally.width, tally.at_most)
  spec after = crowdings(tally.moved(move), tally.width, tally.at_most)
  spec left = tally.edges(move).0
  spec right = tally.edges(move).1

  require move.last < tally.batch_size()

  claim after.sum() - before.sum()
    == part_sum(after, left.from, left.to)
      - part_sum(before, left.from, left.to)
      + part_sum(after, right.from, right.to)
      - part_sum(before, right.from, right.to)
  claim 0 <= after.sum() <= max_crowding

  (a, b, c, d) = (left.from, max(left.to, 0), min(right.from, before.size), right.to)
  prove 0 <= a <= b <= c <= d <= before.size
  prove after[..a] == before[..a]
  prove after[d..] == before[d..]
  mirrored = tally.mirrored(move)
  if mirrored.from < mirrored.to {
    prove every at in b..c { after[at] == before[b + c - 1 - at] }
    prove after[b..c] == before[b..c].reversed()
  } else {
    prove every at in b..c { after[at] == before[at] }
    prove after[b..c] == before[b..c]
  }

  prove after[b..c].sum() == before[b..c].sum()
  sum_in_five(before, a, b, c, d)
  sum_in_five(after, a, b, c, d)
  prove every crowding in after { 0 <= crowding <= max_window_crowding }
  sum_bounds(after, crowding => crowding, 0, max_window_crowding)
}

proof fn sum_in_five(numbers: [Int], a: Int, b: Int, c: Int, d: Int) {
  require 0 <= a <= b <= c <= d <= numbers.size
  claim numbers.sum()
    == numbers[..a].sum()
      + part_sum(numbers, a, b)
      + numbers[b..c].sum()
      + part_sum(numbers, c, d)
      + numbers[d..].sum()
}
