// Keeps one limit's window counts during the search, and says what a move would do to them.

part proofs/tally

must not panic

import random
import ../limits { Limit, Traits }
import ./pace { Rate }
import ./sizes { max_places }

// A swap exchanges the items at two places of the batch. A reversal turns around all the items from
// the first place to the last.
pub type MoveKind = swap | reversal
pub data Move { kind: MoveKind, first: Size, last: Size } where first < last

// The sum, over windows, of the square of how far each is over its limit. Squaring makes one badly
// crowded window cost more than several that are slightly over.
pub type Crowding = i128

const max_window_crowding: Crowding = i128(max_places) * max_places
pub const max_crowding: Crowding = max_window_crowding * max_places

// The line is the last `lead` items of the tail and then the batch, so every window reaches the
// batch. `running[end]` counts the trait in its first `end` items. A window is known by where it
// starts in that line.
pub type Tally {
  at_most: Size,
  lead: Size,
  running: List<u32>,
  pub readonly width: Size,
  pub readonly crowding: Crowding,
} where lead < width < running.size <= max_places + 1
  claim are_running_counts(@running) and @running[@lead] <= @at_most
  claim @crowding == crowdings(@running, @width, @at_most).sum()
  claim 0 <= @crowding <= max_crowding

// `has_trait` has an entry for each place of the batch, which can't be empty.
pub fn Tally.new(limit: Limit, tail: [Traits], has_trait: [Bool]) -> Tally {
  require not has_trait.is_empty(), tail.size + has_trait.size <= max_places
  claim result.batch_size() == has_trait.size

  lead = tail.last_items(limit.in_any - 1)

  // No order can mend what the tail is over by. Forgetting its oldest extra items leaves the batch
  // just as little room, and lets the crowding reach 0 so that the search can stop.
  extra = max(lead.count(item => item.has(limit.name)) - limit.at_most, 0)
  var running: List<u32> = [0], seen = 0

  // A search holds every limit's counts, so spare room in them could take gigabytes.
  running.reserve(lead.size + has_trait.size)
  for at, item in lead {
    invariant seen == lead[..at].count(other => other.has(limit.name)) and 0 <= seen <= at
    invariant running.size == at + 1 and running[at] == max(seen - extra, 0)
    invariant are_running_counts(running)

    seen += Int(item.has(limit.name))
    running.push(u32(max(seen - extra, 0)))
  }

  for has in has_trait {
    invariant are_running_counts(running)

    running.push(running[running.size - 1] + u32(Int(has)))
  }

  width = min(limit.in_any, lead.size + has_trait.size)
  var crowding: Crowding = 0
  for start in 0..running.size - width {
    invariant crowding == crowdings(running, width, limit.at_most)[..start].sum()
    invariant 0 <= crowding <= start * max_window_crowding

    crowding += window_crowding(Int(running[start + width]) - running[start], limit.at_most)
  }

  Tally { at_most: limit.at_most, lead: lead.size, running, width, crowding }
}

pub fn Tally.batch_size(self) -> Size { @running.size - 1 - @lead }

pub fn Tally.window_count(self) -> Size { @running.size - @width }

pub fn Tally.is_crowded(self, start: Size) -> Bool {
  require start < @window_count()
  claim result == @is_over(start)

  @count(start) > @at_most
}

// Picks the place of one of the batch's items that crowd a window. There always is one, since the
// tail alone is never over.
pub fn Tally.pick_culprit(self, start: Size, edit rng: random.Rng) -> Size {
  require start < @window_count()
  proved require @is_over(start)
  claim result < @batch_size()

  (from, to) = (max(start, @lead), start + @width)
  rank = @running[from] + rng.below(@count_between(from, to))
  from + @running[from + 1..to + 1].partition_point(count => count <= rank) - @lead
}

// Whether a move shifts any item with the trait. If it doesn't, it can be left unapplied.
pub fn Tally.is_touched_by(self, move: Move) -> Bool {
  require move.last < @batch_size()

  (from, to) = @span(move)
  match move.kind {
    :swap => @count_between(from, from + 1) != @count_between(to - 1, to)
    :reversal => @count_between(from, to) > 0
  }
}

// The windows that hold just the first of a move's two places, and those that hold just the last.
// No others change the crowding, since the windows inside a reversal only trade counts.
pub fn Tally.edges(self, move: Move) -> (Starts, Starts) {
  (from, to) = @span(move)
  (
    Starts { from: max(from - @width + 1, 0), to: min(from + 1, to - @width) },
    Starts { from: max(from + 1, to - @width), to: min(to, @window_count()) },
  )
}

// The windows between a move's two places that trade counts.
pub fn Tally.mirrored(self, move: Move) -> Starts {
  (from, to) = @span(move)
  match move.kind {
    :swap => Starts { from, to: from }
    :reversal => Starts { from: from + 1, to: to - @width }
  }
}

// The windows that start in `from..to`, which may be none.
pub data Starts { from: Int, to: Int }

// What a move would add to the crowding.
pub fn Tally.change(self, move: Move) -> Crowding {
  spec before = crowdings(@running, @width, @at_most)
  spec after = crowdings(@moved(move), @width, @at_most)

  require move.last < @batch_size()
  claim @crowding + result == after.sum()
  claim 0 <= @crowding + result <= max_crowding

  (left, right) = @edges(move)
  var change: Crowding = 0
  for start in left.from..left.to {
    invariant change == part_sum(after, left.from, start) - part_sum(before, left.from, start)
    invariant change.abs() <= (start - left.from) * max_window_crowding

    count = @running_after(move, start + @width) - @running[start]
    change += window_crowding(count, @at_most) - window_crowding(@count(start), @at_most)
  }

  spec on_left = change
  for start in right.from..right.to {
    invariant change - on_left
      == part_sum(after, right.from, start) - part_sum(before, right.from, start)
    invariant change.abs() <= max_crowding + (start - right.from) * max_window_crowding

    count = @running[start + @width] - @running_after(move, start)
    change += window_crowding(count, @at_most) - window_crowding(@count(start), @at_most)
  }

  proof only_edges_change(self, move)
  change
}

// What a move would take off the trait's unevenness. That's the sum, over the batch's places, of
// the square of the gap between its count up to there and its share.
pub fn Tally.evening(self, move: Move, rate: Rate) -> F64 {
  require move.last < @batch_size()

  if move.kind is :reversal {
    var total = 0.0
    for place in move.first..move.last { total += @evening_at(place, move, rate) }
    return total
  }

  // A swap shifts every count between its places alike, so only their mean matters.
  (from, to) = @span(move)
  shift = F64(@count_between(to - 1, to) - @count_between(from, from + 1))
  distance = F64(move.distance())
  mean_count =
    F64(@running[from + 1..to].sum(count => u64(count))) / distance - F64(@running[@lead])
  mean_share = rate * F64(move.first + move.last + 1) / 2.0
  distance * evening_of(mean_count, mean_count + shift, mean_share)
}

// One place's part of that.
pub inline fn Tally.evening_at(self, place: Size, move: Move, rate: Rate) -> F64 {
  require move.first <= place < move.last < @batch_size()

  end = @lead + place + 1
  after = @running_after(move, end) - @running[@lead]
  evening_of(F64(@count_between(@lead, end)), F64(after), rate * F64(place + 1))
}

fn evening_of(before: F64, after: F64, share: F64) -> F64 {
  (before - share) * (before - share) - (after - share) * (after - share)
}

pub fn Tally.apply(edit self, move: Move) {
  require move.last < @batch_size()
  claim @lead == old @lead and @width == old @width and @running.size == old @running.size
  claim every start in 0..@window_count() {
    if not @is_shifted(move, start) { @is_over(start) == (old self).is_over(start) }
  }

  change = @change(move)
  (from, to) = @span(move)
  proof moved_counts_run(self, move)
  spec moved = @moved(move)
  match move.kind {
    :swap => swap_ends(edit @running[from..to + 1])
    :reversal => turn_around(edit @running[from..to + 1])
  }

  prove every end in 0..moved.size { @running[end] == moved[end] }
  @crowding += change
}

// Updates a stretch's running counts for a swap of its first and last items.
fn swap_ends(edit counts: [u32]) {
  require counts.size >= 3
  proved require are_steps(counts)
  claim every end in 0..counts.size {
    counts[end] == count_after(old counts, :swap, 0, counts.size - 1, end)
  }

  last = counts.size - 1
  (leaving, arriving) = (counts[1] - counts[0], counts[last] - counts[last - 1])
  for at in 1..last { counts[at] = counts[at] - leaving + arriving }
}

// Updates a stretch's running counts for a reversal of its items.
fn turn_around(edit counts: [u32]) {
  require counts.size >= 3
  proved require are_steps(counts)
  claim every end in 0..counts.size {
    counts[end] == count_after(old counts, :reversal, 0, counts.size - 1, end)
  }

  last = counts.size - 1
  (before, after) = (counts[0], counts[last])
  counts[1..last].reverse()
  for at in 1..last { counts[at] = before + (after - counts[at]) }
}

// What `running[end]` would be after a move, for an `end` that lies between its two places.
inline fn Tally.running_after(self, move: Move, end: Int) -> Int {
  (from, to) = @span(move)
  match move.kind {
    :swap => @running[end] - @count_between(from, from + 1) + @count_between(to - 1, to)
    :reversal => @running[from] + @count_between(from + to - end, to)
  }
}

// The part of the line from a move's first place up to just past its last.
fn Tally.span(self, move: Move) -> (Int, Int) { (@lead + move.first, @lead + move.last + 1) }

inline fn Tally.count(self, start: Int) -> Int { @count_between(start, start + @width) }

inline fn Tally.count_between(self, from: Int, to: Int) -> Int {
  Int(@running[to]) - @running[from]
}

fn window_crowding(count: Int, at_most: Size) -> Crowding {
  claim result == squared_excess(count, at_most)

  excess = max(count, at_most) - at_most
  excess * excess
}

pub fn Move.distance(self) -> Size { @last - @first }

pub fn Move.apply_to<T>(self, edit places: [T]) {
  require @last < places.size
  claim is_permutation(places, old places)

  match @kind {
    :swap => places.swap(@first, @last)
    :reversal => places[@first..@last + 1].reverse()
  }
}

// The claims above are written in these terms, which are never compiled.

pub spec fn Tally.is_over(self, start: Int) -> Bool {
  0 <= start < @running.size - @width and @running[start + @width] - @running[start] > @at_most
}

pub proof fn crowding_is_in_a_window(tally: Tally) {
  claim (tally.crowding > 0) == any start in 0..tally.window_count() { tally.is_over(start) }
}

// Whether a move can change a window's count.
pub spec fn Tally.is_shifted(self, move: Move, start: Int) -> Bool {
  (left, right) = @edges(move)
  left.has(start) or @mirrored(move).has(start) or right.has(start)
}

pub spec fn Starts.has(self, start: Int) -> Bool { @from <= start < @to }

spec fn are_running_counts(running: [u32]) -> Bool {
  running.size > 0 and running[0] == 0 and are_steps(running)
}

// Each item adds 0 or 1 to the count.
spec fn are_steps(counts: [u32]) -> Bool {
  every to in 0..counts.size {
    every from in 0..to { 0 <= counts[to] - counts[from] <= to - from }
  }
}

// Each window's crowding, worked out afresh.
spec fn crowdings(running: [u32], width: Int, at_most: Int) -> [Int] {
  require 0 <= width <= running.size

  range_list(0, running.size - width)
    .map(start => squared_excess(running[start + width] - running[start], at_most))
}

spec fn squared_excess(count: Int, at_most: Int) -> Int {
  claim result >= 0 and (result > 0) == (count > at_most)
  claim if count <= max_places and at_most >= 0 { result <= max_window_crowding }

  if count > at_most { (count - at_most) * (count - at_most) } else { 0 }
}

// The running counts after a move.
spec fn Tally.moved(self, move: Move) -> [u32] {
  require move.last < @batch_size()

  (from, to) = @span(move)
  range_list(0, @running.size).map(end => u32(count_after(@running, move.kind, from, to, end)))
}

spec fn count_after(running: [u32], kind: MoveKind, from: Int, to: Int, end: Int) -> Int {
  require 0 <= from < to < running.size, 0 <= end < running.size

  if not from < end < to { return running[end] }
  match kind {
    :swap => running[end] - (running[from + 1] - running[from]) + (running[to] - running[to - 1])
    :reversal => running[from] + running[to] - running[from + to - end]
  }
}
