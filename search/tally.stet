// Keeps one limit's window counts during the search, and says what a move would do to them.

import random
import ../limits { Limit, Traits }

// A swap exchanges the items at two places of the batch. A reversal turns around all the items from
// the first place to the last.
pub type MoveKind = swap | reversal
pub data Move { kind: MoveKind, first: Size, last: Size } where first < last

// The sum, over windows, of the square of how far each is over its limit. Squaring makes one badly
// crowded window cost more than several that are slightly over.
pub type Penalty = i128

// The line is the last `lead` items of the tail and then the batch, so every window reaches the
// batch. `running[end]` counts the trait in its first `end` items. A window is known by where it
// starts in that line.
pub type Tally {
  at_most: Size,
  lead: Size,
  running: List<u32>,
  pub readonly width: Size,
  pub readonly penalty: Penalty,
}

// `has_trait` has an entry for each place of the batch, which can't be empty.
pub fn Tally.new(limit: Limit, tail: [Traits], has_trait: [Bool]) -> Tally {
  require not has_trait.is_empty()

  lead = tail.last_items(limit.in_any - 1)

  // No order can mend what the tail is over by. Forgetting its oldest extra items leaves the batch
  // just as little room, and lets the penalty reach 0 so that the search can stop.
  extra = max(lead.count(item => item.has(limit.name)) - limit.at_most, 0)
  var running: List<u32> = [0], seen = 0
  for item in lead {
    seen += Int(item.has(limit.name))
    running.push(u32(max(seen - extra, 0)))
  }

  for has in has_trait { running.push(running[running.size - 1] + u32(Int(has))) }

  width = min(limit.in_any, lead.size + has_trait.size)
  var tally = Tally { at_most: limit.at_most, lead: lead.size, running, width, penalty: 0 }
  for start in 0..tally.window_count() { tally.penalty += tally.penalty_of(tally.count(start)) }
  tally
}

pub fn Tally.window_count(self) -> Size { @running.size - @width }

pub fn Tally.is_crowded(self, start: Size) -> Bool { @count(start) > @at_most }

// Picks the place of one of the batch's items that crowd a window. There always is one, since the
// tail alone is never over.
pub fn Tally.pick_culprit(self, start: Size, edit rng: random.Rng) -> Size {
  require @is_crowded(start)

  (from, to) = (max(start, @lead), start + @width)
  rank = @running[from] + rng.below(@count_between(from, to))
  from + @running[from + 1..to + 1].partition_point(count => count <= rank) - @lead
}

// Whether a move shifts any item with the trait. If it doesn't, it can be left unapplied.
pub fn Tally.is_touched_by(self, move: Move) -> Bool {
  (from, to) = @span(move)
  match move.kind {
    :swap => @count_between(from, from + 1) != @count_between(to - 1, to)
    :reversal => @count_between(from, to) > 0
  }
}

// The windows that hold just the first of a move's two places, and those that hold just the last.
// No others change the penalty, since the windows inside a reversal only trade counts.
pub fn Tally.edges(self, move: Move) -> (Starts, Starts) {
  (from, to) = @span(move)
  (
    Starts { from: max(from - @width + 1, 0), to: min(from + 1, to - @width) },
    Starts { from: max(from + 1, to - @width), to: min(to, @window_count()) },
  )
}

// The windows between a move's two places that trade counts.
pub fn Tally.mirrored(self, move: Move) -> Starts {
  (from, to) = @span(move)
  match move.kind {
    :swap => Starts { from, to: from }
    :reversal => Starts { from: from + 1, to: to - @width }
  }
}

// The windows that start in `from..to`, which may be none.
pub data Starts { from: Int, to: Int }

// What a move would add to the penalty.
pub fn Tally.change(self, move: Move) -> Penalty {
  (left, right) = @edges(move)
  var change: Penalty = 0
  for start in left.from..left.to {
    count = @running_after(move, start + @width) - @running[start]
    change += @penalty_of(count) - @penalty_of(@count(start))
  }

  for start in right.from..right.to {
    count = @running[start + @width] - @running_after(move, start)
    change += @penalty_of(count) - @penalty_of(@count(start))
  }

  change
}

pub fn Tally.apply(edit self, move: Move) {
  @penalty += @change(move)
  (from, to) = @span(move)
  match move.kind {
    :swap => {
      (leaving, arriving) = (u32(@count_between(from, from + 1)), u32(@count_between(to - 1, to)))
      for edit count in @running[from + 1..to] { count = count - leaving + arriving }
    }
    :reversal => {
      (before, after) = (@running[from], @running[to])
      @running[from + 1..to].reverse()
      for edit count in @running[from + 1..to] { count = before + (after - count) }
    }
  }
}

// What `running[end]` would be after a move, for an `end` that lies between its two places.
inline fn Tally.running_after(self, move: Move, end: Int) -> Int {
  (from, to) = @span(move)
  match move.kind {
    :swap => @running[end] - @count_between(from, from + 1) + @count_between(to - 1, to)
    :reversal => @running[from] + @count_between(from + to - end, to)
  }
}

// The part of the line from a move's first place up to just past its last.
fn Tally.span(self, move: Move) -> (Int, Int) { (@lead + move.first, @lead + move.last + 1) }

fn Tally.count(self, start: Int) -> Int { @count_between(start, start + @width) }

fn Tally.count_between(self, from: Int, to: Int) -> Int { Int(@running[to]) - @running[from] }

fn Tally.penalty_of(self, count: Int) -> Penalty {
  excess = max(count - @at_most, 0)
  excess * excess
}

pub fn Move.apply_to<T>(self, edit places: [T]) {
  match @kind {
    :swap => places.swap(@first, @last)
    :reversal => places[@first..@last + 1].reverse()
  }
}
