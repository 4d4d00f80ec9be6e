// Ranges can keep some items from an even pace, and others then have to make up for them. The first
// pass would see that too late. So this plans, in fractions of items, how many of each group go
// before each place where a range starts or ends, to keep the counts as near even as they can be.

must not panic

import random
import ./groups { Group }

// The work grows with the marks times the groups and tracks, so a varied batch gets fewer marks.
const most_cells = 500_000
const least_marks = 16

// A draft with few cells can afford more sweeps, and a large batch needs them.
const cell_visits_per_item = 100
const least_sweeps = 60
const most_sweeps = 1_000

// A track with no weight starts with a weight of 1, which fades to this.
const faded_weight = 1e-7

// A count of some of the items, which should rise by `rate` at each place. One with no `weight`
// gives way to the others, and only chooses among the courses that suit them.
pub data Track { rate: F64, weight: F64? }

// `gaps[mark][track]` is how far a count is planned to be ahead of its share in the places before a
// mark. The first and last marks are the ends of the batch.
pub type Course { pub readonly track_count: Size, marks: List<Size>, gaps: List<List<F64>> }
  claim @marks.size >= 2 and @gaps.size == @marks.size
  claim every row in @gaps { row.size == @track_count }

// The course from one mark to the next, which is `end`. A place is `part` of the way along it.
pub data Leg { end: Size, part: F64, gaps_at_start: [F64], gaps_at_end: [F64] }

// `tracks_of` has the tracks that count each group's items.
pub fn Course.new(groups: [Group], tracks_of: [List<Size>], tracks: [Track], size: Size) -> Course {
  proved require tracks_of.size == groups.size, are_tracks(tracks_of, tracks.size)
  proved require every group in groups { group.places.last < size }
  claim result.track_count == tracks.size

  most_marks = max(most_cells / (groups.size + tracks.size + 1), least_marks)
  marks = marks_for(groups, size, most_marks)
  var counts = groups.map(group => marks.map(mark => even_count(group, mark)))
  var gaps = tracks.map(track => marks.map(mark => -track.rate * F64(mark)))
  for group, own in tracks_of { shift(edit gaps, own, 0, counts[group], marks.size) }

  // Each sweep gives each group the best counts that the others leave it. The sum of the squares of
  // the gaps is convex, so that can't get stuck, but it's very slow if the turns never change.
  cells = i128(marks.size + 1) * (groups.size + tracks.size + 1)
  sweeps = Int((i128(size) * cell_visits_per_item / cells).clamp(least_sweeps, most_sweeps))
  var rng = random.new(0), turns = List<Size>.filled_by(groups.size, group => group)
  for sweep in 0..if marks.is_empty() { 0 } else { sweeps } {
    invariant is_grid(gaps, tracks.size, marks.size), is_grid(counts, groups.size, marks.size)
    invariant turns.all(group => group < groups.size)

    fading = faded_weight.pow(F64(sweep) / F64(sweeps))
    weights = tracks.map(track => track.weight else fading)
    rng.shuffle(edit turns)
    for group in turns {
      improve(edit counts[group], edit gaps, groups[group], tracks_of[group], weights, marks)
    }
  }

  var rows: List<List<F64>> = [List.filled(tracks.size, 0.0)]
  for mark in 0..marks.size { rows.push(gaps.map(own => own[mark])) }
  rows.push(List.filled(tracks.size, 0.0))
  Course { track_count: tracks.size, marks: List<Size>.filled(1, 0) + marks + [size], gaps: rows }
}

// The leg that has this place.
pub fn Course.leg_at(self, place: Size) -> Leg {
  claim result.has_tracks(@track_count)

  at = @marks[1..@marks.size - 1].partition_point(mark => mark <= place)
  (start, end) = (@marks[at], @marks[at + 1])
  part = (F64(place - start) + 1.0) / F64(end - start)
  Leg { end, part, gaps_at_start: @gaps[at], gaps_at_end: @gaps[at + 1] }
}

// How far a count should be ahead of its share once the leg's place is filled.
pub fn Leg.gap(self, track: Size) -> F64 {
  require track < @gaps_at_start.size, track < @gaps_at_end.size

  @gaps_at_start[track] + @part * (@gaps_at_end[track] - @gaps_at_start[track])
}

// The places inside the batch that a range starts at or ends before, in rising order. If there are
// more than `most`, it takes a sample, which has those that many items share.
fn marks_for(groups: [Group], size: Size, most: Size) -> List<Size> {
  proved require most > 0, every group in groups { group.places.last < size }

  var ends = List<Size>()
  for group in groups {
    (first, end) = (group.places.first, group.places.last + 1)
    if first > 0 { ends.grow_by(group.members.size, first) }
    if end < size { ends.grow_by(group.members.size, end) }
  }

  ends.sort()
  var marks = copy ends
  marks.dedup()
  if marks.size <= most { return marks }

  stride = ends.size.ceil_div(most)
  marks.clear()
  for at in stride / 2..ends.size by stride { marks.push(ends[at]) }
  marks.dedup()
  marks
}

// How many of a group's items are before a mark, if they're spread over their own places.
fn even_count(group: Group, mark: Size) -> F64 {
  (first, last) = (F64(group.places.first), F64(group.places.last))
  F64(group.members.size) * ((F64(mark) - first) / (last + 1.0 - first)).clamp(0.0, 1.0)
}

// Sets a group's `counts` at the marks inside its places to those that leave the least gaps.
fn improve(
  edit counts: [F64],
  edit gaps: [List<F64>],
  group: Group,
  tracks: [Size],
  weights: [F64],
  marks: [Size],
) {
  proved require counts.size == marks.size, is_grid(gaps, weights.size, marks.size)
  proved require tracks.all(track => track < weights.size)
  claim is_grid(gaps, weights.size, marks.size)

  from = marks.partition_point(mark => mark <= group.places.first)
  to = marks.partition_point(mark => mark <= group.places.last)
  if to <= from { return }

  total_weight = tracks.sum(track => weights[track])
  var wanted = copy counts[from..to]
  for track in tracks {
    part = weights[track] / total_weight
    for at, gap in gaps[track][from..to] { wanted[at] -= part * gap }
  }

  make_rising(edit wanted)
  size = F64(group.members.size)
  changes = List.filled_by(to - from, at => wanted[at].clamp(0.0, size) - counts[from + at])
  for at, change in changes { counts[from + at] += change }
  shift(edit gaps, tracks, from, changes, marks.size)
}

// Adds `changes` to these tracks' gaps, from one of the `mark_count` marks on.
fn shift(edit gaps: [List<F64>], tracks: [Size], from: Size, changes: [F64], mark_count: Size) {
  proved require is_grid(gaps, gaps.size, mark_count), from + changes.size <= mark_count
  proved require tracks.all(track => track < gaps.size)
  claim is_grid(gaps, old gaps.size, mark_count)

  for track in tracks {
    edit own = gaps[track][from..from + changes.size]
    for at, change in changes { own[at] += change }
  }
}

// Changes the values as little as it can, by squares, so that none is below an earlier one. Each
// run that would fall is leveled to its mean.
fn make_rising(edit values: [F64]) {
  var runs = List<Run>()
  for at, value in values {
    invariant runs.all(run => run.start < at)

    var run = Run { start: at, mean: value }
    while runs.last() is some(before) and before.mean > run.mean {
      decreases runs.size
      invariant run.start <= at and runs.all(other => other.start < at)

      part = F64(run.start - before.start) / F64(at + 1 - before.start)
      run = Run { start: before.start, mean: run.mean + part * (before.mean - run.mean) }
      _ = runs.pop()
    }

    runs.push(run)
  }

  var end = values.size
  for _, run in reverse runs {
    for at in run.start..end { values[at] = run.mean }
    end = run.start
  }
}

type Run { start: Size, mean: F64 }

// The claims above are written in these terms, which are never compiled.

pub spec fn Leg.has_tracks(self, count: Int) -> Bool {
  @gaps_at_start.size == count and @gaps_at_end.size == count
}

pub spec fn are_tracks(tracks_of: [List<Size>], count: Int) -> Bool {
  every own in tracks_of {
    every track in own { track < count }
  }
}

spec fn is_grid(rows: [List<F64>], row_count: Int, row_size: Int) -> Bool {
  rows.size == row_count and every row in rows { row.size == row_size }
}
