// How many steps the repairs and the smoothing may use, and the price of each piece of their work.
// A step is about the time that it takes to look at one window.

must not panic

import ./sizes { max_limits, max_places }
import ./tally { Move }

const default_steps_per_item = 1_000_000
const most_usual_steps = 1_000_000_000

// Smoothing gets this part of `max_steps` on top of the repairs', which may have used them all.
// More would take a day of 10,000 cars with ranges too near its ten seconds.
const smoothing_divisor = 4

// The default steps would set up at least this many searches, since spreading sets up a second one
// and each needs steps for its moves. With any more, smoothing's part would pay for setting up a
// third, in batches where it could make few moves.
const default_set_ups = smoothing_divisor

// The `max_steps` for a caller who gives none.
pub fn default_steps(size: Size, limit_count: Size) -> Size {
  proved require size <= max_places, limit_count <= max_limits

  usual = min(size * default_steps_per_item, most_usual_steps)
  max(usual, Int(min(set_up_steps(size, limit_count) * default_set_ups, Size.largest())))
}

pub fn smoothing_steps(max_steps: Size) -> Size { max_steps / smoothing_divisor }

// Setting up a search takes memory, and about a step, for each item and limit.
pub fn set_up_steps(size: Size, limit_count: Size) -> i128 { i128(size) * limit_count }

// The count can stop at the largest Int, which is past any `max_steps`.
pub fn spend(edit steps: Int, work: Size) {
  claim steps >= old steps
  claim steps == min(old steps + work, Int.max_value())

  steps = steps.saturating_add(work)
}

// Choosing a move.
pub const steps_per_pick = 20

// Adding a window to a large set of suspects.
pub const steps_per_suspect = 8

// Checking that two items may trade places.
pub const steps_per_pair = 1

// Weighing one trait's gap from its share, at one place.
const steps_per_gap = 2

// Shifting counts is vectorized, so this many take one step.
const counts_per_step = 8

// Ranges can put each item in a group of its own. Thousands of groups don't fit in the processor's
// cache, so a move among them is charged up to this many more steps. With that, the steps for
// 10,000 items take about as long with ranges as without.
const most_lookup_steps = 100
const groups_per_lookup_step = 100

pub fn lookup_steps(groups: Size) -> Size {
  min(groups / groups_per_lookup_step, most_lookup_steps)
}

// Finding what a move would do to the crowding of one limit, whose windows are this wide.
pub fn weighing_steps(move: Move, width: Size) -> Int { 2 * min(width, move.distance()) }

// Shifting what lies between a move's two places, in one limit's counts or in the sequence.
pub fn shifting_steps(move: Move) -> Size { move.distance() / counts_per_step }

// Finding what a move would do to one trait's evenness.
pub fn evening_steps(move: Move) -> Int {
  match move.kind {
    :swap => steps_per_gap + shifting_steps(move)
    :reversal => steps_per_gap * move.distance()
  }
}

// Drawing one of a move's places, and weighing this many traits' gaps there.
pub fn sampling_steps(trait_count: Size) -> Int { steps_per_gap * (1 + trait_count) }
