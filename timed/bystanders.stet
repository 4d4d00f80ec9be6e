// Plans batches among much that has no bearing on them: limits that none of their items come under,
// and a history that no window reaches. That mustn't cost much more than reading it.

import random
import spacing {
  Limit, NoLimit, Options, Range, Traits, WindowSize, arrange, arrange_anyway,
  arrange_anyway_within, shortages, violations,
}
import ./stopwatch { cpu_time_of }

const time_allowed = 1s

// The artists take turns.
fn songs(size: Size, artists: Size) -> List<Traits> {
  List.filled_by(size, at => ["artist {at % artists}"])
}

// Each artist may be heard once in any `in_any` songs.
fn artist_limits(artists: Size, in_any: WindowSize) -> List<Limit> {
  List.filled_by(artists, at => Limit { name: "artist {at}", at_most: 1, in_any })
}

// Banning an artist leaves something to repair.
fn with_ban(limits: [Limit]) -> List<Limit> {
  limits + [Limit { name: "artist 0", at_most: 0, in_any: 1 }]
}

fn timed<E>(title: Str, call: fn() fails E) {
  taken = cpu_time_of(call)
  Console.print("{title}: {taken.ms()} ms")
  if taken > time_allowed { panic("it took too long") }
}

fn check(title: Str, items: [Traits], limits: [Limit], tail: [Traits]) {
  timed("{title}, recounted", () => {
    if not violations(items, limits, tail).is_empty() { panic("the songs were meant to fit") }
  })

  timed("{title}, arranged", () => {
    if not arrange(items, limits, tail).violations.is_empty() {
      panic("it found no order that fits")
    }
  })

  banned = with_ban(limits)
  timed("{title}, repaired", () => {
    plan = arrange_anyway(items, banned, tail, Options { max_steps: 10_000_000 })
    if plan.violations.is_empty() { panic("the batch was meant to be hopeless") }
  })
}

// Between them, these go through every part of the package that looks at the tail.
fn time_every_call(items: [Traits], limits: [Limit], tail: [Traits]) -> Duration {
  banned = with_ban(limits)
  options = Options { max_steps: 10_000_000, spread_evenly: true }
  cpu_time_of(() => {
    _ = violations(items, limits, tail)
    _ = shortages(items, limits, tail)
    _ = arrange_anyway_within(items, banned, [Range { item: 1, latest: 9 }], tail, options)
  })
}

// The history is compared with one that's as long, but has the same song wherever it's out of
// reach.
fn check_drawn(seed: Int) {
  var rng = random.new(seed)
  (artists, widest) = (20_000 + rng.below(30_000), 2 + rng.below(30))
  var limits = List.filled_by(artists, at => {
    Limit { name: "artist {at}", at_most: 1, in_any: 1 + rng.below(widest) }
  })

  // One trait's wide window doesn't bring the others within reach.
  if seed % 2 == 0 {
    limits.push(Limit { name: "artist 1", at_most: 90_000, in_any: 100_000 })
  }

  (items, near) = (songs(20_000, 40), songs(widest, artists))
  far = List.filled_by(100_000, _ => List<Text>.filled_by(2, _ => "artist {rng.below(artists)}"))
  plain = List<Traits>.filled(far.size, ["artist 2", "artist 3"])
  (varied, dull) = (far + near, plain + near)
  (taken, expected) = (time_every_call(items, limits, varied), time_every_call(items, limits, dull))
  Console.print("history {seed}: {taken.ms()} ms, against {expected.ms()} ms")
  if taken > expected * 3 { panic("it spent its time on what no window reaches") }
}

// Nearly all of the history's artists aren't in the batch.
fn check_station() {
  (items, limits) = (songs(100_000, 30), artist_limits(100_000, 10))
  var history = songs(200_000, 100_000)
  check("100,000 songs after 200,000 by other artists", items, limits, history)
  if arrange(items, limits, history) != arrange(items, limits, history.last_items(9)) {
    panic("the history changed the plan")
  }

  history[0] = ["oops"]
  _ = arrange(items, limits, history) catch NoLimit { name: "oops" } { return }
  panic("a trait with no limit wasn't refused")
}

fn main() {
  check(
    "500 songs, and limits for 200,000 artists",
    songs(500, 300),
    artist_limits(200_000, 20),
    [],
  )
  check("50,000 songs, and the same limits", songs(50_000, 30), artist_limits(200_000, 20), [])
  check(
    "2,000 songs after a million others",
    songs(2_000, 2_000),
    artist_limits(2_000, 20),
    songs(1_000_000, 2_000),
  )
  for seed in 0..4 { check_drawn(seed) }
  check_station()
}
