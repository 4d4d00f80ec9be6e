// Plans batches after a station's whole history. Whatever is in the part that no window reaches,
// it mustn't cost much more than reading it.

import random
import spacing {
  Limit, NoLimit, Options, Range, Traits, arrange, arrange_anyway_within, shortages, violations,
}
import ./stopwatch { cpu_time_of }

const time_allowed = 1s

// The artists take turns.
fn songs(size: Size, artists: Size) -> List<Traits> {
  List.filled_by(size, at => ["artist {at % artists}"])
}

fn check<E>(title: Str, call: fn() fails E) {
  taken = cpu_time_of(call)
  Console.print("{title}: {taken.ms()} ms")
  if taken > time_allowed { panic("it took too long") }
}

// Between them, these go through every part of the package that looks at the tail.
fn time_every_call(items: [Traits], limits: [Limit], tail: [Traits]) -> Duration {
  // The ban leaves something to repair.
  with_ban = limits + [Limit { name: "artist 0", at_most: 0, in_any: 1 }]
  options = Options { max_steps: 10_000_000, spread_evenly: true }
  cpu_time_of(() => {
    _ = violations(items, limits, tail)
    _ = shortages(items, limits, tail)
    _ = arrange_anyway_within(items, with_ban, [Range { item: 1, latest: 9 }], tail, options)
  })
}

// The history is compared with one that's as long, but has the same song wherever it's out of
// reach.
fn check_drawn(seed: Int) {
  var rng = random.new(seed)
  (artists, widest) = (20_000 + rng.below(30_000), 2 + rng.below(30))
  var limits = List.filled_by(artists, at => {
    Limit { name: "artist {at}", at_most: 1, in_any: 1 + rng.below(widest) }
  })

  // One trait's wide window doesn't bring the others within reach.
  if seed % 2 == 0 {
    limits.push(Limit { name: "artist 1", at_most: 90_000, in_any: 100_000 })
  }

  (items, near) = (songs(20_000, 40), songs(widest, artists))
  far = List.filled_by(100_000, _ => List<Text>.filled_by(2, _ => "artist {rng.below(artists)}"))
  plain = List<Traits>.filled(far.size, ["artist 2", "artist 3"])
  (varied, dull) = (far + near, plain + near)
  (taken, expected) = (time_every_call(items, limits, varied), time_every_call(items, limits, dull))
  Console.print("history {seed}: {taken.ms()} ms, against {expected.ms()} ms")
  if taken > expected * 3 { panic("it spent its time on what no window reaches") }
}

// Nearly all of the history's artists aren't in the batch.
fn check_station() {
  limits = List.filled_by(100_000, at => Limit { name: "artist {at}", at_most: 1, in_any: 10 })
  items = songs(100_000, 30)
  var history = songs(200_000, 100_000)

  expected = arrange(items, limits, history.last_items(9))
  if not expected.violations.is_empty() { panic("it didn't find an order that fits") }
  check("planned", () => {
    if arrange(items, limits, history) != expected { panic("the history changed the plan") }
  })

  check("recounted", () => {
    if not violations(items, limits, history).is_empty() { panic("the songs were meant to fit") }
  })

  history[0] = ["oops"]
  _ = arrange(items, limits, history) catch NoLimit { name: "oops" } { return }
  panic("a trait with no limit wasn't refused")
}

fn main() {
  for seed in 0..4 { check_drawn(seed) }
  check_station()
}
