// Plans batches among much that has no bearing on them, and checks that this costs little. Each
// call takes a second or so at most, unless it does its work for all that it's given.

import spacing { Limit, Options, Traits, arrange, arrange_anyway, violations }

const time_allowed = 10s

// Each artist may be heard once in any 20 songs.
fn limits_for(artists: Size) -> List<Limit> {
  List.filled_by(artists, at => Limit { name: "artist {at}", at_most: 1, in_any: 20 })
}

// The artists take turns.
fn songs(size: Size, artists: Size) -> List<Traits> {
  List.filled_by(size, at => ["artist {at % artists}"])
}

fn timed<E>(title: Str, call: fn() fails E) {
  start = Clock.monotonic()
  call()
  taken = Clock.monotonic() - start
  Console.print("{title}: {taken.ms()} ms")
  if taken > time_allowed {
    panic("it spent its time on what has no bearing on the batch")
  }
}

fn check(title: Str, items: [Traits], limits: [Limit], tail: [Traits]) {
  timed("{title}, recounted", () => {
    if not violations(items, limits, tail).is_empty() { panic("the songs were meant to fit") }
  })

  timed("{title}, arranged", () => {
    if not arrange(items, limits, tail).violations.is_empty() {
      panic("it found no order that fits")
    }
  })

  // Banning an artist leaves something to repair.
  with_ban = limits + [Limit { name: "artist 0", at_most: 0, in_any: 1 }]
  timed("{title}, repaired", () => {
    plan = arrange_anyway(items, with_ban, tail, Options { max_steps: 10_000_000 })
    if plan.violations.is_empty() { panic("the batch was meant to be hopeless") }
  })
}

fn main() {
  check("500 songs, and limits for 200,000 artists", songs(500, 300), limits_for(200_000), [])
  check("50,000 songs, and the same limits", songs(50_000, 30), limits_for(200_000), [])
  check(
    "2,000 songs after a million others",
    songs(2_000, 2_000),
    limits_for(2_000),
    songs(1_000_000, 2_000),
  )
}
