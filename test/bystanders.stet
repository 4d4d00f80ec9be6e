// Plans a small batch among much that has no bearing on it, and checks that this costs little. Each
// call takes well under a second, unless it does its work for all that it's given.

import spacing { Limit, Traits, arrange }

const time_allowed = 10s

// Each artist may be heard once in any 20 songs.
fn limits_for(artists: Size) -> List<Limit> {
  List.filled_by(artists, at => Limit { name: "artist {at}", at_most: 1, in_any: 20 })
}

// The artists take turns.
fn songs(size: Size, artists: Size) -> List<Traits> {
  List.filled_by(size, at => ["artist {at % artists}"])
}

fn check(title: Str, items: [Traits], limits: [Limit], tail: [Traits]) {
  start = Clock.monotonic()
  plan = arrange(items, limits, tail)
  taken = Clock.monotonic() - start
  Console.print("{title}: {plan.violations.size} violations, in {taken.ms()} ms")

  if not plan.violations.is_empty() { panic("it didn't find an order that fits") }
  if taken > time_allowed {
    panic("it spent its time on what has no bearing on the batch")
  }
}

fn main() {
  check("500 songs, and limits for 200,000 artists", songs(500, 300), limits_for(200_000), [])
  check("50,000 songs, and the same limits", songs(50_000, 30), limits_for(200_000), [])
  check(
    "2,000 songs after a million others",
    songs(2_000, 2_000),
    limits_for(2_000),
    songs(1_000_000, 2_000),
  )
}
