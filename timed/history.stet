// Plans a batch after a station's whole history, which has many artists who aren't in the batch.
// Each answer has to come in under a second.

import spacing { Limit, NoLimit, Traits, arrange, violations }
import ./stopwatch { cpu_time_of }

const time_allowed = 1s

// The artists take turns.
fn songs(size: Size, artists: Size) -> List<Traits> {
  List.filled_by(size, at => ["artist {at % artists}"])
}

fn check<E>(title: Str, call: fn() fails E) {
  taken = cpu_time_of(call)
  Console.print("{title}: {taken.ms()} ms")
  if taken > time_allowed { panic("it took too long") }
}

fn main() {
  limits = List.filled_by(100_000, at => Limit { name: "artist {at}", at_most: 1, in_any: 10 })
  items = songs(100_000, 30)
  var history = songs(200_000, 100_000)

  expected = arrange(items, limits, history.last_items(9))
  if not expected.violations.is_empty() { panic("it didn't find an order that fits") }
  check("planned", () => {
    if arrange(items, limits, history) != expected { panic("the history changed the plan") }
  })

  check("recounted", () => {
    if not violations(items, limits, history).is_empty() { panic("the songs were meant to fit") }
  })

  history[0] = ["oops"]
  _ = arrange(items, limits, history) catch NoLimit { name: "oops" } { return }
  panic("a trait with no limit wasn't refused")
}
