// Gives large batches that can't fit a small `max_steps`, or the default, and checks that the
// search stops in time. Each takes a few seconds at most, unless some of the search's work isn't
// counted in its steps.

import random
import spacing { Limit, Options, Traits, arrange_anyway }

const plain_items = 1_000_000
const max_steps = 50_000_000
const time_allowed = 15s

fn check(title: Str, items: [Traits], limits: [Limit], options: Options) {
  start = Clock.monotonic()
  plan = arrange_anyway(items, limits, options: options)
  taken = Clock.monotonic() - start
  Console.print("{title}: {plan.violations.size} violations, in {taken.ms()} ms")

  if plan.violations.is_empty() { panic("the batch was meant to be hopeless") }
  if taken > time_allowed { panic("max_steps didn't stop the search in time") }
}

fn check_one_trait(title: Str, demanding: Size, at_most: Size, in_any: Size) {
  items = List.filled(plain_items, List<Text>()) + List<Traits>.filled(demanding, ["a"])
  check(title, items, [Limit { name: "a", at_most, in_any }], Options { max_steps })
}

// Each trait is on most of the items, so nearly every window is crowded.
fn check_overfull() {
  var rng = random.new(1)
  limits = List.filled_by(8, at => Limit { name: "option {at}", at_most: 1, in_any: 4 })
  items = List.filled_by(100_000, _ => limits.filter(_ => rng.chance(0.7)).map(limit => limit.name))
  check("crowded everywhere, with the default steps", items, limits, Options {})
}

fn main() {
  check_one_trait("one banned item", 1, 0, 5)
  check_one_trait("short windows", 500_000, 1, 4)
  check_one_trait("wide windows", 500_000, 100_000, 500_000)
  check_one_trait("a window wider than the line", 2, 1, 2_000_000)
  check_overfull()
}
