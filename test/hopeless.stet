// Gives large batches that can't fit a small `max_steps`, and checks that the search stops in time.
// Each takes under a second, unless some of the search's work isn't counted in its steps.

import spacing { Limit, Options, Traits, arrange_anyway }

const plain_items = 1_000_000
const max_steps = 50_000_000
const time_allowed = 15s

fn check(title: Str, demanding: Size, at_most: Size, in_any: Size) {
  items = List.filled(plain_items, List<Text>()) + List<Traits>.filled(demanding, ["a"])
  start = Clock.monotonic()
  plan =
    arrange_anyway(items, [Limit { name: "a", at_most, in_any }], options: Options { max_steps })
  taken = Clock.monotonic() - start
  Console.print("{title}: {plan.violations.size} violations, in {taken.ms()} ms")

  if plan.violations.is_empty() { panic("the batch was meant to be hopeless") }
  if taken > time_allowed { panic("max_steps didn't stop the search in time") }
}

fn main() {
  check("one banned item", 1, 0, 5)
  check("short windows", 500_000, 1, 4)
  check("wide windows", 500_000, 100_000, 500_000)
  check("a window wider than the line", 2, 1, 2_000_000)
}
