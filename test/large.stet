// Arranges large batches, and checks each plan. Each batch is a line that fits, shuffled.

import random
import spacing { Limit, arrange, violations }
import ../tests/samples { car_limits, line_that_fits }

const tail_size = 100

fn check(title: Str, size: Size, limits: [Limit], chance: F64) {
  var rng = random.new(1), tail = line_that_fits(tail_size + size, limits, chance, edit rng)
  var items = tail.split_off(tail_size)
  rng.shuffle(edit items)

  start = Clock.monotonic()
  plan = arrange(items, limits, tail)
  Console.print(
    "{title}: {plan.violations.size} violations, in {(Clock.monotonic() - start).ms()} ms"
  )

  if plan.order.sorted() != List<Size>.filled_by(size, item => item) { panic("an item is missing") }
  if violations(plan.order.map(item => items[item]), limits, tail) != plan.violations {
    panic("the violations differ from a recount")
  }

  if not plan.violations.is_empty() { panic("it didn't find an order that fits") }
}

fn main() {
  check("100,000 cars with 5 options", 100_000, car_limits, 0.9)

  options =
    List.filled_by(20, at => Limit { name: "option {at}", at_most: 1 + at % 3, in_any: 4 + at })
  check("10,000 cars with 20 options", 10_000, options, 0.3)

  artists = List.filled_by(1_000, at => Limit { name: "artist {at}", at_most: 1, in_any: 200 })
  check("10,000 songs by 1,000 artists", 10_000, artists, 0.002)

  shifts = [
    Limit { name: "g", at_most: 2_000, in_any: 5_000 },
    Limit { name: "f", at_most: 300, in_any: 1_000 },
  ]
  check("20,000 cars with windows of thousands", 20_000, car_limits[..] + shifts, 0.7)
}
