// Spreads large days of cars evenly, and checks their drift and the time that they take.

import random
import spacing { Options, Range, Traits, arrange_within }
import ../tests/samples { car_limits, drift, even_line, every_third, line_that_fits, slack_cars }

// The cars with more options come first.
fn slack_day(size: Size) -> List<Traits> { even_line(size, slack_cars).sorted_by(car => -car.size) }

// Each option is nearly wherever its limit allows, and then the line is shuffled.
fn tight_day(size: Size) -> List<Traits> {
  var rng = random.new(1), cars = line_that_fits(size, car_limits, 0.9, edit rng)
  rng.shuffle(edit cars)
  cars
}

fn check(title: Str, cars: [Traits], ranges: [Range], most_drift: F64, time_allowed: Duration) {
  start = Clock.monotonic()
  plan = arrange_within(cars, car_limits, ranges, [], Options { spread_evenly: true })
  taken = Clock.monotonic() - start
  drifts = car_limits.map(limit => drift(plan.order, cars, limit.name))
  Console.print("{title}: drifts of {drifts.map(one => one.to_fixed(2))}, in {taken.ms()} ms")

  if not plan.violations.is_empty() { panic("it didn't find an order that fits") }
  if drifts.any(one => one > most_drift) { panic("an option drifts too far") }
  if taken > time_allowed { panic("it took too long") }
}

fn main() {
  check("10,000 cars", slack_day(10_000), [], 2.0, 10s)

  // The first pass doesn't see the pins coming, and so has to be repaired.
  pins = List.filled_by(100, at => {
    Range { item: 37 * at, earliest: 1_000 * at + 7, latest: 1_000 * at + 7 }
  })

  check("100,000 cars, some of them pinned", slack_day(100_000), pins, 2.0, 30s)
  check("100,000 cars with little room to spare", tight_day(100_000), [], 5.0, 30s)

  // Every third car has an option, and the plain ones of the first half are due by its end.
  thirds = even_line(100_000, every_third)
  due = List
    .filled_by(50_000, item => Range { item, latest: 49_999 })
    .filter(range => range.item % 3 != 0)
  check("100,000 cars, a third of them due by midday", thirds, due, 2.0, 30s)
}
