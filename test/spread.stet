// Spreads large days of cars evenly, and checks their drift and the time that they take.

import random
import spacing { Limit, Options, Range, Traits, arrange_within }

const limits = [
  Limit { name: "A", at_most: 1, in_any: 2 },
  Limit { name: "B", at_most: 2, in_any: 3 },
  Limit { name: "C", at_most: 1, in_any: 3 },
  Limit { name: "D", at_most: 2, in_any: 5 },
  Limit { name: "E", at_most: 1, in_any: 5 },
]

// The cars with more options come first.
fn slack_day(size: Size) -> List<Traits> {
  options: List<(Text, Int)> = [("A", 5), ("B", 4), ("C", 9), ("D", 6), ("E", 11)]
  cars = List<Traits>.filled_by(size, car => {
    options.filter(option => car % option.1 == 0).map(option => option.0)
  })

  cars.sorted_by(car => -car.size)
}

// A line that fits, with each option nearly wherever its limit allows, and then shuffled.
fn tight_day(size: Size) -> List<Traits> {
  var rng = random.new(1), cars = List.filled(size, List<Text>())
  for limit in limits {
    for place in 0..size {
      recent = cars[..place].last_items(limit.in_any - 1).count(car => car.has(limit.name))
      if recent < limit.at_most and rng.chance(0.9) { cars[place].push(limit.name) }
    }
  }

  rng.shuffle(edit cars)
  cars
}

fn drift(order: [Size], cars: [Traits], name: Text) -> F64 {
  total = cars.count(car => car.has(name))
  var count = 0, furthest = 0
  for place, car in order {
    count += Int(cars[car].has(name))
    furthest = max(furthest, (count * cars.size - total * (place + 1)).abs())
  }

  F64(furthest) / F64(cars.size)
}

fn check(title: Str, cars: [Traits], ranges: [Range], most_drift: F64, time_allowed: Duration) {
  start = Clock.monotonic()
  plan = arrange_within(cars, limits, ranges, [], Options { spread_evenly: true })
  taken = Clock.monotonic() - start
  drifts = limits.map(limit => drift(plan.order, cars, limit.name))
  Console.print("{title}: drifts of {drifts.map(one => one.to_fixed(2))}, in {taken.ms()} ms")

  if not plan.violations.is_empty() { panic("it didn't find an order that fits") }
  if drifts.any(one => one > most_drift) { panic("an option drifts too far") }
  if taken > time_allowed { panic("it took too long") }
}

fn main() {
  check("10,000 cars", slack_day(10_000), [], 2.0, 10s)

  // The first pass doesn't see the pins coming, and so has to be repaired.
  pins = List.filled_by(100, at => {
    Range { item: 37 * at, earliest: 1_000 * at + 7, latest: 1_000 * at + 7 }
  })

  check("100,000 cars, some of them pinned", slack_day(100_000), pins, 2.0, 30s)
  check("100,000 cars with little room to spare", tight_day(100_000), [], 5.0, 30s)

  // Every third car has A, and the plain ones of the first half are due by its end.
  thirds = List<Traits>.filled_by(100_000, car => if car % 3 == 0 { ["A"] } else { [] })
  due = List
    .filled_by(50_000, item => Range { item, latest: 49_999 })
    .filter(range => range.item % 3 != 0)
  check("100,000 cars, a third of them due by midday", thirds, due, 2.0, 30s)
}
