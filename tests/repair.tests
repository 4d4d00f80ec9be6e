import spacing { Options, Traits, arrange, arrange_anyway }
import ./helpers { batch, expect_honest, limit }

const car_limits = [
  limit("a", 1, 2),
  limit("b", 2, 3),
  limit("c", 1, 3),
  limit("d", 2, 5),
  limit("e", 1, 5),
]

// A hundred cars with little room to spare. The trait a needs every other place.
fn tight_cars() -> List<Traits> {
  models = batch("ad abc abe bc d b bcd cd acd c ac abce bd ade a be e ae ab abd ace abcde")
  counts = [6, 10, 2, 2, 8, 15, 1, 5, 2, 3, 2, 1, 8, 3, 10, 4, 4, 2, 4, 6, 1, 1]
  var cars = List<Traits>()
  for at, model in models { cars.grow_by(counts[at], model) }
  cars
}

test "repairs clear what the first pass leaves" {
  cars = tight_cars()
  expect not arrange(cars, car_limits, options: Options { max_steps: 0 }).violations.is_empty()
  plan = arrange(cars, car_limits, options: Options { seed: each(0..3) })
  expect_honest(plan, cars, car_limits, [])
  expect plan.violations == []
}

test "repairs respect the tail" {
  // Cutting a line that fits gives a tail and a batch that are known to fit.
  all_cars = tight_cars()
  line = arrange(all_cars, car_limits).order.map(car => all_cars[car])
  (tail, cars) = (line[..10], line[10..].sorted())
  expect not arrange(cars, car_limits, tail, Options { max_steps: 0 }).violations.is_empty()
  plan = arrange(cars, car_limits, tail)
  expect_honest(plan, cars, car_limits, tail)
  expect plan.violations == []
}

test "another seed finds another order" {
  expect arrange(tight_cars(), car_limits).order
    != arrange(tight_cars(), car_limits, options: Options { seed: 1 }).order
}

test "a trait that's too common is spread out, and not piled at the end" {
  items = batch("a ".repeat(12) + "- ".repeat(12))
  plan = arrange_anyway(items, [limit("a", 1, 4)], options: Options { max_steps: 200_000 })
  expect plan.violations.all(window => window.count == 2)
}
