import spacing { Options, Range, Traits, arrange, arrange_anyway, arrange_within, violations }
import ./helpers { batch, expect_honest, keeps, limit, pin }
import ./samples { car_limits }

// A hundred cars with little room to spare. The trait a needs every other place.
fn tight_cars() -> List<Traits> {
  models = batch("ad abc abe bc d b bcd cd acd c ac abce bd ade a be e ae ab abd ace abcde")
  counts = [6, 10, 2, 2, 8, 15, 1, 5, 2, 3, 2, 1, 8, 3, 10, 4, 4, 2, 4, 6, 1, 1]
  var cars = List<Traits>()
  for at, model in models { cars.grow_by(counts[at], model) }
  cars
}

test "repairs clear what the first pass leaves" {
  cars = tight_cars()
  expect not arrange(cars, car_limits, options: Options { max_steps: 0 }).violations.is_empty()
  plan = arrange(cars, car_limits, options: Options { seed: each(0..3) })
  expect_honest(plan, cars, car_limits, [])
  expect plan.violations == []
}

test "repairs respect the tail" {
  // Cutting a line that fits gives a tail and a batch that are known to fit.
  all_cars = tight_cars()
  line = arrange(all_cars, car_limits).order.map(car => all_cars[car])
  (tail, cars) = (line[..10], line[10..].sorted())
  expect not arrange(cars, car_limits, tail, Options { max_steps: 0 }).violations.is_empty()
  plan = arrange(cars, car_limits, tail)
  expect_honest(plan, cars, car_limits, tail)
  expect plan.violations == []
}

test "it stops when nothing is left to mend, however many steps it may take" {
  // The tail alone puts two windows over, and no order can mend those.
  cars = tight_cars() + batch("- - - - -")
  plan = arrange(cars, car_limits, batch("e e e"), Options { max_steps: Size.largest() })
  expect plan.violations.map(window => (window.start, window.count)) == [(-3, 3), (-2, 2)]
}

test "the same seed finds the same order" {
  options = Options { seed: each(0, -1, Int.max_value()), max_steps: each(0, 5_000, 100_000) }
  plan = arrange(tight_cars(), car_limits, options: options)
  expect arrange(tight_cars(), car_limits, options: options) == plan
  expect arrange_anyway(tight_cars(), car_limits, options: options) == plan
}

test "another seed finds another order" {
  expect arrange(tight_cars(), car_limits).order
    != arrange(tight_cars(), car_limits, options: Options { seed: 1 }).order
}

test "a trait that's too common is spread out, and not piled at the end" {
  items = batch("a ".repeat(12) + "- ".repeat(12))
  plan = arrange_anyway(items, [limit("a", 1, 4)], options: Options { max_steps: 200_000 })
  expect plan.violations.all(window => window.count == 2)
}

test "a batch that already fits isn't made crowded" {
  // It's so tight that the search doesn't find a way to fit it from scratch.
  items = batch("bcdef acg ae bcd cfg eg abd - aefg bcdg ce a")
    + batch("bdfg aceg c bde acfg cg abe cd cefg a bcg acde")
  limits = [
    limit("a", 2, 5),
    limit("b", 1, 3),
    limit("c", 2, 3),
    limit("d", 1, 3),
    limit("e", 2, 5),
    limit("f", 1, 4),
    limit("g", 2, 4),
  ]

  expect violations(items, limits) == []
  expect arrange(items, limits).violations == []
}

test "the last cars of a long day are repaired in as few steps as if they were alone" {
  done = batch("- ".repeat(9_900))
  (cars, pins) = (done + tight_cars(), List.filled_by(done.size, item => pin(item, item)))
  expect not arrange_within(cars, car_limits, pins, [], Options { max_steps: 0 }).violations
    .is_empty()

  options = Options { seed: each(0..3), max_steps: 10_000_000 }
  expect arrange(tight_cars(), car_limits, done, options).violations == []
  plan = arrange_within(cars, car_limits, pins, [], options)
  expect plan.violations == [] and keeps(plan.order, pins)
}

test "it stops when only pinned items crowd the line, however many steps it may take" {
  cars = batch("e e - - - - -") + tight_cars()
  pins = List.filled_by(7, item => pin(item, item))
  plan = arrange_within(cars, car_limits, pins, [], Options { max_steps: Size.largest() })
  expect plan.violations.map(window => (window.start, window.count)) == [(0, 2)]
}

test "it stops at once if the pins leave nothing to choose" {
  pins = [pin(0, 1), pin(2, 2)] + each([pin(1, 0)], List<Range>())
  plan = arrange_within(batch("a a -"), car_limits, pins, [], Options { max_steps: Size.largest() })
  expect plan.order == [1, 0, 2] and plan.violations.size == 1
}
