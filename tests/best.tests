// Nothing promises the best order, but a batch of a few items should get it, and no batch should
// get a worse one than it came in.

import spacing { Limit, Options, Range, Traits, Violation, arrange_anyway, arrange_anyway_within }
import ./helpers {
  Flags, Promise, Ratios, batch, items_of, keeps, limit, limits_of, permits, plain_violations,
  ranges_of,
}

// The sum of the squares of what the batch puts each window over by.
fn crowding(violations: [Violation], tail: [Traits]) -> Int {
  violations.sum(window => {
    from_tail = tail.last_items(max(-window.start, 0)).count(item => item.has(window.limit.name))
    (window.count - max(window.limit.at_most, from_tail)).pow(2)
  })
}

// Tries each order that starts with `order[..fixed]` and keeps the ranges.
fn least_crowding(
  edit order: [Size],
  fixed: Size,
  ranges: [Range],
  weigh: fn([Size]) -> Int,
) -> Int {
  if fixed == order.size { return weigh(order) }
  var least = Int.max_value()
  for at in fixed..order.size {
    if not permits(ranges, order[at], fixed) { continue }
    order.swap(fixed, at)
    least = min(least, least_crowding(edit order, fixed + 1, ranges, weigh))
    order.swap(fixed, at)
  }

  least
}

fn expect_best(items: [Traits], limits: [Limit], tail: [Traits], ranges: [Range] = []) {
  options = Options { max_steps: 500_000 }
  plan = if ranges.is_empty() {
    arrange_anyway(items, limits, tail, options)
  } else {
    arrange_anyway_within(items, limits, ranges, tail, options)
  }

  var order = List<Size>.filled_by(items.size, item => item)
  least = least_crowding(edit order, 0, ranges, tried => {
    crowding(plain_violations(tried.map(item => items[item]), limits, tail), tail)
  })

  expect crowding(plan.violations, tail) == least
}

test "a small batch gets the best order" (
  flags: List<Flags>,
  ratios: Ratios,
  tail_flags: List<Flags>,
) {
  expect_best(
    items_of(flags.first_items(5)),
    limits_of(ratios),
    items_of(tail_flags.first_items(6)),
  )
}

test "it gets out of an order that no swap or reversal improves" {
  expect_best(
    batch("abc a abc bc"),
    [limit("a", 1, 3), limit("b", 1, 3), limit("c", 1, 2)],
    batch("bc bc"),
  )
  expect_best(
    batch("ab b ac abc"),
    [limit("a", 1, 3), limit("b", 1, 3), limit("c", 2, 3)],
    batch("a ac"),
  )
}

test "where the tail alone has put a window over, only what the batch adds counts" {
  (items, tail) = (batch("b b a"), batch("- b a a"))
  limits = [limit("a", 1, 5), limit("b", 1, 5)]
  expect crowding(plain_violations(items, limits, tail), tail) == 7
  expect crowding(arrange_anyway(items, limits, tail).violations, tail) == 5
  expect_best(items, limits, tail)
}

type Steps = Int where 0 <= it <= 2_000

test "a plan is never worse than the given order, however short the search" (
  flags: List<Flags>,
  ratios: Ratios,
  tail_flags: List<Flags>,
  max_steps: Steps,
  seed: Int,
) {
  (limits, tail) = (limits_of(ratios), items_of(tail_flags))

  // A longer search makes the order that's given hard to beat.
  unplanned = items_of(flags)
  earlier = arrange_anyway(unplanned, limits, tail, Options { max_steps: 20_000 })
  for items in [unplanned, earlier.order.map(item => unplanned[item])] {
    plan = arrange_anyway(items, limits, tail, Options { seed, max_steps })
    expect crowding(plan.violations, tail) <= crowding(plain_violations(items, limits, tail), tail)
  }
}

test "a small batch gets the best order that keeps its ranges" (
  flags: [Flags; 6],
  ratios: Ratios,
  promises: List<Promise>,
  tail_flags: List<Flags>,
) {
  (items, limits, tail) = (items_of(flags), limits_of(ratios), items_of(tail_flags.first_items(6)))
  expect_best(items, limits, tail, ranges_of(promises.first_items(6), items.size))
}

test "a plan is never worse than a given order that keeps the ranges" (
  flags: List<Flags>,
  ratios: Ratios,
  promises: List<Promise>,
  tail_flags: List<Flags>,
  max_steps: Steps,
  seed: Int,
) {
  (unplanned, limits, tail) = (items_of(flags), limits_of(ratios), items_of(tail_flags))

  // Each item's range lies around the place that a longer search gave it.
  earlier = arrange_anyway(unplanned, limits, tail, Options { max_steps: 20_000 })
  items = earlier.order.map(item => unplanned[item])
  ranges = ranges_of(promises.map(promise => Promise { ..promise, turn: 128 }), items.size)
  expect keeps(List<Size>.filled_by(items.size, item => item), ranges)

  plan = arrange_anyway_within(items, limits, ranges, tail, Options { seed, max_steps })
  expect crowding(plan.violations, tail) <= crowding(earlier.violations, tail)
}

test "a plan is never more crowded for being spread evenly" (
  flags: List<Flags>,
  ratios: Ratios,
  promises: List<Promise>,
  tail_flags: List<Flags>,
  max_steps: Steps,
  seed: Int,
) {
  (items, limits, tail) = (items_of(flags), limits_of(ratios), items_of(tail_flags))
  ranges = ranges_of(promises.first_items(each(0, promises.size)), items.size)
  options = Options { seed, max_steps: max_steps * each(1, 20) }
  plain = arrange_anyway_within(items, limits, ranges, tail, options)
  spread =
    arrange_anyway_within(items, limits, ranges, tail, Options { ..options, spread_evenly: true })
  expect crowding(spread.violations, tail) <= crowding(plain.violations, tail)
}
