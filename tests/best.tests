// Nothing promises the best order, but a batch of a few items should get it, and no batch should
// get a worse one than it came in.

import spacing { Limit, Options, Traits, Violation, arrange_anyway }
import ./helpers { Flags, Ratios, batch, items_of, limit, limits_of, plain_violations }

// The sum of the squares of what the batch puts each window over by.
fn penalty(violations: [Violation], tail: [Traits]) -> Int {
  violations.sum(window => {
    from_tail = tail.last_items(max(-window.start, 0)).count(item => item.has(window.limit.name))
    (window.count - max(window.limit.at_most, from_tail)).pow(2)
  })
}

fn least_penalty(edit items: [Traits], fixed: Size, limits: [Limit], tail: [Traits]) -> Int {
  if fixed == items.size { return penalty(plain_violations(items, limits, tail), tail) }
  var least = Int.max_value()
  for at in fixed..items.size {
    items.swap(fixed, at)
    least = min(least, least_penalty(edit items, fixed + 1, limits, tail))
    items.swap(fixed, at)
  }

  least
}

fn expect_best(take items: List<Traits>, limits: [Limit], tail: [Traits]) {
  plan = arrange_anyway(items, limits, tail, Options { max_steps: 500_000 })
  var reordered = items
  expect penalty(plan.violations, tail) == least_penalty(edit reordered, 0, limits, tail)
}

test "a small batch gets the best order" (
  flags: List<Flags>,
  ratios: Ratios,
  tail_flags: List<Flags>,
) {
  expect_best(
    items_of(flags.first_items(5)),
    limits_of(ratios),
    items_of(tail_flags.first_items(6)),
  )
}

test "it gets out of an order that no swap or reversal improves" {
  expect_best(
    batch("abc a abc bc"),
    [limit("a", 1, 3), limit("b", 1, 3), limit("c", 1, 2)],
    batch("bc bc"),
  )
  expect_best(
    batch("ab b ac abc"),
    [limit("a", 1, 3), limit("b", 1, 3), limit("c", 2, 3)],
    batch("a ac"),
  )
}

type Steps = Int where 0 <= it <= 2_000

test "a plan is never worse than the given order, however short the search" (
  flags: List<Flags>,
  ratios: Ratios,
  tail_flags: List<Flags>,
  max_steps: Steps,
  seed: Int,
) {
  (limits, tail) = (limits_of(ratios), items_of(tail_flags))

  // A longer search makes the order that's given hard to beat.
  unplanned = items_of(flags)
  earlier = arrange_anyway(unplanned, limits, tail, Options { max_steps: 20_000 })
  for items in [unplanned, earlier.order.map(item => unplanned[item])] {
    plan = arrange_anyway(items, limits, tail, Options { seed, max_steps })
    expect penalty(plan.violations, tail) <= penalty(plain_violations(items, limits, tail), tail)
  }
}
