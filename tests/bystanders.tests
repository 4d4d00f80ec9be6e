// What has no bearing on a batch mustn't change its plan, even by using up the search's steps.
// timed/bystanders.stet checks that it takes little time.

import spacing { Options, arrange_anyway, shortages }
import ./helpers { Flags, Ratio, Ratios, expect_honest, items_of, limit, limits_of }

type Steps = Int where 0 <= it <= 2_000

test "limits that none of the batch's items come under don't change the order" (
  flags: List<Flags>,
  ratios: Ratios,
  tail_flags: List<Flags>,
  unused: List<Ratio>,
  max_steps: Steps,
  seed: Int,
) {
  (items, limits, tail) = (items_of(flags), limits_of(ratios), items_of(tail_flags))

  // The trait x is only in the tail, and y is nowhere.
  marked_tail = tail.map(item => item + ["x"])
  more_limits = unused.map(ratio => limit("y", ratio.at_most, ratio.at_most + ratio.slack + 1))
    + limits
    + [limit("x", 1, 3)]

  options = Options { seed, max_steps, spread_evenly: each(false, true) }
  plan = arrange_anyway(items, more_limits, marked_tail, options)
  expect_honest(plan, items, more_limits, marked_tail)
  expect plan.order == arrange_anyway(items, limits, tail, options).order
  expect shortages(items, more_limits, marked_tail) == shortages(items, limits, tail)
}

test "the part of the tail that no window reaches doesn't change the plan" (
  flags: List<Flags>,
  ratios: Ratios,
  tail_flags: List<Flags>,
  history_flags: List<Flags>,
  max_steps: Steps,
) {
  (items, limits) = (items_of(flags), limits_of(ratios))
  whole = items_of(history_flags + tail_flags)
  reach = limits.map(rule => rule.in_any - 1).max() else 0
  near = whole.last_items(reach)

  options = Options { max_steps, spread_evenly: each(false, true) }
  plan = arrange_anyway(items, limits, whole, options)
  expect_honest(plan, items, limits, whole)
  expect plan == arrange_anyway(items, limits, near, options)
  expect shortages(items, limits, whole) == shortages(items, limits, near)
}
