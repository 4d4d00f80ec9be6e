import spacing {
  NoLimit, Options, Plan, Shortage, TooCommon, Violation, arrange, arrange_anyway, shortages,
}
import ./helpers { Flags, Ratios, batch, expect_honest, items_of, limit, limits_of }

test "demanding items are spaced out, and identical ones keep their order" {
  expect arrange(batch("a a a - -"), [limit("a", 1, 2)])
    == Plan { order: [0, 3, 1, 4, 2], violations: [] }
}

test "the batch starts gently after a demanding tail" {
  expect arrange(batch("a - -"), [limit("a", 1, 3)], batch("- a")).order == [1, 2, 0]
}

test "a window that the tail has already spoiled is listed, and isn't made worse" {
  plan = arrange(batch("a - -"), [limit("a", 1, 3)], batch("a a"))
  expect plan.order == [1, 2, 0]
  expect plan.violations.map(window => (window.start, window.end, window.count)) == [(-2, 1, 2)]
}

test "a banned trait in the tail is listed, and the batch isn't refused" {
  ban = limit("a", 0, 3)
  expect arrange(batch("- - -"), [ban], batch("a")) == Plan {
    order: [0, 1, 2],
    violations: [Violation { limit: ban, start: -1, end: 2, count: 1 }],
  }
}

test "an empty batch, and one without limits" {
  expect arrange([], [limit("a", 0, 2)], batch("a a")) == Plan { order: [], violations: [] }
  expect arrange(batch("- - -"), []) == Plan { order: [0, 1, 2], violations: [] }
}

test "a trait that's too common is refused, unless an order is wanted anyway" {
  (items, limits) = (batch("a a a -"), [limit("a", 1, 2)])
  refusal = TooCommon { shortages: [Shortage { name: "a", count: 3, room: 2 }] }
  expect arrange(items, limits) fails TooCommon {
    shortages: [Shortage { name: "a", count: 3, room: 2 }],
  }

  expect "{refusal}" == "too common to fit: a: 3 in the batch, and room for 2"
  expect arrange_anyway(items, limits).violations.size == 1
}

test "the tail can leave no room in a line that's shorter than a window" {
  (items, rare, tail) = (batch("a -"), limit("a", 1, 10), batch("a"))
  expect arrange(items, [rare], tail) fails TooCommon {
    shortages: [Shortage { name: "a", count: 1, room: 0 }],
  }

  expect arrange_anyway(items, [rare], tail).violations
    == [Violation { limit: rare, start: -1, end: 2, count: 2 }]
}

test "traits that fit alone but not together get an order, with its violations" {
  expect arrange(batch("ab a b"), [limit("a", 1, 2), limit("b", 1, 2)]).violations.size == 1
}

test "a trait without a limit is refused" {
  expect arrange(batch("b"), [limit("a", 1, 2)]) fails NoLimit { name: "b" }
  expect arrange_anyway([], [], batch("b")) fails NoLimit { name: "b" }
}

test "limits can be as large as a size can be" {
  huge = Size.largest()
  plan =
    arrange_anyway(batch("ab ab -"), [limit("a", 1, huge), limit("b", huge - 1, huge)], batch("a"))
  expect plan.violations.map(window => (window.start, window.end, window.count)) == [(-1, 3, 3)]
}

test "every plan is honest, stable and repeatable" (
  flags: List<Flags>,
  ratios: Ratios,
  tail_flags: List<Flags>,
  seed: Int,
) {
  (items, limits, tail) = (items_of(flags), limits_of(ratios), items_of(tail_flags))
  options = Options { seed, max_steps: 20_000, spread_evenly: each(false, true) }
  plan = arrange_anyway(items, limits, tail, options)
  expect_honest(plan, items, limits, tail)
  for place, item in plan.order {
    expect plan.order[..place].all(earlier => items[earlier] != items[item] or earlier < item)
  }

  if shortages(items, limits, tail).is_empty() {
    expect arrange(items, limits, tail, options) == plan
  } else {
    expect arrange(items, limits, tail) fails TooCommon { .. }
  }
}
