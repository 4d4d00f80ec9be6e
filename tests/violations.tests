import spacing { NoLimit, Violation, violations }
import ./helpers { Flags, Ratios, batch, items_of, limit, limits_of, plain_violations }

const two_in_five = limit("a", 2, 5)

fn crowded(start: Int, end: Int, count: Int) -> Violation {
  Violation { limit: two_in_five, start, end, count }
}

test "a window at its limit is fine" {
  expect violations(batch("a a - - - a a"), [two_in_five]) == []
}

test "each crowded window is listed" {
  expect violations(batch("a a a - a - -"), [two_in_five]) == [crowded(0, 5, 4), crowded(1, 6, 3)]
}

test "a window that reaches into the tail starts below 0" {
  expect violations(batch("- a - - -"), [two_in_five], batch("- a a"))
    == [crowded(-3, 2, 3), crowded(-2, 3, 3)]
}

test "a window that's wholly in the tail isn't listed" {
  expect violations(batch("- -"), [two_in_five], batch("a a a - -")) == []
  expect violations([], [two_in_five], batch("a a a a a")) == []
}

test "a line that's shorter than a window is one window" {
  expect violations(batch("a a"), [two_in_five], batch("a")) == [crowded(-1, 2, 3)]
}

test "windows are listed by limit and then by place, and again for a limit that's given twice" {
  (a, b) = (limit("a", 1, 2), limit("b", 1, 2))
  expect violations(batch("ab ab a"), [b, a, b]) == [
    Violation { limit: b, start: 0, end: 2, count: 2 },
    Violation { limit: a, start: 0, end: 2, count: 2 },
    Violation { limit: a, start: 1, end: 3, count: 2 },
    Violation { limit: b, start: 0, end: 2, count: 2 },
  ]
}

test "a trait that's listed twice counts once" {
  expect violations(batch("aa aa - - -"), [two_in_five]) == []
}

test "a trait without a limit is refused, in the batch or in the tail" {
  expect violations(batch("a A"), [two_in_five]) fails NoLimit { name: "A" }
  expect violations(batch("a"), [two_in_five], batch("b")) fails NoLimit { name: "b" }
}

expect "{crowded(-1, 4, 3)}" == "a: 3 in places -1 to 3, over the limit of 2"
expect "{crowded(0, Int.min_value(), 3)}".contains("0 to -9223372036854775809")
expect "{NoLimit { name: "b" }}" == `the trait "b" has no limit`

test "it matches a plain recount" (flags: List<Flags>, ratios: Ratios, tail_flags: List<Flags>) {
  (items, limits, tail) = (items_of(flags), limits_of(ratios), items_of(tail_flags))
  expect violations(items, limits, tail) == plain_violations(items, limits, tail)
}
