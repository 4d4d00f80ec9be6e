// Plans and refuses days of 10,000 cars with five options, each car with its own range. Each call
// has to take under ten seconds.

import random
import spacing {
  Limit, Options, Overbooked, Plan, Range, Traits, arrange_anyway_within, arrange_within,
}

const size = 10_000
const time_allowed = 10s

const limits = [
  Limit { name: "A", at_most: 1, in_any: 2 },
  Limit { name: "B", at_most: 2, in_any: 3 },
  Limit { name: "C", at_most: 1, in_any: 3 },
  Limit { name: "D", at_most: 2, in_any: 5 },
  Limit { name: "E", at_most: 1, in_any: 5 },
]

// The cars are given in reverse, so this is the number of the car at a position, and the other way
// around.
fn flipped(at: Int) -> Int { size - 1 - at }

fn cars() -> List<Traits> {
  options = [("A", 3), ("B", 2), ("C", 5), ("D", 4), ("E", 7)]
  List.filled_by(size, item => {
    options.filter(option => flipped(item) % option.1 == 0).map(option => option.0)
  })
}

fn promises() -> List<Range> {
  List.filled_by(size, item => {
    car = flipped(item)
    (early, late) = if car < 100 { (0, 0) } else { (7 * car % 41, 11 * car % 43) }
    Range { item, earliest: car - early, latest: car + late }
  })
}

fn manner(options: Options) -> Str {
  if options.spread_evenly { ", spread evenly" } else { "" }
}

fn finish(title: Str, start: MonotonicTime) {
  taken = Clock.monotonic() - start
  Console.print("{title}: {taken.ms()} ms")
  if taken > time_allowed { panic("it took too long") }
}

// `ranges` has one range for each item, in their order.
fn check_kept(plan: Plan, ranges: [Range]) {
  if plan.order.sorted() != List<Size>.filled_by(size, item => item) { panic("an item is missing") }
  for place, item in plan.order {
    range = ranges[item]
    if not range.earliest <= place <= (range.latest else place) { panic("a range isn't kept") }
  }
}

fn check_day(options: Options) {
  start = Clock.monotonic()
  plan = arrange_within(cars(), limits, promises(), [], options)
  finish("a day that fits{manner(options)}", start)
  check_kept(plan, promises())
  if not plan.violations.is_empty() { panic("it didn't find an order that fits") }
}

// The search uses all of its default steps.
fn check_hopeless(reach: Size, options: Options) {
  var rng = random.new(1)
  items = List.filled_by(size, _ => limits.filter(_ => rng.chance(0.5)).map(limit => limit.name))
  ranges = List.filled_by(size, item => {
    Range {
      item,
      earliest: flipped(item) - rng.below(reach),
      latest: flipped(item) + rng.below(reach),
    }
  })

  start = Clock.monotonic()
  plan = arrange_anyway_within(items, limits, ranges, [], options)
  finish("a day that can't fit, with ranges that reach {reach} places{manner(options)}", start)
  check_kept(plan, ranges)
  if plan.violations.is_empty() { panic("the day was meant to be hopeless") }
}

// No car may have place 100, so only the whole rest of the day is overbooked.
fn check_refusal() {
  ranges = promises() + List.filled_by(size - 100, item => Range { item, earliest: 101 })
  rest = List<Size>.filled_by(size - 100, item => item)
  start = Clock.monotonic()
  _ = arrange_within(cars(), limits, ranges) catch Overbooked(refusal) {
    finish("a day that's overbooked", start)
    if refusal != (Overbooked { first: 101, last: size - 1, items: rest }) {
      panic("it named the wrong stretch")
    }

    return
  }

  panic("the day was meant to be overbooked")
}

// Only two cars can move, so the search gets stuck and starts over every few moves.
fn check_nearly_pinned() {
  var items = List<Traits>.filled(size, ["A"])
  items[0] = ["A", "B"]
  ranges = List.filled_by(size, item => {
    if item < 2 { Range { item, latest: 1 } } else { Range { item, earliest: item, latest: item } }
  })

  start = Clock.monotonic()
  plan = arrange_anyway_within(items, limits, ranges)
  finish("a day that can't fit, with all but two cars pinned", start)
  check_kept(plan, ranges)
}

fn main() {
  check_day(Options {})
  check_refusal()
  check_nearly_pinned()
  check_hopeless(20, Options {})
  check_hopeless(5_000, Options {})

  evenly = Options { spread_evenly: true }
  check_day(evenly)
  check_hopeless(5_000, evenly)
}
