// Plans and refuses days of 10,000 cars with five options, each car with its own range. Each call
// has to take under ten seconds, and not much longer than it usually does.

import random
import spacing { Options, Overbooked, Plan, Range, Traits, arrange_anyway_within, arrange_within }
import ../tests/samples { busy_cars, car_limits, even_line }
import ./stopwatch { cpu_time_of }

const size = 10_000
const time_allowed = 10s

// Machines differ in speed, so a day is also measured in yardsticks. It fails if it takes this many
// times its usual number of them on each of its tries. After a change that's meant to alter a day's
// time, copy the number that's printed into `main`.
const most_slowdown = 1.7
const tries = 4

// The cars are given in reverse, so this is the number of the car at a position, and the other way
// around.
fn flipped(at: Int) -> Int { size - 1 - at }

fn cars() -> List<Traits> {
  var line = even_line(size, busy_cars)
  line.reverse()
  line
}

fn promises() -> List<Range> {
  List.filled_by(size, item => {
    car = flipped(item)
    (early, late) = if car < 100 { (0, 0) } else { (7 * car % 41, 11 * car % 43) }
    Range { item, earliest: car - early, latest: car + late }
  })
}

fn manner(options: Options) -> Str {
  if options.spread_evenly { ", spread evenly" } else { "" }
}

// The time for a fixed job that's like a search, but uses nothing in the package. It swaps two cars
// wherever that leaves them fewer neighbors with the same options.
fn yardstick() -> Duration {
  var rng = random.new(1), line = List.filled_by(size, _ => List.filled_by(5, _ => rng.chance(0.5)))
  cpu_time_of(() => {
    for _ in 0..1_000_000 {
      (one, other) = (1 + rng.below(size - 2), 1 + rng.below(size - 2))
      before = alike(line, one) + alike(line, other)
      line.swap(one, other)
      if alike(line, one) + alike(line, other) > before { line.swap(one, other) }
    }
  })
}

fn alike(line: [List<Bool>], place: Size) -> Int {
  var count = 0
  for option, has in line[place] {
    if has {
      count += Int(line[place - 1][option]) + Int(line[place + 1][option])
    }
  }

  count
}

fn timed<E>(title: Str, usual_yardsticks: F64, call: fn() fails E) {
  for _ in 0..tries {
    before = yardstick()
    taken = cpu_time_of(call)
    yardsticks = taken.float_seconds() / min(before, yardstick()).float_seconds()
    Console.print("{title}: {taken.ms()} ms, or {yardsticks.to_fixed(2)} yardsticks")
    if taken > time_allowed { panic("it took too long") }
    if yardsticks <= most_slowdown * usual_yardsticks { return }
  }

  panic("it took much longer than it usually does")
}

// `ranges` has one range for each item, in their order.
fn check_kept(plan: Plan, ranges: [Range]) {
  if plan.order.sorted() != List<Size>.filled_by(size, item => item) { panic("an item is missing") }
  for place, item in plan.order {
    range = ranges[item]
    if not range.earliest <= place <= (range.latest else place) { panic("a range isn't kept") }
  }
}

fn check_day(options: Options, yardsticks: F64) {
  timed("a day that fits{manner(options)}", yardsticks, () => {
    plan = arrange_within(cars(), car_limits, promises(), [], options)
    check_kept(plan, promises())
    if not plan.violations.is_empty() { panic("it didn't find an order that fits") }
  })
}

// The search uses all of its default steps.
fn check_hopeless(reach: Size, options: Options, yardsticks: F64) {
  var rng = random.new(1)
  items =
    List.filled_by(size, _ => car_limits.filter(_ => rng.chance(0.5)).map(limit => limit.name))
  ranges = List.filled_by(size, item => {
    Range {
      item,
      earliest: flipped(item) - rng.below(reach),
      latest: flipped(item) + rng.below(reach),
    }
  })

  title = "a day that can't fit, with ranges that reach {reach} places{manner(options)}"
  timed(title, yardsticks, () => {
    plan = arrange_anyway_within(items, car_limits, ranges, [], options)
    check_kept(plan, ranges)
    if plan.violations.is_empty() { panic("the day was meant to be hopeless") }
  })
}

// No car may have place 100, so only the whole rest of the day is overbooked.
fn check_refusal(yardsticks: F64) {
  ranges = promises() + List.filled_by(size - 100, item => Range { item, earliest: 101 })
  rest = List<Size>.filled_by(size - 100, item => item)
  timed("a day that's overbooked", yardsticks, () => {
    _ = arrange_within(cars(), car_limits, ranges) catch Overbooked(refusal) {
      if refusal != (Overbooked { first: 101, last: size - 1, items: rest }) {
        panic("it named the wrong stretch")
      }

      return
    }

    panic("the day was meant to be overbooked")
  })
}

// Only two cars can move, so the search gets stuck and starts over every few moves.
fn check_nearly_pinned(yardsticks: F64) {
  var items = List<Traits>.filled(size, ["a"])
  items[0] = ["a", "b"]
  ranges = List.filled_by(size, item => {
    if item < 2 { Range { item, latest: 1 } } else { Range { item, earliest: item, latest: item } }
  })

  timed("a day that can't fit, with all but two cars pinned", yardsticks, () => {
    check_kept(arrange_anyway_within(items, car_limits, ranges), ranges)
  })
}

fn main() {
  check_day(Options {}, 1.6)
  check_refusal(0.27)
  check_nearly_pinned(16.5)
  check_hopeless(20, Options {}, 16.5)
  check_hopeless(5_000, Options {}, 20.5)

  evenly = Options { spread_evenly: true }
  check_day(evenly, 5.0)
  check_hopeless(5_000, evenly, 29.0)
}
