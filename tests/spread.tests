import random
import spacing {
  Limit, Options, Plan, Range, Shortage, TooCommon, Traits, Violation, arrange, arrange_anyway,
  arrange_anyway_within, arrange_within,
}
import ./helpers {
  Flags, Promise, Ratios, batch, expect_honest, items_of, keeps, limit, limits_of, pin, ranges_of,
}
import ./samples { busy_cars, car_limits, drift, even_line, line_that_fits }

const evenly = Options { spread_evenly: true }

// The trait a is loud, and b is long.
const song_limits = [limit("a", 1, 2), limit("b", 1, 3)]

fn ten_loud_of_sixty() -> List<Traits> { batch("a ".repeat(10) + "- ".repeat(50)) }

fn places_of(name: Text, plan: Plan, items: [Traits]) -> List<Int> {
  List<Int>
    .filled_by(items.size, place => place)
    .filter(place => items[plan.order[place]].has(name))
}

test "drift is measured above and below a trait's share" {
  items = batch("a a - - - -")
  expect (drift([0, 1, 2, 3, 4, 5], items, "a") - 4.0 / 3.0).abs() < 1e-9
  expect (drift([2, 3, 4, 5, 0, 1], items, "a") - 4.0 / 3.0).abs() < 1e-9
  expect (drift([2, 0, 3, 4, 1, 5], items, "a") - 1.0 / 3.0).abs() < 1e-9
}

test "a trait with room to spare keeps pace, in all four ways of ordering" {
  songs = ten_loud_of_sixty()
  plan = each(
    arrange(songs, song_limits, [], evenly),
    arrange_anyway(songs, song_limits, [], evenly),
    arrange_within(songs, song_limits, [], [], evenly),
    arrange_anyway_within(songs, song_limits, [], [], evenly),
  )

  expect plan.violations == [] and drift(plan.order, songs, "a") < 1.0
}

test "with the switch off, it comes early" {
  songs = ten_loud_of_sixty()
  expect places_of("a", arrange(songs, song_limits), songs) == [0, 2, 4, 6, 8, 10, 12, 14, 16, 18]
}

test "the tail counts toward neither the share nor the count" {
  songs = batch("a a a " + "- ".repeat(9))
  plan = arrange(songs, song_limits, batch("a - a - a -"), evenly)
  expect plan.violations == [] and drift(plan.order, songs, "a") < 1.0
}

test "traits that overlap each keep pace" {
  songs = batch("ab ab a a a a b b " + "- ".repeat(16))
  plan = arrange(songs, song_limits, [], evenly)
  expect plan.violations == [] and drift(plan.order, songs, each("a", "b")) <= 1.0
}

test "a pin is kept while a trait is spread" {
  songs = ten_loud_of_sixty()
  plan = arrange_within(songs, song_limits, [pin(59, 0)], [], evenly)
  expect plan.order[0] == 59 and plan.violations == [] and drift(plan.order, songs, "a") < 1.0
}

test "a trait that's too common is still refused" {
  expect arrange(batch("a a a"), song_limits, [], evenly) fails TooCommon {
    shortages: [Shortage { name: "a", count: 3, room: 2 }],
  }
}

test "a batch with nothing to spread keeps its order" {
  expect arrange([], song_limits, [], evenly) == Plan { order: [], violations: [] }
  expect arrange(batch("- - - -"), song_limits, [], evenly).order == [0, 1, 2, 3]
}

test "a trait that its limit leaves free isn't spread" {
  expect arrange(batch("a a a - - -"), [limit("a", 1, 1)], [], evenly)
    == Plan { order: [0, 1, 2, 3, 4, 5], violations: [] }
}

test "a batch that's all pinned keeps its pins, and the crowding that they force" {
  (apart, pins) = (limit("a", 1, 2), List.filled_by(4, item => pin(item, 3 - item)))
  expect arrange_within(batch("a a - -"), [apart], pins, [], evenly) == Plan {
    order: [3, 2, 1, 0],
    violations: [Violation { limit: apart, start: 2, end: 4, count: 2 }],
  }
}

test "items that are due early outrank spreading, even with no steps" {
  ranges = [3, 4, 5].map(item => Range { item, latest: 2 })
  options = each(evenly, Options { ..evenly, max_steps: 0 })
  expect arrange_within(batch("a a - - - -"), [limit("a", 1, 2)], ranges, [], options)
    == Plan { order: [3, 4, 5, 0, 2, 1], violations: [] }
}

fn worst_drift(plan: Plan, items: [Traits], limits: [Limit]) -> F64 {
  limits.map(rule => drift(plan.order, items, rule.name)).max() else 0.0
}

fn seeded_cars(size: Size, chance: F64, seed: Int) -> List<Traits> {
  var rng = random.new(seed)
  line_that_fits(size, car_limits, chance, edit rng)
}

test "the first pass doesn't leave the demanding cars to crowd the end" {
  cars = seeded_cars(1_000, 0.6, each(0..8)).sorted()
  plan = arrange(cars, car_limits, [], Options { ..evenly, max_steps: 0 })
  expect plan.violations == [] and worst_drift(plan, cars, car_limits) <= 2.0
}

test "a trait makes way for its pinned items before it comes to them" {
  // No order does better than 13/6, with three loud songs before these five.
  (songs, pins) = (ten_loud_of_sixty(), List.filled_by(5, item => pin(item, 26 + 2 * item)))
  plan = arrange_within(songs, song_limits, pins, [], evenly)
  expect plan.violations == [] and keeps(plan.order, pins) and drift(plan.order, songs, "a") < 2.17
}

test "a batch that can't fit is spread too" {
  // The trait a is banned, and so the first pass puts it off to the end.
  items = batch("a ".repeat(10) + "b ".repeat(10) + "- ".repeat(40))
  limits = [limit("a", 0, 1), limit("b", 1, 3)]
  plan = arrange_anyway(items, limits, [], Options { ..evenly, max_steps: 2_000_000 })
  expect plan.violations.size == 10 and worst_drift(plan, items, limits) < 1.0
}

test "a tight batch is spread, though its first pass has to be repaired" {
  cars = seeded_cars(300, 0.9, each(0..3)).sorted()
  plan = arrange(cars, car_limits, [], Options { ..evenly, max_steps: 20_000_000 })
  expect plan.violations == [] and worst_drift(plan, cars, car_limits) <= 2.5
}

test "a large batch is spread around its pins, even if it fits as it's given" {
  // The usual plan has the options at the front. Every 50th of its cars keeps its place.
  slack = seeded_cars(2_000, 0.2, 0)
  cars = arrange(slack, car_limits).order.map(car => slack[car])
  pins = List.filled_by(40, at => pin(50 * at, 50 * at))
  plan = arrange_within(cars, car_limits, pins, [], Options { ..evenly, max_steps: 16_000_000 })
  expect plan.violations == [] and keeps(plan.order, pins)
  expect worst_drift(plan, cars, car_limits) <= 2.0
}

test "a day that's even already stays so, within narrow ranges" {
  cars = even_line(1_000, busy_cars)
  ranges = List.filled_by(cars.size, item => Range {
    item,
    earliest: item - 7 * item % 41,
    latest: item + 11 * item % 43,
  })

  plan = arrange_within(cars, car_limits, ranges, [], Options { ..evenly, max_steps: 4_000_000 })
  expect plan.violations == [] and worst_drift(plan, cars, car_limits) <= 1.0
}

test "it stops when the traits are even, however many steps it may take" {
  songs = ten_loud_of_sixty()
  plan = arrange(songs, song_limits, [], Options { ..evenly, max_steps: Size.largest() })
  expect drift(plan.order, songs, "a") < 1.0
}

test "a trait matters no more for having more limits" (flags: List<Flags>) {
  // No order breaks these, so only the pace decides.
  items = items_of(flags)
  limits = ["a", "b", "c"].map(name => limit(name, items.size, items.size + 1))
  more = limits + [limits[1], limit("b", 1, 1), limit("b", items.size, items.size + 2)]
  expect arrange(items, more, [], evenly) == arrange(items, limits, [], evenly)
}

// Each `songs_per_band` of the first `named` songs share `players` traits that no other song has.
fn with_players(
  take songs: List<Traits>,
  named: Size,
  songs_per_band: Size,
  players: Size,
) -> (List<Traits>, List<Limit>) {
  var limits: List<Limit> = [limit("a", 1, 2)]
  for song in 0..named {
    names = List<Text>.filled_by(players, player => "player {song / songs_per_band}.{player}")
    songs[song].extend(names)
    if song % songs_per_band == 0 { limits.append(names.map(name => limit(name, 1, 3))) }
  }

  (songs, limits)
}

test "naming the players doesn't cost the loud songs their evenness" {
  (songs, limits) = with_players(ten_loud_of_sixty(), 10, 1, 8)
  plan = arrange(songs, limits, [], evenly)
  expect plan.violations == [] and worst_drift(plan, songs, limits) < 1.0
}

test "nor does naming thousands of them" {
  (songs, limits) = with_players(batch("a ".repeat(100) + "- ".repeat(500)), 100, 1, 20)
  plan = arrange(songs, limits, [], evenly)
  expect plan.violations == [] and drift(plan.order, songs, "a") <= 2.0
}

type Few = Int where 1 <= it <= 6
type Players = Int where 0 <= it <= 20

test "every trait keeps pace, however many rare ones some songs have" (
  songs_per_band: Few,
  players: Players,
  plain_per_loud: Few,
  are_loud_named: Bool,
  seed: Int,
) {
  (loud, plain) = (batch("a ".repeat(24)), batch("- ".repeat(24 * (1 + plain_per_loud))))
  unnamed = if are_loud_named { loud + plain } else { plain + loud }
  (songs, limits) = with_players(unnamed, 24, songs_per_band, players)
  plan = arrange(songs, limits, [], Options { ..evenly, seed, max_steps: 2_000_000 })
  expect plan.violations == [] and worst_drift(plan, songs, limits) <= 1.5
}

type Steps = Int where 0 <= it <= 20_000

test "every plan that's spread keeps its ranges, and is honest and repeatable" (
  flags: List<Flags>,
  ratios: Ratios,
  promises: List<Promise>,
  tail_flags: List<Flags>,
  max_steps: Steps,
  seed: Int,
) {
  (items, limits, tail) = (items_of(flags), limits_of(ratios), items_of(tail_flags))
  (ranges, options) = (ranges_of(promises, items.size), Options { ..evenly, seed, max_steps })
  plan = arrange_anyway_within(items, limits, ranges, tail, options)
  expect_honest(plan, items, limits, tail)
  expect keeps(plan.order, ranges)
  expect arrange_anyway_within(items, limits, ranges, tail, options) == plan
}

// What the call is refused with, if it is.
fn refusal(items: [Traits], limits: [Limit], ranges: [Range], spread_evenly: Bool) -> Text? {
  _ = arrange_within(items, limits, ranges, [], Options { max_steps: 0, spread_evenly }) catch e {
    return "{e}"
  }

  none
}

type Near = Int where -1 <= it <= 4

test "the switch never changes a refusal" (
  flags: [Flags; 4],
  ratios: Ratios,
  wishes: List<(Near, Near, Near)>,
) {
  (items, limits) = (items_of(flags), copy limits_of(ratios)[..each(2, 4)])
  ranges = wishes.first_items(each(0..4))
    .map(((item, earliest, latest)) => Range { item, earliest, latest })
  expect refusal(items, limits, ranges, true) == refusal(items, limits, ranges, false)
}

test "three loud songs of twelve are spread, as in README.md" {
  songs = batch("a a a " + "- ".repeat(9))
  expect places_of("a", arrange(songs, song_limits), songs) == [0, 2, 4]
  expect places_of("a", arrange(songs, song_limits, [], evenly), songs) == [2, 5, 10]
}
