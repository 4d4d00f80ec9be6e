// Where the ranges leave room for an even order, spreading finds one, however the items are listed.

import random
import spacing { Limit, Options, Range, Traits, arrange_within }
import ./helpers { keeps, limit }
import ./samples { car_limits, drift, even_line, every_third, slack_cars }

fn positions(size: Size) -> List<Size> { List.filled_by(size, p => p) }

// Lists the line's items in the order `listed`. Each keeps the range that `range_of` gives it.
fn expect_even(
  line: [Traits],
  listed: [Size],
  limits: [Limit],
  most_drift: F64,
  range_of: fn(Size) -> Range?,
) {
  items = listed.map(p => line[p])
  var ranges = List<Range>()
  for item, p in listed {
    if range_of(p) is some(range) { ranges.push(Range { ..range, item }) }
  }

  plan = arrange_within(items, limits, ranges, [], Options { spread_evenly: true })
  expect plan.violations == [] and keeps(plan.order, ranges)
  for rule in limits { expect drift(plan.order, items, rule.name) <= most_drift }
}

test "plain songs that must stay in the first half leave the loud ones even" {
  songs = even_line(10_000, every_third)
  listed = each(positions(10_000), positions(10_000).sorted_by(p => -songs[p].size))
  expect_even(songs, listed, car_limits, 2.0, p => {
    if songs[p].is_empty() and p < 5_000 { Range { item: p, latest: 4_999 } } else { none }
  })
}

test "so do plain songs that must stay in the second half" {
  songs = even_line(1_000, every_third)
  expect_even(songs, positions(1_000), car_limits, 2.0, p => {
    if songs[p].is_empty() and p >= 500 { Range { item: p, earliest: 500 } } else { none }
  })
}

test "cars that are due by midday leave every option even" {
  cars = even_line(10_000, slack_cars)
  listed = each(positions(10_000), positions(10_000).sorted_by(p => -cars[p].size))
  expect_even(cars, listed, car_limits, 3.0, p => {
    if cars[p].has("a") and p < 5_000 { Range { item: p, latest: 4_999 } } else { none }
  })
}

type Style = songs | songs_by_artists | cars | cars_that_change_at_midday
type Chosen = plain | with_a | without_a | with_several | about_half
type Ends = latest | earliest | both
type Shifts = Int where 2 <= it <= 8

const artists = 40

fn line_limits() -> List<Limit> {
  car_limits[..] + List.filled_by(artists, at => limit("artist {at}", 1, 5))
}

fn styled_line(size: Size, style: Style) -> List<Traits> {
  match style {
    :songs => even_line(size, every_third)
    :songs_by_artists => {
      var songs = even_line(size, every_third)
      for p in 0..size { songs[p].push("artist {p % artists}") }
      songs
    }
    :cars => even_line(size, slack_cars)

    // Each option is even, but a and b are on the same cars only in the morning.
    :cars_that_change_at_midday => {
      var cars = even_line(size, [("a", 4), ("d", 6)])
      for p in 0..size {
        if p % 4 == (if p < size / 2 { 0 } else { 2 }) { cars[p].push("b") }
      }

      cars
    }
  }
}

test "an even line is found again, whichever of its items are kept to their shifts" (
  style: Style,
  chosen: Chosen,
  ends: Ends,
  shifts: Shifts,
  seed: Int,
) {
  set_time_limit(120s)
  expect_found_again(style, chosen, ends, shifts, seed)
}

test "it's found even if each artist has less than one loud song to a shift" {
  expect_found_again(:songs_by_artists, :plain, :earliest, 8, 95)
}

fn expect_found_again(style: Style, chosen: Chosen, ends: Ends, shifts: Shifts, seed: Int) {
  line = styled_line(600, style)
  var rng = random.new(seed), listed = positions(line.size)
  rng.shuffle(edit listed)

  shift = line.size.ceil_div(shifts)
  expect_even(line, listed, line_limits(), 3.0, p => {
    options = line[p].filter(name => name.size == 1)
    is_kept = match chosen {
      :plain => options.is_empty()
      :with_a => options.has("a")
      :without_a => not options.has("a")
      :with_several => options.size >= 2
      :about_half => rng.chance(0.5)
    }

    if not is_kept { return none }
    (earliest, latest) = (p / shift * shift, p / shift * shift + shift - 1)
    match ends {
      :latest => Range { item: p, latest }
      :earliest => Range { item: p, earliest }
      :both => Range { item: p, earliest, latest }
    }
  })
}

type Reach = Int where 1 <= it <= 200

test "a plan is no less even than a given order that fits and keeps its ranges, even with no steps" (
  style: Style,
  reach: Reach,
  seed: Int,
) {
  var rng = random.new(seed)
  line = styled_line(300, style)
  ranges = positions(line.size)
    .filter(_ => rng.chance(0.7))
    .map(item => Range { item, earliest: item - rng.below(reach), latest: item + rng.below(reach) })

  limits = line_limits()
  plan = arrange_within(line, limits, ranges, [], Options { spread_evenly: true, max_steps: 0 })
  expect plan.violations == [] and keeps(plan.order, ranges)
  expect unevenness(plan.order, line, limits) <= unevenness(positions(300), line, limits) + 1e-6
}

// The sum, over traits and places, of the square of the gap between a count and its share.
fn unevenness(order: [Size], items: [Traits], limits: [Limit]) -> F64 {
  limits.sum(rule => {
    rate = F64(items.count(item => item.has(rule.name))) / F64(items.size)
    var gap = 0.0, total = 0.0
    for item in order {
      gap += F64(Int(items[item].has(rule.name))) - rate
      total += gap * gap
    }

    total
  })
}
