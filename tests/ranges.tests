import spacing {
  NoLimit, NoPlace, NoSuchItem, Options, Overbooked, Plan, Range, Shortage, TooCommon, Traits,
  Violation, arrange, arrange_anyway, arrange_anyway_within, arrange_within,
}
import ./helpers {
  Flags, Promise, Ratios, Small, batch, expect_honest, items_of, keeps, limit, limits_of, permits,
  pin, ranges_of,
}

// Anthem, Blaze, Canyon, Drift and Ember.
const songs: List<Traits> = [["loud", "long"], ["loud"], ["long"], [], []]
const song_limits = [limit("loud", 1, 2), limit("long", 1, 3)]
const just_played: List<Traits> = [[], ["loud"]]

test "one song opens the set, and another comes late" {
  expect arrange_within(
    songs,
    song_limits,
    [pin(3, 0), Range { item: 0, earliest: 3 }],
    just_played,
  ) == Plan { order: [3, 2, 1, 4, 0], violations: [] }
}

test "a pin outranks a limit, and the crowding that it forces is listed" {
  crowded = Violation { limit: song_limits[0], start: -1, end: 1, count: 2 }
  expect arrange_within(songs, song_limits, [pin(1, 0)], just_played)
    == Plan { order: [1, 2, 3, 4, 0], violations: [crowded] }
}

test "every range is kept, even with no steps" {
  ranges = [
    Range { item: 0, earliest: 1 },
    Range { item: 0, latest: 1 },
    Range { item: 1, earliest: 2, latest: 99 },
  ]

  expect arrange_within(batch("- - -"), [], ranges, [], Options { max_steps: 0 }).order == [2, 0, 1]
}

test "items are alike however their traits and their ranges are written" {
  ranges = [Range { item: 0, earliest: -5 }, Range { item: 1, latest: 99 }]
  expect arrange_within(batch("ab baa - -"), [limit("a", 1, 3), limit("b", 1, 2)], ranges)
    == Plan { order: [0, 2, 3, 1], violations: [] }
}

test "an overbooked stretch is refused both ways" {
  items = batch("- - - - - -")
  ranges = [0, 1].map(item => Range { item, earliest: 1, latest: 2 })
    + [pin(2, 2), Range { item: 3, latest: 2 }, pin(4, 5), pin(5, 5)]
  expect arrange_within(items, [], ranges) fails Overbooked { first: 1, last: 2, items: [0, 1, 2] }
  expect arrange_anyway_within(items, [], ranges) fails Overbooked {
    first: 1,
    last: 2,
    items: [0, 1, 2],
  }
}

test "an item with no place is refused, unless a range names no item" {
  items = batch("- - -")
  ranges = [Range { item: 2, earliest: 2, latest: 1 }, Range { item: 1, earliest: 3 }]
  expect arrange_within(items, [], ranges) fails NoPlace { item: 1 }
  expect arrange_anyway_within(items, [], ranges) fails NoPlace { item: 1 }
  expect arrange_within(items, [], ranges + [pin(3, 0)]) fails NoSuchItem { item: 3 }
  expect arrange_anyway_within(items, [], ranges + [pin(3, 0)]) fails NoSuchItem { item: 3 }
}

test "a trait that's too common is refused, unless a stretch is overbooked" {
  (items, limits) = (batch("a a a"), [limit("a", 1, 2)])
  expect arrange_within(items, limits, [pin(2, 0)]) fails TooCommon {
    shortages: [Shortage { name: "a", count: 3, room: 2 }],
  }

  plan = arrange_anyway_within(items, limits, [pin(2, 0)])
  expect plan.order == [2, 0, 1] and plan.violations.size == 2

  both = [pin(2, 0), pin(0, 0)]
  expect arrange_within(items, limits, both) fails Overbooked { first: 0, last: 0, items: [0, 2] }
  expect arrange_anyway_within(items, limits, both) fails Overbooked {
    first: 0,
    last: 0,
    items: [0, 2],
  }
}

test "ranges don't make a trait too common" {
  apart = limit("a", 1, 2)
  expect arrange_within(batch("a a - -"), [apart], [0, 1].map(item => Range { item, latest: 1 }))
    == Plan {
      order: [0, 1, 2, 3],
      violations: [Violation { limit: apart, start: 0, end: 2, count: 2 }],
    }
}

test "a trait with no limit is refused first, and an item with no place before a stretch" {
  expect arrange_within(batch("a"), [], [pin(1, 0)]) fails NoLimit { name: "a" }
  expect arrange_anyway_within([], [], [pin(1, 0)], batch("a")) fails NoLimit { name: "a" }
  expect arrange_within(batch("- - -"), [], [pin(0, 0), pin(1, 0), pin(2, 3)]) fails NoPlace {
    item: 2,
  }
}

test "an empty batch can have no ranges" {
  expect arrange_within([], [], []) == Plan { order: [], violations: [] }
  expect arrange_within([], [], [pin(0, 0)]) fails NoSuchItem { item: 0 }
}

// This wouldn't compile if either call could fail in a new way.
fn complaint(items: [Traits]) -> Text {
  _ = arrange_anyway(items, []) catch e { return e.name }
  _ = arrange(items, []) catch e {
    return match e {
      NoLimit(_) => "no limit"
      TooCommon(_) => "too common"
    }
  }

  ""
}

test "a caller with no ranges has no new failures to handle" { expect complaint(batch("a")) == "a" }

type Steps = Int where 0 <= it <= 5_000

test "every plan keeps its ranges, and is honest and stable" (
  flags: List<Flags>,
  ratios: Ratios,
  promises: List<Promise>,
  tail_flags: List<Flags>,
  max_steps: Steps,
  seed: Int,
) {
  (items, limits, tail) = (items_of(flags), limits_of(ratios), items_of(tail_flags))
  (ranges, options) = (ranges_of(promises, items.size), Options { seed, max_steps })
  plan = arrange_anyway_within(items, limits, ranges, tail, options)
  expect_honest(plan, items, limits, tail)
  expect keeps(plan.order, ranges)

  places = List.filled_by(
    items.size,
    item => List.filled_by(items.size, place => permits(ranges, item, place)),
  )
  for place, item in plan.order {
    for earlier in plan.order[..place] {
      if items[earlier] == items[item] and places[earlier] == places[item] { expect earlier < item }
    }
  }

  if spacing.shortages(items, limits, tail).is_empty() {
    expect arrange_within(items, limits, ranges, tail, options) == plan
  } else {
    expect arrange_within(items, limits, ranges, tail) fails TooCommon { .. }
  }
}

test "ranges that rule out no place don't change the plan" (
  flags: List<Flags>,
  ratios: Ratios,
  margins: List<(u8, Small, Small)>,
  tail_flags: List<Flags>,
  max_steps: Steps,
  seed: Int,
) {
  (items, limits, tail) = (items_of(flags) + batch("a"), limits_of(ratios), items_of(tail_flags))
  ranges = margins.map(((pick, before, after)) => {
    Range { item: Int(pick) % items.size, earliest: -before, latest: items.size - 1 + after }
  })

  options = Options { seed, max_steps, spread_evenly: each(false, true) }
  expect arrange_anyway_within(items, limits, ranges, tail, options)
    == arrange_anyway(items, limits, tail, options)
}

test "the rest of a day is planned again, as in README.md" {
  plan = arrange(songs, song_limits, tail: just_played)
  expect plan.order == [2, 1, 3, 0, 4]

  var ranges: List<Range> = [Range { item: 4, latest: 2 }]
  for place, item in plan.order[..2] { ranges.push(Range { item, earliest: place, latest: place }) }

  replanned = spacing.arrange_within(songs, song_limits, ranges, tail: just_played)
  expect replanned == Plan { order: [2, 1, 4, 0, 3], violations: [] }
}
