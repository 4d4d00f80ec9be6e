// Short ways to write inputs, and a plain model that calls nothing in the package.

import spacing { Limit, Plan, Range, Traits, Violation }

// "ab - b" is an item with the traits a and b, one with none, and one with b.
pub fn batch(text: Str) -> List<Traits> {
  text.words().map(word => word.char_list().filter(c => c != '-').map(c => "{c}"))
}

pub fn limit(name: Str, at_most: Size, in_any: Size) -> Limit { Limit { name, at_most, in_any } }

// Generated inputs have just three traits and short windows, so that they often collide.
pub type Small = Int where 0 <= it <= 6
pub data Flags { a: Bool, b: Bool, c: Bool }
pub data Ratio { at_most: Small, slack: Small }

// The trait "a" has two limits.
pub type Ratios = [Ratio; 4]

pub fn items_of(flags: [Flags]) -> List<Traits> {
  flags.map(item => {
    var traits: Traits = []
    if item.a { traits.push("a") }
    if item.b { traits.push("b") }
    if item.c { traits.push("c") }
    traits
  })
}

pub fn limits_of(ratios: Ratios) -> List<Limit> {
  names = ["a", "b", "c", "a"]
  List.filled_by(4, at => {
    ratio = ratios[at]
    limit(names[at], ratio.at_most, max(ratio.at_most + ratio.slack, 1))
  })
}

pub fn plain_violations(items: [Traits], limits: [Limit], tail: [Traits]) -> List<Violation> {
  var found = List<Violation>()
  for rule in limits {
    for start in -tail.size..items.size {
      end = min(start + rule.in_any, items.size)
      is_window = end - start == rule.in_any or start == -tail.size
      var count = 0
      for place in start..end {
        item = if place < 0 { tail[tail.size + place] } else { items[place] }
        if item.has(rule.name) { count += 1 }
      }

      if is_window and end > 0 and count > rule.at_most {
        found.push(Violation { limit: rule, start, end, count })
      }
    }
  }

  found
}

// Checks the two things that every plan promises.
pub fn expect_honest(plan: Plan, items: [Traits], limits: [Limit], tail: [Traits]) {
  expect plan.order.sorted() == List<Size>.filled_by(items.size, item => item)
  expect plan.violations == plain_violations(plan.order.map(item => items[item]), limits, tail)
}

pub fn pin(item: Int, place: Int) -> Range { Range { item, earliest: place, latest: place } }

pub fn permits(ranges: [Range], item: Int, place: Int) -> Bool {
  ranges.all(range => range.item != item or range.earliest <= place <= (range.latest else place))
}

pub fn keeps(order: [Size], ranges: [Range]) -> Bool {
  for place, item in order {
    if not permits(ranges, item, place) { return false }
  }

  true
}

// How an item's range lies around a place that it could have, and when that place comes.
pub data Promise { turn: u8, before: Small?, after: Small? }

// Ranges that some order keeps, for a batch of `size` items. An item may get several, or none.
pub fn ranges_of(promises: [Promise], size: Size) -> List<Range> {
  if size == 0 { return [] }
  var order = List<Size>.filled_by(size, item => item)
  order.sort_by_int(item => promises.get(item)?.turn else 128)
  List.filled_by(promises.size, at => {
    (promise, place) = (promises[at], at % size)
    earliest = promise.before.map(before => place - before / 2) else 0
    Range { item: order[place], earliest, latest: promise.after.map(after => place + after / 2) }
  })
}
