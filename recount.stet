// Finds the windows that are over their limits. It uses none of the search's counts, so a mistake
// there can't reach the report.

must not panic

import ./limits { Limit, Traits }

// The places `start..end` hold `count` items with the limit's trait, which is too many. The batch's
// first place is 0, and the tail's last is -1.
pub data Violation { limit: Limit, start: Int, end: Int, count: Int }

Violation is Shown {
  fn text(self) -> Text {
    "{@limit.name}: {@count} in places {@start} to {i128(@end) - 1}, over the limit of {@limit.at_most}"
  }
}

// Lists the violations in a line that begins with `tail_size` items of the previous sequence.
pub fn violations(line: [Traits], tail_size: Size, limits: [Limit]) -> List<Violation> {
  require tail_size <= line.size
  claim result == recounted(line, tail_size, limits)
  claim result.is_empty() == every limit in limits { keeps_limit(line, tail_size, limit) }

  places_of = trait_places(line)
  var found = List<Violation>()
  for limit in limits {
    // Counting takes a pass over the batch, and a long tail may have many traits that are out of
    // their windows' reach.
    reach = max(tail_size + 1 - limit.in_any, 0)
    if places_of.get(limit.name) is some(places) and places.any(at => at >= reach) {
      found.append(violations_of(line, tail_size, limit, places))
    } else {
      proof absent_is_clear(line, tail_size, limit, line.size)
    }
  }

  found
}

// For each trait, the places in the line that have it.
fn trait_places(line: [Traits]) -> Map<Text, List<Size>> {
  claim every name: Text {
    every at: Size {
      is_listed(result, name, at) == (at < line.size and line[at].has(name))
    }
  }

  var places_of = Map<Text, List<Size>>()
  for place, item in line {
    invariant every name: Text {
      every at: Size {
        is_listed(places_of, name, at) == (at < place and line[at].has(name))
      }
    }

    for done, own in item {
      invariant every name: Text {
        every at: Size {
          is_listed(places_of, name, at)
            == ((at < place and line[at].has(name)) or (at == place and item[..done].has(name)))
        }
      }

      places_of.get_or_insert(own, []).push(place)
    }
  }

  places_of
}

// Whether each place from `first` up to `end` is one of `places`.
fn marked(places: [Size], first: Size, end: Size) -> List<Bool> {
  proved require first <= end, every at in places { at < end }
  claim result.size == end - first
  claim every at in first..end { result[at - first] == places.has(at) }

  var marks = List.filled(end - first, false)
  for place in places {
    if place >= first { marks[place - first] = true }
  }

  marks
}

// It's given the trait's `places`, since comparing every item's names for each limit is slow.
fn violations_of(line: [Traits], tail_size: Size, limit: Limit, places: [Size]) -> List<Violation> {
  require tail_size <= line.size
  proved require every at: Size {
    places.has(at) == (at < line.size and line[at].has(limit.name))
  }

  claim result == recounted_up_to(line, tail_size, limit, line.size)
  claim result.is_empty() == keeps_limit(line, tail_size, limit)

  width = min(limit.in_any, line.size)

  // No window that reaches the batch starts before this.
  first = max(tail_size - width, 0)
  has_trait = marked(places, first, line.size)
  var found = List<Violation>(), count = 0
  for at in first..line.size {
    invariant count == count_with_trait(line, limit.name, max(at - width, first), at)
    invariant found == recounted_up_to(line, tail_size, limit, at)
    invariant found.is_empty() == every end in max(width, tail_size + 1)..at + 1 {
      count_with_trait(line, limit.name, end - width, end) <= limit.at_most
    }

    if has_trait[at - first] { count += 1 }
    if at - width >= first and has_trait[at - width - first] { count -= 1 }
    end = at + 1
    if end >= width and end > tail_size and count > limit.at_most {
      found.push(Violation { limit, start: end - width - tail_size, end: end - tail_size, count })
    }
  }

  prove if found.is_empty() { keeps_limit(line, tail_size, limit) } by {
    prove every end in tail_size + 1..line.size + 1 {
      every start in max(end - limit.in_any, 0)..end {
        count_with_trait(line, limit.name, start, end) <= limit.at_most
      }
    } by {
      window_end = max(end, width)
      part_holds_no_more(line, limit.name, window_end - width, window_end)
    }
  }

  found
}

// What recounting means. These count each window from scratch, and are never compiled.

pub spec fn recounted(line: [Traits], tail_size: Size, limits: [Limit]) -> [Violation] {
  limits.flat_map(limit => recounted_up_to(line, tail_size, limit, line.size))
}

// The violations of one limit among the windows that end at or before `end`. A window has to reach
// the batch, and a line that's shorter than a window is one window.
pub spec fn recounted_up_to(
  line: [Traits],
  tail_size: Size,
  limit: Limit,
  end: Int,
) -> [Violation] {
  decreases max(end, 0)

  start = end - min(limit.in_any, line.size)
  if start < 0 or end <= tail_size or end > line.size { return [] }
  earlier = recounted_up_to(line, tail_size, limit, end - 1)
  count = count_with_trait(line, limit.name, start, end)
  if count <= limit.at_most { return earlier }
  earlier + [Violation { limit, start: start - tail_size, end: end - tail_size, count }]
}

pub spec fn count_with_trait(line: [Traits], name: Text, start: Int, end: Int) -> Int {
  require 0 <= start <= end <= line.size

  line[start..end].count(item => item.has(name))
}

// What the user wants, said without windows: no stretch that ends in the batch, and is short enough
// for the limit to apply, is too crowded.
pub spec fn keeps_limit(line: [Traits], tail_size: Size, limit: Limit) -> Bool {
  every end in tail_size + 1..line.size + 1 {
    every start in max(end - limit.in_any, 0)..end {
      count_with_trait(line, limit.name, start, end) <= limit.at_most
    }
  }
}

spec fn is_listed(places_of: Map<Text, List<Size>>, name: Text, at: Size) -> Bool {
  places_of.get(name) is some(places) and places.has(at)
}

proof fn part_holds_no_more(line: [Traits], name: Text, start: Int, end: Int) {
  require 0 <= start <= end <= line.size
  claim every to in start..end + 1 {
    every from in start..to {
      count_with_trait(line, name, from, to) <= count_with_trait(line, name, start, end)
    }
  }
}

proof fn absent_is_clear(line: [Traits], tail_size: Size, limit: Limit, end: Int) {
  require every at in max(tail_size + 1 - limit.in_any, 0)..line.size {
    not line[at].has(limit.name)
  }

  decreases max(end, 0)
  claim recounted_up_to(line, tail_size, limit, end) == []
  claim keeps_limit(line, tail_size, limit)

  if end > 0 { absent_is_clear(line, tail_size, limit, end - 1) }
}
