// Works out, with no search, whether every item can have a place that it's allowed. They can unless
// some stretch is overbooked.

part proofs/booking

must not panic

import ./allowed { Range, Stretch, are_places, have_places, name_items, permits }

// The places from `first` to `last` are fewer than these `items`, which can go nowhere else.
pub data Overbooked { first: Size, last: Size, items: List<Size> }

Overbooked is Shown {
  fn text(self) -> Text {
    names = @items.map(item => "{item}").join(", ")
    "places {@first} to {@last} are overbooked by items {names}"
  }
}

// `allowed` has each item's places. Of several overbooked stretches, this fails with the one that
// ends first, and of those the shortest.
pub fn check(allowed: [Stretch]) fails Overbooked {
  proved require every places in allowed { places.last < allowed.size }
  claim fails == not has_room(allowed)
  claim if fails Overbooked(refusal) {
    refusal.first <= refusal.last < allowed.size
      and refusal.items == range_list(0, allowed.size)
        .filter(item => is_within(allowed[item], refusal.first, refusal.last))
      and refusal.items.size > refusal.last - refusal.first + 1
      and has_room_before(allowed, refusal.last)
      and every first in refusal.first + 1..refusal.last + 1 {
        is_roomy(allowed, first, refusal.last)
      }
  }

  ending_at = allowed.group_by(places => places.last)

  // Of the items that are due by `last`, how many have each place as their first.
  var starting_at = List.filled(allowed.size, 0)
  for last in 0..allowed.size {
    invariant starting_at.size == allowed.size
    invariant every first, count in starting_at { count == starters(allowed, first, last - 1) }
    invariant has_room_before(allowed, last)

    proof one_place_later(allowed, last)

    // If no item's places end here, a stretch that does holds no more items than a shorter one.
    ending = ending_at.get(last) else continue
    prove ending == allowed.filter(places => places.last == last)
    for at, places in ending {
      invariant starting_at.size == allowed.size
      invariant every first, count in starting_at {
        count
          == starters(allowed, first, last - 1) + ending[..at].count(other => other.first == first)
      }

      starting_at[places.first] += 1
    }

    var count = 0
    for first in reverse 0..last + 1 {
      invariant count == booked(allowed, first, last)
      invariant every later in first..last + 1 { is_roomy(allowed, later, last) }

      proof one_place_earlier(allowed, first, last)
      count += starting_at[first]
      if count > last - first + 1 {
        fail Overbooked { first, last, items: items_within(allowed, first, last) }
      }
    }
  }
}

fn items_within(allowed: [Stretch], first: Size, last: Size) -> List<Size> {
  claim result == range_list(0, allowed.size).filter(item => is_within(allowed[item], first, last))
  claim result.size == booked(allowed, first, last)

  var items = List<Size>()
  for item, places in allowed {
    if first <= places.first and places.last <= last { items.push(item) }
  }

  items
}

// What "overbooked" means, for the ranges of `size` items. These are never compiled.

// The items whose allowed places all lie from `first` to `last`, in rising order.
pub spec fn confined(first: Int, last: Int, size: Int, ranges: [Range]) -> [Int] {
  range_list(0, size).filter(item => is_confined(item, first, last, size, ranges))
}

pub spec fn is_confined(item: Int, first: Int, last: Int, size: Int, ranges: [Range]) -> Bool {
  every place in 0..size {
    if permits(ranges, item, place) { first <= place <= last }
  }
}

pub spec fn is_overbooked(first: Int, last: Int, size: Int, ranges: [Range]) -> Bool {
  0 <= first <= last < size and confined(first, last, size, ranges).size > last - first + 1
}

pub spec fn any_overbooked(size: Int, ranges: [Range]) -> Bool {
  any last in 0..size {
    any first in 0..last + 1 { is_overbooked(first, last, size, ranges) }
  }
}

// The stretch is overbooked by just these items. None ends sooner, or ends with it and is shorter.
pub spec fn is_first_overbooked(refusal: Overbooked, size: Int, ranges: [Range]) -> Bool {
  is_overbooked(refusal.first, refusal.last, size, ranges)
    and refusal.items == confined(refusal.first, refusal.last, size, ranges)
    and every last in 0..refusal.last + 1 {
      every first in 0..last + 1 {
        if is_overbooked(first, last, size, ranges) {
          last == refusal.last and first <= refusal.first
        }
      }
    }
}

// There's no reason to refuse the ranges.
pub spec fn is_bookable(size: Int, ranges: [Range]) -> Bool {
  name_items(ranges, size) and have_places(size, ranges) and not any_overbooked(size, ranges)
}

// The same, once each item's places have been worked out.

pub spec fn is_within(places: Stretch, first: Int, last: Int) -> Bool {
  first <= places.first and places.last <= last
}

// How many items can only go in the places from `first` to `last`.
pub spec fn booked(allowed: [Stretch], first: Int, last: Int) -> Int {
  allowed.count(places => is_within(places, first, last))
}

pub spec fn is_roomy(allowed: [Stretch], first: Int, last: Int) -> Bool {
  booked(allowed, first, last) <= last - first + 1
}

// No stretch of the first `end` places is overbooked.
pub spec fn has_room_before(allowed: [Stretch], end: Int) -> Bool {
  every last in 0..end {
    every first in 0..last + 1 { is_roomy(allowed, first, last) }
  }
}

pub spec fn has_room(allowed: [Stretch]) -> Bool { has_room_before(allowed, allowed.size) }

// `allowed` has places in the batch for each of `size` items, and overbooks no stretch.
pub spec fn can_place(allowed: [Stretch], size: Int) -> Bool {
  allowed.size == size and (every places in allowed { places.last < size }) and has_room(allowed)
}
