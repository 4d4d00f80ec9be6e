// Why the count of a stretch's items is right, and why no order keeps ranges that overbook one.

part of booking

pub proof fn anywhere_has_room(allowed: [Stretch]) {
  require every places in allowed { places.first == 0 and places.last == allowed.size - 1 }
  claim can_place(allowed, allowed.size)
}

// How many items have `first` as their first place, and are due by `last`.
spec fn starters(allowed: [Stretch], first: Int, last: Int) -> Int {
  allowed.count(places => places.first == first and places.last <= last)
}

proof fn one_place_earlier(allowed: [Stretch], first: Int, last: Int) {
  claim booked(allowed, first, last)
    == booked(allowed, first + 1, last) + starters(allowed, first, last)
}

proof fn one_place_later(allowed: [Stretch], last: Int) {
  spec ending = allowed.filter(places => places.last == last)

  claim every first: Int {
    starters(allowed, first, last)
      == starters(allowed, first, last - 1) + ending.count(places => places.first == first)
  }

  claim if ending.is_empty() {
    every first: Int {
      booked(allowed, first, last) == booked(allowed, first, last - 1)
    }
  }

  claim booked(allowed, last, last - 1) == 0 and booked(allowed, last + 1, last) == 0
}

pub proof fn places_match_ranges(allowed: [Stretch], size: Int, ranges: [Range]) {
  require are_places(allowed, size, ranges)
  claim every last in 0..size {
    every first in 0..last + 1 {
      confined(first, last, size, ranges)
          == range_list(0, size).filter(item => is_within(allowed[item], first, last))
        and is_overbooked(first, last, size, ranges) == not is_roomy(allowed, first, last)
    }
  } by {
    stretch_matches_ranges(allowed, first, last, ranges)
  }
}

proof fn stretch_matches_ranges(allowed: [Stretch], first: Int, last: Int, ranges: [Range]) {
  spec size = allowed.size

  require are_places(allowed, size, ranges)

  claim confined(first, last, size, ranges)
    == range_list(0, size).filter(item => is_within(allowed[item], first, last))
  claim confined(first, last, size, ranges).size == booked(allowed, first, last)

  prove every item, places in allowed {
    is_confined(item, first, last, size, ranges) == is_within(places, first, last)
  } by {
    prove permits(ranges, item, places.first) and permits(ranges, item, places.last)
  }
}

pub proof fn an_order_books(order: [Size], ranges: [Range]) {
  require every item in 0..order.size {
    any other in order { other == item }
  }

  require every place, item in order { permits(ranges, item, place) }
  claim have_places(order.size, ranges) and not any_overbooked(order.size, ranges)

  prove every last in 0..order.size {
    every first in 0..last + 1 { not is_overbooked(first, last, order.size, ranges) }
  } by {
    confined_take_places(order, ranges, first, last, order.size)
  }
}

// Of the items before `end`, each one that's confined to a stretch takes one of its places.
proof fn confined_take_places(order: [Size], ranges: [Range], first: Int, last: Int, end: Int) {
  require every item in 0..order.size {
    any other in order { other == item }
  }

  require every place, item in order { permits(ranges, item, place) }
  require 0 <= first <= last < order.size, 0 <= end <= order.size
  claim range_list(0, end).count(item => is_confined(item, first, last, order.size, ranges))
    <= order[first..last + 1].count(item => item < end)

  if end > 0 {
    confined_take_places(order, ranges, first, last, end - 1)
    stretch = order[first..last + 1]
    prove stretch.count(item => item < end)
      == stretch.count(item => item < end - 1) + stretch.count(item => item == end - 1)
    if order.find_where(item => item == end - 1) is some(place)
        and is_confined(end - 1, first, last, order.size, ranges) {
      prove first <= place <= last and stretch[place - first] == end - 1
    }
  }
}
