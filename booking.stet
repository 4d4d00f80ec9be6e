// Works out, with no search, whether every item can have a place that it's allowed. They can unless
// some stretch is overbooked.

must not panic

import ./allowed { Stretch }

// The places from `first` to `last` are fewer than these `items`, which can go nowhere else.
pub data Overbooked { first: Size, last: Size, items: List<Size> }

Overbooked is Shown {
  fn text(self) -> Text {
    names = @items.map(item => "{item}").join(", ")
    "places {@first} to {@last} are overbooked by items {names}"
  }
}

// `allowed` has each item's places. Of several overbooked stretches, this fails with the one that
// ends first, and of those the shortest.
pub fn check(allowed: [Stretch]) fails Overbooked {
  ending_at = allowed.group_by(places => places.last)

  // Of the items that are due by `last`, how many have each place as their first.
  var starting_at = List.filled(allowed.size, 0)
  for last in 0..allowed.size {
    // If no item's places end here, a stretch that does holds no more items than a shorter one.
    ending = ending_at.get(last) else continue
    for places in ending { starting_at[places.first] += 1 }

    var count = 0
    for first in reverse 0..last + 1 {
      count += starting_at[first]
      if count > last - first + 1 {
        fail Overbooked { first, last, items: items_within(allowed, first, last) }
      }
    }
  }
}

fn items_within(allowed: [Stretch], first: Size, last: Size) -> List<Size> {
  var items = List<Size>()
  for item, places in allowed {
    if first <= places.first and places.last <= last { items.push(item) }
  }

  items
}
