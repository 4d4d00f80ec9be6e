// Works out, with no search, the places that each item's ranges allow.

must not panic

// The item at position `item` may only go in the places from `earliest` to `latest`, both included.
pub data Range { item: Int, earliest: Int = 0, latest: Int? = none }

// The places from `first` to `last`, both included.
pub data Stretch { first: Size, last: Size } where first <= last

pub data NoSuchItem { item: Int }

NoSuchItem is Shown {
  fn text(self) -> Text { "a range names item {@item}, which isn't in the batch" }
}

pub data NoPlace { item: Size }

NoPlace is Shown {
  fn text(self) -> Text { "item {@item} has no allowed place" }
}

pub fn Stretch.has(self, place: Int) -> Bool { @first <= place <= @last }

pub fn Stretch.is_pin(self) -> Bool { @first == @last }

// The places of `size` items that have no ranges.
pub fn anywhere(size: Size) -> List<Stretch> {
  claim result.size == size
  claim every places in result { places.first == 0 and places.last == size - 1 }

  if size == 0 { [] } else { List.filled(size, Stretch { first: 0, last: size - 1 }) }
}

// For each of `size` items, the places that all of its ranges permit.
pub fn places(size: Size, ranges: [Range]) -> List<Stretch> fails NoSuchItem | NoPlace {
  claim if succeeds { are_places(result, size, ranges) }
  claim (fails NoSuchItem(_)) == not name_items(ranges, size)
  claim if fails NoSuchItem(refusal) { is_first_stray(refusal.item, size, ranges) }
  claim (fails NoPlace(_)) == (name_items(ranges, size) and not have_places(size, ranges))
  claim if fails NoPlace(refusal) { is_first_placeless(refusal.item, size, ranges) }

  var firsts = List.filled(size, 0), lasts = List.filled(size, size - 1)
  for at, range in ranges {
    invariant firsts.size == size, lasts.size == size, name_items(ranges[..at], size)
    invariant every other in 0..size { firsts[other] >= 0 and lasts[other] < size }
    invariant every other in 0..size {
      every place in 0..size {
        permits(ranges[..at], other, place) == (firsts[other] <= place <= lasts[other])
      }
    }

    item = range.item
    if not 0 <= item < size { fail NoSuchItem { item } }
    firsts[item] = max(firsts[item], range.earliest)
    if range.latest is some(latest) { lasts[item] = min(lasts[item], latest) }
  }

  var allowed = List<Stretch>()
  for item in 0..size {
    invariant allowed.size == item
    invariant every other, found in allowed {
      found.first == firsts[other] and found.last == lasts[other]
    }

    invariant every other in 0..item { has_place(other, size, ranges) }

    prove if firsts[item] <= lasts[item] { permits(ranges, item, firsts[item]) }
    if firsts[item] > lasts[item] { fail NoPlace { item } }
    allowed.push(Stretch { first: firsts[item], last: lasts[item] })
  }

  allowed
}

// What ranges mean. These are never compiled.

// The place is within all of the item's ranges.
pub spec fn permits(ranges: [Range], item: Int, place: Int) -> Bool {
  every range in ranges {
    if range.item == item {
      range.earliest <= place and place <= (range.latest else place)
    }
  }
}

pub spec fn are_places(allowed: [Stretch], size: Int, ranges: [Range]) -> Bool {
  allowed.size == size and every item, places in allowed {
    places.last < size and every place in 0..size {
      permits(ranges, item, place) == (places.first <= place <= places.last)
    }
  }
}

pub spec fn name_items(ranges: [Range], size: Int) -> Bool {
  every range in ranges { 0 <= range.item < size }
}

// The first range that names none of the `size` items names this one.
pub spec fn is_first_stray(item: Int, size: Int, ranges: [Range]) -> Bool {
  not 0 <= item < size
    and any at, range in ranges { range.item == item and name_items(ranges[..at], size) }
}

pub spec fn has_place(item: Int, size: Int, ranges: [Range]) -> Bool {
  any place in 0..size { permits(ranges, item, place) }
}

pub spec fn have_places(size: Int, ranges: [Range]) -> Bool {
  every item in 0..size { has_place(item, size, ranges) }
}

pub spec fn is_first_placeless(item: Int, size: Int, ranges: [Range]) -> Bool {
  0 <= item < size
    and not has_place(item, size, ranges)
    and every other in 0..item { has_place(other, size, ranges) }
}
