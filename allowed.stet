// Works out, with no search, the places that each item's ranges allow.

must not panic

// The item at position `item` may only go in the places from `earliest` to `latest`, both included.
pub data Range { item: Int, earliest: Int = 0, latest: Int? = none }

// The places from `first` to `last`, both included.
pub data Stretch { first: Size, last: Size } where first <= last

pub data NoSuchItem { item: Int }

NoSuchItem is Shown {
  fn text(self) -> Text { "a range names item {@item}, which isn't in the batch" }
}

pub data NoPlace { item: Size }

NoPlace is Shown {
  fn text(self) -> Text { "item {@item} has no allowed place" }
}

pub fn Stretch.has(self, place: Int) -> Bool { @first <= place <= @last }

pub fn Stretch.is_pin(self) -> Bool { @first == @last }

// The places of `size` items that have no ranges.
pub fn anywhere(size: Size) -> List<Stretch> {
  if size == 0 { [] } else { List.filled(size, Stretch { first: 0, last: size - 1 }) }
}

// For each of `size` items, the places that all of its ranges permit.
pub fn places(size: Size, ranges: [Range]) -> List<Stretch> fails NoSuchItem | NoPlace {
  var firsts = List.filled(size, 0), lasts = List.filled(size, size - 1)
  for range in ranges {
    item = range.item
    if not 0 <= item < size { fail NoSuchItem { item } }
    firsts[item] = max(firsts[item], range.earliest)
    if range.latest is some(latest) { lasts[item] = min(lasts[item], latest) }
  }

  var allowed = List<Stretch>()
  for item in 0..size {
    if firsts[item] > lasts[item] { fail NoPlace { item } }
    allowed.push(Stretch { first: firsts[item], last: lasts[item] })
  }

  allowed
}
