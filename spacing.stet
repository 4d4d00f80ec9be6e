// Orders a batch of items under limits such as "at most two in any five", for several overlapping
// traits at once.

pub module

import ./limits as words
import ./recount
import ./room

pub type WindowSize = words.WindowSize

// The names of an item's traits, such as ["sunroof", "tow bar"].
pub type Traits = words.Traits

// `Limit { name: "sunroof", at_most: 2, in_any: 5 }`. A trait may have several limits.
pub type Limit = words.Limit

// A window that's over its `limit`: the places `start..end` hold `count` items with the trait. The
// batch's first place is 0, and the tail's last is -1.
pub type Violation = recount.Violation

// The trait called `name` is too common: `count` of the batch's items have it, and its limits and
// the tail leave `room` for fewer.
pub type Shortage = room.Shortage

// An item has a trait that no limit names. If that were allowed, a misspelled trait would be
// neither spaced out nor reported.
pub data NoLimit { name: Text }

NoLimit is Shown {
  fn text(self) -> Text { "the trait \"{@name}\" has no limit" }
}

// Lists the windows that are over their limits when the items follow the tail just as they're
// given, by limit and then by place. Use it to check an order that was changed by hand.
pub fn violations(items: [Traits], limits: [Limit], tail: [Traits] = []) -> List<Violation>
    fails NoLimit {
  claim fails == not have_limits(tail + items, limits)
  claim if succeeds { result == recount.recounted(tail + items, tail.size, limits) }
  claim if succeeds { result.is_empty() == fits(items, limits, tail) }

  check_traits(items, limits, tail)
  recount.violations(tail + items, tail.size, limits)
}

// Lists the traits that are too common to fit in any order, without searching. Traits that each fit
// alone may still not fit together.
pub fn shortages(items: [Traits], limits: [Limit], tail: [Traits] = []) -> List<Shortage>
    fails NoLimit {
  claim fails == not have_limits(tail + items, limits)
  claim if succeeds and not result.is_empty() { nothing_fits(items, limits, tail) }

  check_traits(items, limits, tail)
  found = room.shortages(items, limits, tail)
  if found.first() is some(shortage) {
    prove every batch: [Traits] {
      if is_permutation(batch, items) { not fits(batch, limits, tail) }
    } by {
      shortage_spoils(shortage, batch, items, limits, tail)
    }
  }

  found
}

fn check_traits(items: [Traits], limits: [Limit], tail: [Traits]) {
  claim fails == not have_limits(tail + items, limits)

  names = Set.of(limits.map(limit => limit.name))
  for item in tail + items {
    if item.first_where(name => not names.has(name)) is some(name) { fail NoLimit { name } }
  }
}

pub spec fn have_limits(items: [Traits], limits: [Limit]) -> Bool {
  every item in items {
    every name in item {
      any limit in limits { limit.name == name }
    }
  }
}

// No stretch of the line that ends in this batch is too crowded.
pub spec fn fits(batch: [Traits], limits: [Limit], tail: [Traits]) -> Bool {
  every limit in limits { recount.keeps_limit(tail + batch, tail.size, limit) }
}

pub spec fn nothing_fits(items: [Traits], limits: [Limit], tail: [Traits]) -> Bool {
  every batch: [Traits] {
    if is_permutation(batch, items) { not fits(batch, limits, tail) }
  }
}

proof fn shortage_spoils(
  shortage: Shortage,
  batch: [Traits],
  items: [Traits],
  limits: [Limit],
  tail: [Traits],
) {
  require items.count(item => item.has(shortage.name)) > shortage.room
  require room.is_ceiling(shortage.room, shortage.name, items.size, limits, tail)
  claim if is_permutation(batch, items) { not fits(batch, limits, tail) }

  if is_permutation(batch, items) and fits(batch, limits, tail) {
    prove room.is_good_batch(batch, shortage.name, items.size, limits, tail)
    permutation_sum(batch, items, item => Int(item.has(shortage.name)))
  }
}
