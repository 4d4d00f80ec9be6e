// Orders a batch of items under limits such as "at most two in any five", for several overlapping
// traits at once.

pub module

import ./limits as words
import ./recount

pub type WindowSize = words.WindowSize

// The names of an item's traits, such as ["sunroof", "tow bar"].
pub type Traits = words.Traits

// `Limit { name: "sunroof", at_most: 2, in_any: 5 }`. A trait may have several limits.
pub type Limit = words.Limit

// A window that's over its `limit`: the places `start..end` hold `count` items with the trait. The
// batch's first place is 0, and the tail's last is -1.
pub type Violation = recount.Violation

// An item has a trait that no limit names. If that were allowed, a misspelled trait would be
// neither spaced out nor reported.
pub data NoLimit { name: Text }

NoLimit is Shown {
  fn text(self) -> Text { "the trait \"{@name}\" has no limit" }
}

// Lists the windows that are over their limits when the items follow the tail just as they're
// given, by limit and then by place. Use it to check an order that was changed by hand.
pub fn violations(items: [Traits], limits: [Limit], tail: [Traits] = []) -> List<Violation>
    fails NoLimit {
  claim fails == not have_limits(tail + items, limits)
  claim if succeeds { result == recount.recounted(tail + items, tail.size, limits) }

  check_traits(items, limits, tail)
  recount.violations(tail + items, tail.size, limits)
}

fn check_traits(items: [Traits], limits: [Limit], tail: [Traits]) {
  claim fails == not have_limits(tail + items, limits)

  names = Set.of(limits.map(limit => limit.name))
  for item in tail + items {
    if item.first_where(name => not names.has(name)) is some(name) { fail NoLimit { name } }
  }
}

pub spec fn have_limits(items: [Traits], limits: [Limit]) -> Bool {
  every item in items {
    every name in item {
      any limit in limits { limit.name == name }
    }
  }
}
