// Orders a batch of items under limits such as "at most two in any five", for several overlapping
// traits at once.

pub module

must only panic explicitly
must terminate

import ./allowed { Stretch, anywhere, have_places, name_items, permits }
import ./booking
import ./limits as words
import ./recount
import ./room
import ./search/budget
import ./search/greedy
import ./search/groups
import ./search/pace { Pace }
import ./search/repair
import ./search/sizes { max_limits, max_places }

// A window holds at least one item. `WindowSize.of(n)` checks a number from outside.
pub type WindowSize = words.WindowSize

// The names of an item's traits, such as ["sunroof", "tow bar"].
pub type Traits = words.Traits

// `Limit { name: "sunroof", at_most: 2, in_any: 5 }`. A trait may have several limits.
pub type Limit = words.Limit

// A window that's over its `limit`: the places `start..end` hold `count` items with the trait. The
// batch's first place is 0, and the tail's last is -1.
pub type Violation = recount.Violation

// The trait called `name` is too common: `count` of the batch's items have it, and its limits and
// the tail leave `room` for fewer.
pub type Shortage = room.Shortage

// `Range { item: 7, earliest: 10, latest: 50 }` keeps the item at position 7 of `items` to the
// places 10 to 50, both included. Either end may be left out. The batch's first place is 0,
// whatever the tail.
pub type Range = allowed.Range

// A range names this `item`, which isn't a position in the batch.
pub type NoSuchItem = allowed.NoSuchItem

// None of the batch's places is within all the ranges of this `item`.
pub type NoPlace = allowed.NoPlace

// The places from `first` to `last`, both included, are fewer than the `items` that can go nowhere
// else. Those are positions in the batch, in rising order.
pub type Overbooked = booking.Overbooked

// The same input and options always give the same plan.
pub data Options {
  // Another seed may find another order.
  seed: Int = 0,

  // How long to keep repairing a batch that doesn't fit yet. A step is about the work of looking at
  // one window. The default grows with the batch, up to a few seconds' worth, and beyond that only
  // if the items times the limits are in the hundreds of millions.
  max_steps: Size? = none,

  // Whether each trait should keep pace with the batch from start to end, and not just meet its
  // limits. It never makes a plan more crowded, and may use a quarter of `max_steps` more.
  spread_evenly: Bool = false,
}

// `order` has the position in `items` of the item that goes first, then of the second, and so on.
// `violations` has the windows that are still over their limits, by limit and then by place.
pub data Plan { order: List<Size>, violations: List<Violation> }

// No order fits, because each of these traits is too common.
pub data TooCommon { shortages: List<Shortage> }

TooCommon is Shown {
  fn text(self) -> Text {
    "too common to fit: {@shortages.map(shortage => "{shortage}").join("; ")}"
  }
}

// An item has a trait that no limit names. If that were allowed, a misspelled trait would be
// neither spaced out nor reported.
pub data NoLimit { name: Text }

NoLimit is Shown {
  fn text(self) -> Text { "the trait \"{@name}\" has no limit" }
}

// Orders the items to follow `tail`, which is the end of the previous sequence, oldest first. If a
// trait is too common to fit, it fails before it searches.
pub fn arrange(
  items: [Traits],
  limits: [Limit],
  tail: [Traits] = [],
  options: Options = Options {},
) -> Plan fails NoLimit | TooCommon uses nothing {
  claim if succeeds { is_honest(result, items, limits, tail) }
  claim (fails NoLimit(_)) == not have_limits(tail + items, limits)
  claim if fails NoLimit(refusal) { lacks_limit(refusal.name, tail + items, limits) }
  claim (fails TooCommon(_))
    == (have_limits(tail + items, limits) and any_too_common(items, limits, tail))
  claim if fails TooCommon(refusal) { room.are_shortages(refusal.shortages, items, limits, tail) }
  claim if fails TooCommon(_) { nothing_fits(items, limits, tail) }
  claim if fails TooCommon(_) { arrange_anyway never called }
  claim before search(_, _, _, _, _) { not any_too_common(items, limits, tail) }
  claim before repair.Search.pick_move(_) { may_move_again(items, limits, options) }
  claim never panics except [too_large]
  claim before too_large() { is_too_large(items, limits, tail) }

  found = shortages(items, limits, tail)
  if not found.is_empty() { fail TooCommon { shortages: found } }
  arrange_anyway(items, limits, tail, options)
}

// Like `arrange`, but returns the best order that it finds even if a trait is too common.
pub fn arrange_anyway(
  items: [Traits],
  limits: [Limit],
  tail: [Traits] = [],
  options: Options = Options {},
) -> Plan fails NoLimit uses nothing {
  claim if succeeds { is_honest(result, items, limits, tail) }
  claim fails == not have_limits(tail + items, limits)
  claim if fails NoLimit(refusal) { lacks_limit(refusal.name, tail + items, limits) }
  claim before repair.Search.pick_move(_) { may_move_again(items, limits, options) }
  claim never panics except [too_large]
  claim before too_large() { is_too_large(items, limits, tail) }

  check_traits(items, limits, tail)
  places = anywhere(items.size)
  proof booking.anywhere_has_room(places)
  make_plan(items, limits, places, tail, options)
}

// Like `arrange`, but keeps each item within all of its ranges, even if that crowds a window. If no
// order could keep them, it fails before it searches.
//
// This isn't a parameter of `arrange`, since callers that have no ranges would then have to handle
// their failures.
pub fn arrange_within(
  items: [Traits],
  limits: [Limit],
  ranges: [Range],
  tail: [Traits] = [],
  options: Options = Options {},
) -> Plan fails NoLimit | NoSuchItem | NoPlace | Overbooked | TooCommon uses nothing {
  spec size = items.size
  spec has_limits = have_limits(tail + items, limits)

  claim if succeeds { is_honest(result, items, limits, tail) }
  claim if succeeds { keeps(result.order, ranges) }
  claim (fails NoLimit(_)) == not has_limits
  claim if fails NoLimit(refusal) { lacks_limit(refusal.name, tail + items, limits) }
  claim (fails NoSuchItem(_)) == (has_limits and not name_items(ranges, size))
  claim if fails NoSuchItem(refusal) { allowed.is_first_stray(refusal.item, size, ranges) }
  claim (fails NoPlace(_))
    == (has_limits and name_items(ranges, size) and not have_places(size, ranges))
  claim if fails NoPlace(refusal) { allowed.is_first_placeless(refusal.item, size, ranges) }
  claim (fails Overbooked(_))
    == (has_limits
      and name_items(ranges, size)
      and have_places(size, ranges)
      and booking.any_overbooked(size, ranges))
  claim if fails Overbooked(refusal) { booking.is_first_overbooked(refusal, size, ranges) }
  claim if fails NoSuchItem(_) or fails NoPlace(_) or fails Overbooked(_) {
    no_order_keeps(size, ranges)
  }

  claim (fails TooCommon(_))
    == (has_limits and booking.is_bookable(size, ranges) and any_too_common(items, limits, tail))
  claim if fails TooCommon(refusal) { room.are_shortages(refusal.shortages, items, limits, tail) }
  claim if fails TooCommon(_) { nothing_fits(items, limits, tail) }
  claim if fails { search never called }
  claim before repair.Search.pick_move(_) { may_move_again(items, limits, options) }
  claim never panics except [too_large]
  claim before too_large() { is_too_large(items, limits, tail) }

  found = shortages(items, limits, tail)
  places = checked_places(items.size, ranges)
  if not found.is_empty() { fail TooCommon { shortages: found } }

  // This step only makes the proof quicker.
  prove tail.size + items.size <= 1 << 48
  make_plan(items, limits, places, tail, options)
}

// Like `arrange_within`, but returns the best order that it finds even if a trait is too common.
pub fn arrange_anyway_within(
  items: [Traits],
  limits: [Limit],
  ranges: [Range],
  tail: [Traits] = [],
  options: Options = Options {},
) -> Plan fails NoLimit | NoSuchItem | NoPlace | Overbooked uses nothing {
  spec size = items.size
  spec has_limits = have_limits(tail + items, limits)

  claim if succeeds { is_honest(result, items, limits, tail) }
  claim if succeeds { keeps(result.order, ranges) }
  claim (fails NoLimit(_)) == not has_limits
  claim if fails NoLimit(refusal) { lacks_limit(refusal.name, tail + items, limits) }
  claim (fails NoSuchItem(_)) == (has_limits and not name_items(ranges, size))
  claim if fails NoSuchItem(refusal) { allowed.is_first_stray(refusal.item, size, ranges) }
  claim (fails NoPlace(_))
    == (has_limits and name_items(ranges, size) and not have_places(size, ranges))
  claim if fails NoPlace(refusal) { allowed.is_first_placeless(refusal.item, size, ranges) }
  claim (fails Overbooked(_))
    == (has_limits
      and name_items(ranges, size)
      and have_places(size, ranges)
      and booking.any_overbooked(size, ranges))
  claim if fails Overbooked(refusal) { booking.is_first_overbooked(refusal, size, ranges) }
  claim if fails NoSuchItem(_) or fails NoPlace(_) or fails Overbooked(_) {
    no_order_keeps(size, ranges)
  }

  claim if fails { search never called }
  claim before repair.Search.pick_move(_) { may_move_again(items, limits, options) }
  claim never panics except [too_large]
  claim before too_large() { is_too_large(items, limits, tail) }

  check_traits(items, limits, tail)
  make_plan(items, limits, checked_places(items.size, ranges), tail, options)
}

// Lists the windows that are over their limits when the items follow the tail just as they're
// given, by limit and then by place. Use it to check an order that was changed by hand.
pub fn violations(items: [Traits], limits: [Limit], tail: [Traits] = []) -> List<Violation>
    fails NoLimit uses nothing {
  claim fails == not have_limits(tail + items, limits)
  claim if fails NoLimit(refusal) { lacks_limit(refusal.name, tail + items, limits) }
  claim if succeeds { result == recount.recounted(tail + items, tail.size, limits) }
  claim if succeeds { result.is_empty() == fits(items, limits, tail) }
  claim never panics

  check_traits(items, limits, tail)
  recount.violations(tail + items, tail.size, limits)
}

// Lists the traits that are too common to fit in any order, without searching. Traits that each fit
// alone may still not fit together.
pub fn shortages(items: [Traits], limits: [Limit], tail: [Traits] = []) -> List<Shortage>
    fails NoLimit uses nothing {
  claim fails == not have_limits(tail + items, limits)
  claim if fails NoLimit(refusal) { lacks_limit(refusal.name, tail + items, limits) }
  claim if succeeds { room.are_shortages(result, items, limits, tail) }
  claim if succeeds and not result.is_empty() { nothing_fits(items, limits, tail) }
  claim never panics

  check_traits(items, limits, tail)
  found = room.shortages(items, limits, tail)
  if found.first() is some(shortage) {
    proof too_common_spoils(shortage.name, items, limits, tail)
  }

  found
}

// Each item's allowed places, if some order keeps them all.
fn checked_places(size: Size, ranges: [Range]) -> List<Stretch> {
  claim if succeeds {
    allowed.are_places(result, size, ranges) and booking.can_place(result, size)
  }

  claim succeeds == booking.is_bookable(size, ranges)
  claim (fails NoSuchItem(_)) == not name_items(ranges, size)
  claim if fails NoSuchItem(refusal) { allowed.is_first_stray(refusal.item, size, ranges) }
  claim (fails NoPlace(_)) == (name_items(ranges, size) and not have_places(size, ranges))
  claim if fails NoPlace(refusal) { allowed.is_first_placeless(refusal.item, size, ranges) }
  claim if fails Overbooked(refusal) { booking.is_first_overbooked(refusal, size, ranges) }
  claim if fails { no_order_keeps(size, ranges) }

  proof kept_ranges_are_bookable(size, ranges)
  places = allowed.places(size, ranges)
  proof booking.places_match_ranges(places, size, ranges)
  booking.check(places)
  places
}

fn make_plan(
  items: [Traits],
  limits: [Limit],
  places: [Stretch],
  tail: [Traits],
  options: Options,
) -> Plan {
  proved require booking.can_place(places, items.size)
  claim is_honest(result, items, limits, tail)
  claim every place, item in result.order { places[item].first <= place <= places[item].last }

  order = search(items, limits, places, tail, options)
  prove every item in order { item < items.size }
  batch = order.map(item => items[item])
  Plan { order, violations: recount.violations(tail + batch, tail.size, limits) }
}

fn search(
  items: [Traits],
  limits: [Limit],
  places: [Stretch],
  tail: [Traits],
  options: Options,
) -> List<Size> {
  proved require booking.can_place(places, items.size)
  claim groups.is_each_once(result, items.size)
  claim every place, item in result { places[item].first <= place <= places[item].last }
  claim before repair.repair(sequence: start, limits: followed, max_steps: given) {
    is_right_budget(given, start.size * followed.size, items, limits, options)
  }

  claim before repair.spread(paced: start, limits: followed, max_steps: given) {
    is_right_budget(given, start.size * followed.size, items, limits, options)
  }

  claim if not options.spread_evenly { repair.spread never called }

  if tail.size + items.size > max_places or limits.size > max_limits { too_large() }

  // A limit that no window can break would only split groups, and one that no item comes under
  // would only use up steps.
  in_batch = words.trait_names(items)
  binding = limits.filter(limit => limit.at_most < limit.in_any and in_batch.has(limit.name))
  grouped = groups.group(items, binding, places)
  first = greedy.by_tightness(grouped, binding, tail)
  max_steps = options.max_steps else budget.default_steps(items.size, binding.size)
  repaired = repair.repair(first, grouped, binding, tail, options.seed, max_steps)
  if not options.spread_evenly {
    return groups.order_of(repaired.sequence, grouped, items.size)
  }

  targets = pace.targets_of(grouped, binding, items.size)
  paced = greedy.by_pace(grouped, binding, tail, Pace.new(grouped, targets, items.size))
  sequence =
    repair.spread(paced, repaired, grouped, binding, tail, targets, options.seed, max_steps)
  groups.order_of(sequence, grouped, items.size)
}

fn too_large() -> never {
  panic(
    "the search can't order more than {max_places} places, or follow more than {max_limits} limits"
  )
}

fn check_traits(items: [Traits], limits: [Limit], tail: [Traits]) {
  claim fails == not have_limits(tail + items, limits)
  claim if fails NoLimit(refusal) { lacks_limit(refusal.name, tail + items, limits) }

  names = Set.of(limits.map(limit => limit.name))
  for item in tail + items {
    if item.first_where(name => not names.has(name)) is some(name) { fail NoLimit { name } }
  }
}

// The claims above are written in these terms, which are never compiled.

// The plan has each item once, lists just what a recount of its order finds, and lists nothing
// exactly when the order fits.
pub spec fn is_honest(plan: Plan, items: [Traits], limits: [Limit], tail: [Traits]) -> Bool {
  if not groups.is_each_once(plan.order, items.size) { return false }
  batch = plan.order.map(item => items[item])
  plan.violations == recount.recounted(tail + batch, tail.size, limits)
    and plan.violations.is_empty() == fits(batch, limits, tail)
}

// Each range names one of the order's items, and each item is within all of its ranges.
pub spec fn keeps(order: [Size], ranges: [Range]) -> Bool {
  name_items(ranges, order.size) and every place, item in order { permits(ranges, item, place) }
}

pub spec fn no_order_keeps(size: Int, ranges: [Range]) -> Bool {
  every order: [Size] {
    if groups.is_each_once(order, size) { not keeps(order, ranges) }
  }
}

pub spec fn have_limits(items: [Traits], limits: [Limit]) -> Bool {
  every item in items {
    every name in item {
      any limit in limits { limit.name == name }
    }
  }
}

// One of the items has this trait, and no limit names it.
pub spec fn lacks_limit(name: Text, items: [Traits], limits: [Limit]) -> Bool {
  (any item in items { item.has(name) }) and every limit in limits { limit.name != name }
}

// No stretch of the line that ends in this batch is too crowded.
pub spec fn fits(batch: [Traits], limits: [Limit], tail: [Traits]) -> Bool {
  every limit in limits { recount.keeps_limit(tail + batch, tail.size, limit) }
}

pub spec fn any_too_common(items: [Traits], limits: [Limit], tail: [Traits]) -> Bool {
  any name: Text { room.is_too_common(name, items, limits, tail) }
}

// The moves that the search has tried so far haven't used up `max_steps`, at 20 or more each.
pub spec fn may_move_again(items: [Traits], limits: [Limit], options: Options) -> Bool {
  20 * repair.Search.pick_move.calls.size
    < (options.max_steps else most_default_steps(items, limits))
}

// A `max_steps` that's set is kept. By default, a search that takes `set_up` steps to set up has
// most of them left for moves, and half even if that's done twice.
spec fn is_right_budget(
  steps: Int,
  set_up: Int,
  items: [Traits],
  limits: [Limit],
  options: Options,
) -> Bool {
  if options.max_steps is some(wanted) {
    steps == wanted
  } else {
    min(4 * set_up, Size.largest()) <= steps <= most_default_steps(items, limits)
  }
}

pub spec fn most_default_steps(items: [Traits], limits: [Limit]) -> Int {
  max(1_000_000_000, 4 * items.size * limits.size)
}

pub spec fn is_too_large(items: [Traits], limits: [Limit], tail: [Traits]) -> Bool {
  tail.size + items.size >= 1 << 32 or limits.size > 1 << 30
}

pub spec fn nothing_fits(items: [Traits], limits: [Limit], tail: [Traits]) -> Bool {
  every batch: [Traits] {
    if is_permutation(batch, items) { not fits(batch, limits, tail) }
  }
}

proof fn too_common_spoils(name: Text, items: [Traits], limits: [Limit], tail: [Traits]) {
  require room.is_too_common(name, items, limits, tail)
  claim nothing_fits(items, limits, tail)
}

proof fn kept_ranges_are_bookable(size: Int, ranges: [Range]) {
  claim booking.is_bookable(size, ranges) or no_order_keeps(size, ranges)

  prove every order: [Size] {
    if groups.is_each_once(order, size) and keeps(order, ranges) {
      booking.is_bookable(size, ranges)
    }
  } by {
    booking.an_order_books(order, ranges)
  }
}
