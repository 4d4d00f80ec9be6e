// Items that come under the same limits, and may go in the same places, are interchangeable, so the
// search orders groups of them.

part proofs/groups

must not panic

import ../allowed { Stretch }
import ../booking { booked, is_within }
import ../limits { Limit, Traits }

// `limits` has the positions of the limits that apply, and `members` those of the items, both in
// rising order. The items may only go in `places`.
pub data Group { limits: List<Size>, places: Stretch, members: List<Size> }

// `allowed` has each item's places. Groups are in the order that they're due, which is by their
// last places, and then in the order of their first members.
pub fn group(items: [Traits], limits: [Limit], allowed: [Stretch]) -> List<Group> {
  proved require allowed.size == items.size, every places in allowed { places.last < items.size }
  claim are_groups(result, items.size, limits.size)
  claim share_out(result, allowed) and are_by_last_place(result)
  claim every first: Int {
    every last: Int {
      booked_by(result, first, last) == booked(allowed, first, last)
    }
  }

  var limits_by_name = Map<Text, List<Size>>()
  for at, limit in limits {
    invariant every _, found in limits_by_name { found.all(other => other < limits.size) }

    limits_by_name.get_or_insert(limit.name, []).push(at)
  }

  var members_by_key = Map<(List<Size>, Stretch), List<Size>>()
  for at, item in items {
    invariant members_by_key.values().sum(members => members.size) == at
    invariant every key, members in members_by_key {
      are_limits(key.0, limits.size)
        and are_members(members, items.size)
        and key.1.last < items.size
    }

    invariant every key, members in members_by_key {
      every member in members { allowed[member] == key.1 }
    }

    invariant every other: Size {
      members_by_key.entry_list().sum(entry => entry.value.count_of(other)) == Int(other < at)
    }

    invariant every first: Int {
      every last: Int {
        members_by_key.entry_list()
            .sum(entry => if is_within(entry.key.1, first, last) { entry.value.size } else { 0 })
          == booked(allowed[..at], first, last)
      }
    }

    var applying = List<Size>()
    for name in item {
      invariant applying.all(limit => limit < limits.size)

      if limits_by_name.get(name) is some(found) { applying.extend(found) }
    }

    applying.sort()
    applying.dedup()
    members_by_key.get_or_insert((applying, allowed[at]), []).push(at)
  }

  var groups = members_by_key.map((key, members) => Group { limits: key.0, places: key.1, members })
  groups.sort_by_int(group => group.places.last)
  groups
}

// Whether any of the `size` items is kept from any place.
pub fn has_ranges(groups: [Group], size: Size) -> Bool {
  claim result == not are_free(groups, size)

  groups.any(group => group.places.first > 0 or group.places.last < size - 1)
}

// Whether each place has a group that's allowed it.
pub fn keeps_ranges(sequence: [Size], groups: [Group]) -> Bool {
  proved require every group in sequence { group < groups.size }
  claim result == is_in_place(sequence, groups)

  for place, group in sequence {
    if not groups[group].places.has(place) { return false }
  }

  true
}

// The group of each item, in the order that the items were given.
pub fn given_sequence(groups: [Group]) -> List<Size> {
  claim is_sequence_of(result, groups)

  var items = List<(Size, Size)>()
  for at, group in groups {
    invariant items.size == item_count(groups[..at]) and items.all(item => item.1 < at)
    invariant every other in 0..groups.size {
      items.count(item => item.1 == other)
        == if other < at { groups[other].members.size } else { 0 }
    }

    items.append(group.members.map(member => (member, at)))
  }

  items.sort_by_int(item => item.0)
  items.map(item => item.1)
}

// The given sequence, if it keeps the ranges and so could be a plan.
pub fn given_in_place(groups: [Group]) -> List<Size>? {
  claim if result is some(given) { is_sequence_of(given, groups) and is_in_place(given, groups) }

  given = given_sequence(groups)
  if keeps_ranges(given, groups) { given } else { none }
}

// Turns a sequence of groups into an order of their items. A group's members fill its places in the
// order that they were given.
pub fn order_of(sequence: [Size], groups: [Group], size: Size) -> List<Size> {
  proved require is_sequence_of(sequence, groups), sequence.size == size
  proved require every group in groups { are_members(group.members, size) }
  proved require hold_each_once(groups, size)
  claim is_each_once(result, size)
  claim every place, item in result { groups[sequence[place]].members.has(item) }

  var order = List<Size>(), used = List.filled(groups.size, 0)
  proof none_taken(groups, used)
  for place, group in sequence {
    invariant order.size == place, used.size == groups.size
    invariant every at, count in used { count == sequence[..place].count_of(at) }
    invariant every at, item in order { groups[sequence[at]].members.has(item) }
    invariant every item: Size {
      order.count(other => other == item) == times_taken(item, groups, used)
    }

    proof one_more_taken(groups, used, group)
    order.push(groups[group].members[used[group]])
    used[group] += 1
  }

  proof all_taken(groups, used)
  order
}

// Each of the items is in one group, which has that item's allowed places.
pub spec fn share_out(groups: [Group], allowed: [Stretch]) -> Bool {
  hold_each_once(groups, allowed.size) and every group in groups {
    every item in group.members { item < allowed.size and allowed[item] == group.places }
  }
}

pub spec fn hold_each_once(groups: [Group], size: Int) -> Bool {
  every item: Size {
    groups.sum(group => group.members.count_of(item)) == Int(item < size)
  }
}

pub spec fn are_by_last_place(groups: [Group]) -> Bool {
  every j in 0..groups.size {
    every i in 0..j { groups[i].places.last <= groups[j].places.last }
  }
}

// How many of the groups' items can only go in the places from `first` to `last`.
pub spec fn booked_by(groups: [Group], first: Int, last: Int) -> Int {
  groups.sum(group => if is_within(group.places, first, last) { group.members.size } else { 0 })
}

pub spec fn are_free(groups: [Group], size: Int) -> Bool {
  every group in groups { group.places.first == 0 and group.places.last >= size - 1 }
}

pub spec fn is_in_place(sequence: [Size], groups: [Group]) -> Bool {
  every place, group in sequence {
    group < groups.size and groups[group].places.first <= place <= groups[group].places.last
  }
}

// The groups share out `size` items, and name only the first `limit_count` limits.
pub spec fn are_groups(groups: [Group], size: Int, limit_count: Int) -> Bool {
  item_count(groups) == size and every group in groups {
    are_limits(group.limits, limit_count)
      and are_members(group.members, size)
      and group.places.last < size
  }
}

pub spec fn are_limits(limits: [Size], limit_count: Int) -> Bool {
  is_rising(limits) and every limit in limits { limit < limit_count }
}

pub spec fn are_members(members: [Size], size: Int) -> Bool {
  members.size > 0 and every item in members { item < size }
}

pub spec fn is_rising(numbers: [Size]) -> Bool {
  every j in 0..numbers.size {
    every i in 0..j { numbers[i] < numbers[j] }
  }
}

// The sequence has each group as often as that has members.
pub spec fn is_sequence_of(sequence: [Size], groups: [Group]) -> Bool {
  sequence.size == item_count(groups)
    and (every group in sequence { group < groups.size })
    and every at, group in groups { sequence.count_of(at) == group.members.size }
}

pub spec fn item_count(groups: [Group]) -> Int { groups.sum(group => group.members.size) }

pub proof fn few_limits_apply(limits: [Size], limit_count: Int) {
  require are_limits(limits, limit_count), limit_count >= 0
  claim limits.size <= limit_count

  prove every at, limit in limits { at <= limit }
}

pub spec fn is_each_once(order: [Size], size: Int) -> Bool {
  order.size == size
    and (every item in order { item < size })
    and every item in 0..size { order.count(other => other == item) == 1 }
}
