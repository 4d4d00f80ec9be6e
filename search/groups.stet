// Items that come under the same limits are interchangeable, so the search orders groups of them.

import ../limits { Limit, Traits }

// The positions of the limits that apply, and of the items, both in rising order.
pub data Group { limits: List<Size>, members: List<Size> }

// Groups are in the order of their first members.
pub fn group(items: [Traits], limits: [Limit]) -> List<Group> {
  var limits_by_name = Map<Text, List<Size>>()
  for at, limit in limits { limits_by_name.get_or_insert(limit.name, []).push(at) }

  var members_by_limits = Map<List<Size>, List<Size>>()
  for at, item in items {
    var applying = List<Size>()
    for name in item {
      if limits_by_name.get(name) is some(found) { applying.extend(found) }
    }

    applying.sort()
    applying.dedup()
    members_by_limits.get_or_insert(applying, []).push(at)
  }

  members_by_limits.map((applying, members) => Group { limits: applying, members })
}

// Turns a sequence of groups into an order of the `size` items. A group's members fill its places
// in the order that they were given.
pub fn order_of(sequence: [Size], groups: [Group], size: Size) -> List<Size> {
  claim is_each_once(result, size)

  var place_of = List.filled(size, 0), used = List.filled(groups.size, 0)
  for place, group in sequence {
    place_of[groups[group].members[used[group]]] = place
    used[group] += 1
  }

  // A sort can't lose or repeat an item, whatever the search did.
  var order = List<Size>.filled_by(size, item => item)
  order.sort_by_int(item => place_of[item])
  order
}

pub spec fn is_each_once(order: [Size], size: Int) -> Bool {
  order.size == size
    and (every item in order { item < size })
    and every item in 0..size { order.count(other => other == item) == 1 }
}
