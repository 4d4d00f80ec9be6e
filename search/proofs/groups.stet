// Why dealing out each group's members in turn gives each item once.

part of groups

// How often an item is among the first `used` members of each group.
spec fn times_taken(item: Size, groups: [Group], used: [Int]) -> Int {
  decreases groups.size

  if groups.size == 0 or used.size != groups.size { return 0 }
  last = groups.size - 1
  members = groups[last].members
  times_taken(item, groups[..last], used[..last])
    + if 0 <= used[last] <= members.size { members[..used[last]].count_of(item) } else { 0 }
}

proof fn none_taken(groups: [Group], used: [Int]) {
  require used.size == groups.size, every count in used { count == 0 }
  decreases groups.size
  claim every item: Size { times_taken(item, groups, used) == 0 }

  if groups.size > 0 {
    none_taken(groups[..groups.size - 1], used[..groups.size - 1])
  }
}

proof fn one_more_taken(groups: [Group], used: [Int], group: Int) {
  require used.size == groups.size, 0 <= group < groups.size
  require 0 <= used[group] < groups[group].members.size
  decreases groups.size
  claim every item: Size {
    times_taken(item, groups, used.with_item_at(group, used[group] + 1))
      == times_taken(item, groups, used) + Int(item == groups[group].members[used[group]])
  }

  last = groups.size - 1
  if group < last { one_more_taken(groups[..last], used[..last], group) }
}

proof fn all_taken(groups: [Group], used: [Int]) {
  require used.size == groups.size, every at, count in used { count == groups[at].members.size }
  decreases groups.size
  claim every item: Size {
    times_taken(item, groups, used) == groups.sum(group => group.members.count_of(item))
  }

  if groups.size > 0 {
    all_taken(groups[..groups.size - 1], used[..groups.size - 1])
  }
}
