// Why the first pass always has a group for the next place. The items that are left never overbook
// a stretch that starts there, and those that start later hold only items that haven't been placed.

part of greedy

// If the items that are left went in the order that they're due, from `place` on, none would be
// late.
spec fn is_on_time(unplaced: [Int], groups: [Group], place: Int) -> Bool {
  opaque

  unplaced.size == groups.size and every at, group in groups {
    0 <= unplaced[at] <= group.members.size
      and (unplaced[at] == 0 or place + unplaced[..at + 1].sum() <= group.places.last + 1)
  }
}

// The groups before `end` would be on time even if they started one place later.
spec fn has_slack(unplaced: [Int], groups: [Group], place: Int, end: Int) -> Bool {
  0 <= end <= unplaced.size and unplaced.size == groups.size and every at in 0..end {
    unplaced[at] == 0 or place + unplaced[..at + 1].sum() <= groups[at].places.last
  }
}

spec fn none_has_started(unplaced: [Int], groups: [Group], place: Int, end: Int) -> Bool {
  0 <= end <= unplaced.size
    and unplaced.size == groups.size
    and every at in 0..end { unplaced[at] == 0 or groups[at].places.first > place }
}

spec fn may_go_next(unplaced: [Int], groups: [Group], place: Int, group: Int) -> Bool {
  0 <= group < unplaced.size
    and unplaced.size == groups.size
    and unplaced[group] > 0
    and groups[group].places.first <= place
    and has_slack(unplaced, groups, place, group)
}

proof fn starts_on_time(unplaced: [Int], groups: [Group], size: Int) {
  require can_be_placed(groups, size), unplaced.size == groups.size
  require every at, group in groups { unplaced[at] == group.members.size }
  claim is_on_time(unplaced, groups, 0)

  prove every at, group in groups { unplaced[..at + 1].sum() <= group.places.last + 1 } by {
    left_are_booked(unplaced, groups, at + 1, 0, group.places.last)
  }
}

proof fn stays_on_time(unplaced: [Int], groups: [Group], place: Int, group: Int) {
  require is_on_time(unplaced, groups, place), may_go_next(unplaced, groups, place, group)
  claim place <= groups[group].places.last
  claim is_on_time(unplaced.with_item_at(group, unplaced[group] - 1), groups, place + 1)
}

// Without ranges, everything is due at the end.
proof fn any_may_go_next(unplaced: [Int], groups: [Group], place: Int, size: Int) {
  require is_on_time(unplaced, groups, place), are_free(groups, size)
  require place >= 0, place + unplaced.sum() == size
  claim every group, count in unplaced {
    if count > 0 { may_go_next(unplaced, groups, place, group) }
  }
}

// If none of the items up to a group could start yet, and they had no slack, they'd overbook the
// stretch from the next place to that group's last.
proof fn waiting_leaves_slack(unplaced: [Int], groups: [Group], place: Int, group: Int, size: Int) {
  require can_be_placed(groups, size), is_on_time(unplaced, groups, place)
  require place >= 0, 0 <= group < groups.size, groups.size == unplaced.size, unplaced[group] > 0
  claim if none_has_started(unplaced, groups, place, group + 1) {
    place + unplaced[..group + 1].sum() <= groups[group].places.last
  }

  if none_has_started(unplaced, groups, place, group + 1) {
    left_are_booked(unplaced, groups, group + 1, place + 1, groups[group].places.last)
  }
}

proof fn last_has_no_slack(unplaced: [Int], groups: [Group], place: Int, group: Int, size: Int) {
  require can_be_placed(groups, size), place + unplaced.sum() == size
  require 0 <= group < groups.size, groups.size == unplaced.size, unplaced[group] > 0
  require every at in group + 1..unplaced.size { unplaced[at] == 0 }
  claim not has_slack(unplaced, groups, place, group + 1)
}

proof fn left_are_booked(unplaced: [Int], groups: [Group], end: Int, first: Int, last: Int) {
  require 0 <= end <= unplaced.size, unplaced.size == groups.size
  require every at in 0..end {
    unplaced[at] == 0
      or (unplaced[at] <= groups[at].members.size and is_within(groups[at].places, first, last))
  }

  claim unplaced[..end].sum() <= booked_by(groups[..end], first, last)
  claim booked_by(groups[..end], first, last) <= booked_by(groups, first, last)

  if end > 0 { left_are_booked(unplaced, groups, end - 1, first, last) }
}

proof fn skips_none(unplaced: [Int], from: Int, to: Int) {
  require 0 <= from <= to <= unplaced.size, every at in from..to { unplaced[at] == 0 }
  claim unplaced[..to].sum() == unplaced[..from].sum()
}
