import ../allowed { Stretch }

fn group_of(size: Size, first: Size, last: Size) -> Group {
  Group { limits: [], places: Stretch { first, last }, members: List.filled_by(size, at => at) }
}

test "values that fall are leveled to their mean" {
  var values = [1.0, 5.0, 3.0, 1.0, 4.0]
  make_rising(edit values)
  expect values == [1.0, 3.0, 3.0, 3.0, 4.0]
}

test "each end of a range is a mark, unless it's an end of the batch" {
  expect marks_for([group_of(2, 0, 4), group_of(1, 2, 4), group_of(7, 0, 9)], 10, 16) == [2, 5]
}

test "a sample of the marks has one that many items share" {
  groups = List.filled_by(100, at => group_of(1, 0, 10 * at)) + [group_of(20, 0, 554)]
  marks = marks_for(groups, 1_000, 16)
  expect marks.size <= 16 and marks.has(555)
}

test "free items make way for those that are due" {
  // The tracks are the 30 loud songs, the 30 plain ones that are free, and all 90.
  groups = [group_of(30, 0, 44), group_of(30, 0, 89), group_of(30, 0, 89)]
  tracks = [
    Track { rate: 1.0 / 3.0, weight: 1.0 },
    Track { rate: 1.0 / 3.0, weight: none },
    Track { rate: 1.0, weight: 1.0 },
  ]

  course = Course.new(groups, [[2], [0, 2], [1, 2]], tracks, 90)
  (place, behind) = each((14, 5.0), (44, 15.0), (74, 5.0), (89, 0.0))
  leg = course.leg_at(place)
  expect leg.gap(0).abs() < 0.01 and (leg.gap(1) + behind).abs() < 0.01
}
