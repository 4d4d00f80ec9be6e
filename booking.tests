fn stretches(ends: [(Size, Size)]) -> List<Stretch> {
  ends.map(((first, last)) => Stretch { first, last })
}

test "a stretch may be exactly full" {
  check(stretches([(1, 2), (0, 3), (1, 2), (3, 3)]))
  check([])
}

test "of the stretches that end first, the shortest is given" {
  expect check(stretches([(1, 2), (1, 2), (2, 2), (0, 2), (5, 5), (5, 5)])) fails Overbooked {
    first: 1,
    last: 2,
    items: [0, 1, 2],
  }
}

test "all of a stretch's items are given, and not just one too many" {
  expect check(stretches([(1, 1), (0, 3), (1, 1), (1, 1)])) fails Overbooked {
    first: 1,
    last: 1,
    items: [0, 2, 3],
  }
}

expect "{Overbooked { first: 1, last: 2, items: [0, 1, 2] }}"
  == "places 1 to 2 are overbooked by items 0, 1, 2"

// Tries every order of the items from place `fixed` on.
fn can_be_kept(edit allowed: [Stretch], fixed: Size) -> Bool {
  if fixed == allowed.size { return true }
  for at in fixed..allowed.size {
    if not allowed[at].first <= fixed <= allowed[at].last { continue }
    allowed.swap(fixed, at)
    if can_be_kept(edit allowed, fixed + 1) { return true }
    allowed.swap(fixed, at)
  }

  false
}

// Counts each stretch afresh.
fn plain_overbooked(allowed: [Stretch]) -> Overbooked? {
  everyone = List<Size>.filled_by(allowed.size, item => item)
  for last in 0..allowed.size {
    for first in reverse 0..=last {
      items = everyone.filter(item => allowed[item].first >= first and allowed[item].last <= last)
      if items.size > last - first + 1 { return Overbooked { first, last, items } }
    }
  }

  none
}

fn refusal(allowed: [Stretch]) -> Overbooked? {
  check(allowed) catch found { return found }
  none
}

test "it matches counting each stretch, and refuses just when no order would do" (
  picks: List<(u8, u8)>,
) {
  size = min(picks.size, 8)
  var allowed = picks[..size].map(((one, other)) => {
    (a, b) = (Int(one) % size, Int(other) % size)
    Stretch { first: min(a, b), last: max(a, b) }
  })

  found = refusal(allowed)
  expect found == plain_overbooked(allowed)
  expect (found is none) == can_be_kept(edit allowed, 0)
}
