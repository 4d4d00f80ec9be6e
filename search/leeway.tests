import ../allowed { Range, places }
import ./groups { given_sequence, group }

// Of six items, 1 and 3 are pinned, and 2 could only trade places with those.
fn grouped() -> List<Group> {
  ranges = [
    Range { item: 1, earliest: 1, latest: 1 },
    Range { item: 2, earliest: 1, latest: 3 },
    Range { item: 3, earliest: 3, latest: 3 },
  ]

  group(List.filled(6, List<Text>()), [], places(6, ranges))
}

fn sample() -> Leeway { Leeway.new(given_sequence(grouped()), grouped()) }

fn partners(place: Size, first: Size, last: Size, reach: Size) -> List<Size> {
  var rng = random.new(0), found = Set<Size>()
  for _ in 0..100 {
    if sample().pick_partner(place, Stretch { first, last }, reach, edit rng) is some(other) {
      found.add(other)
    }
  }

  found.keys().sorted()
}

test "any place but a pinned one is picked" {
  var rng = random.new(0)
  picked = Set.of(List.filled_by(100, _ => sample().pick_place(edit rng)))
  expect picked.keys().sorted() == [0, 2, 4, 5]
}

test "a partner is in the item's own places, and pins don't count against its reach" {
  expect partners(0, 0, 5, 6) == [2, 4, 5]
  expect partners(0, 0, 5, 2) == [2, 4]
  expect partners(4, 1, 4, 6) == [2]
  expect partners(2, 1, 3, 6) == []
}

expect sample().pairs == 3 * 4 + 1
