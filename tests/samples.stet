// The lines and the measure that the tests, the scripts and the timed programs share. It calls
// nothing in the package, and is a .stet file because a program can't import a .tests file.

import random
import spacing { Limit, Traits }

pub const car_limits = [
  Limit { name: "a", at_most: 1, in_any: 2 },
  Limit { name: "b", at_most: 2, in_any: 3 },
  Limit { name: "c", at_most: 1, in_any: 3 },
  Limit { name: "d", at_most: 2, in_any: 5 },
  Limit { name: "e", at_most: 1, in_any: 5 },
]

// Periods for `even_line`, whose lines fit `car_limits`.
pub const every_third: List<(Text, Int)> = [("a", 3)]
pub const slack_cars: List<(Text, Int)> = [("a", 5), ("b", 4), ("c", 9), ("d", 6), ("e", 11)]
pub const busy_cars: List<(Text, Int)> = [("a", 3), ("b", 2), ("c", 5), ("d", 4), ("e", 7)]

// Item p has each of these traits if p is a multiple of its period.
pub fn even_line(size: Size, periods: [(Text, Int)]) -> List<Traits> {
  List.filled_by(size, p => periods.filter(period => p % period.1 == 0).map(period => period.0))
}

// Gives each place each trait with this `chance`, where its limit allows. Each trait has one limit.
pub fn line_that_fits(
  size: Size,
  limits: [Limit],
  chance: F64,
  edit rng: random.Rng,
) -> List<Traits> {
  var line = List.filled(size, List<Text>())
  for limit in limits {
    var places = List<Int>()
    for place in 0..size {
      is_free =
        places.size < limit.at_most or places[places.size - limit.at_most] + limit.in_any <= place
      if is_free and rng.chance(chance) {
        places.push(place)
        line[place].push(limit.name)
      }
    }
  }

  line
}

// The furthest that a trait's count in the first places of the order gets from its share of them.
pub fn drift(order: [Size], items: [Traits], name: Text) -> F64 {
  total = items.count(item => item.has(name))

  // This is in parts of the batch's size, so that it's exact.
  var count = 0, furthest = 0
  for place, item in order {
    count += Int(items[item].has(name))
    furthest = max(furthest, (count * items.size - total * (place + 1)).abs())
  }

  F64(furthest) / F64(items.size)
}
