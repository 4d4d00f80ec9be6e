// Plans a day on a car line, and draws each trait's places before and after.

import spacing { Limit, Traits }

data Car { model: Text, options: Traits }

const limits = [
  Limit { name: "sunroof", at_most: 2, in_any: 5 },
  Limit { name: "tow bar", at_most: 1, in_any: 3 },
  Limit { name: "two-tone", at_most: 1, in_any: 2 },
]

// How yesterday ended. Those cars are still on the line.
const tail: List<Traits> = [["sunroof"], ["sunroof", "tow bar"]]

fn todays_cars() -> List<Car> {
  List.filled(3, Car { model: "Alpine", options: ["sunroof", "tow bar"] })
    + List.filled(4, Car { model: "Breeze", options: ["sunroof", "two-tone"] })
    + List.filled(3, Car { model: "Carrier", options: ["tow bar"] })
    + List.filled(4, Car { model: "Duo", options: ["two-tone"] })
    + List.filled(6, Car { model: "Eco", options: [] })
}

fn draw(title: Str, cars: [Car]) {
  Console.print(title)
  Console.print("                 {cars.map(car => car.model.first_bytes(1)).join(" ")}")
  for limit in limits {
    today = cars.map(car => car.options)
    Console.print(
      "  {limit.name.pad_end(8)} {marks(tail, limit.name)} | {marks(today, limit.name)}"
    )
  }
}

fn marks(items: [Traits], name: Text) -> Text {
  items.map(item => if item.has(name) { "#" } else { "." }).join(" ")
}

fn main() {
  cars = todays_cars()
  items = cars.map(car => car.options)
  draw("As ordered: {spacing.violations(items, limits, tail).size} crowded windows", cars)

  plan = spacing.arrange(items, limits, tail)
  draw("Arranged: {plan.violations.size} crowded windows", plan.order.map(at => cars[at]))

  // Three more sunroofs are more than the day has room for.
  busier = items + List.filled(3, ["sunroof"])
  _ = spacing.arrange(busier, limits, tail) catch spacing.TooCommon(refusal) {
    Console.print("With three more sunroofs, it's {refusal}")
    for window in spacing.arrange_anyway(busier, limits, tail).violations {
      Console.print("  {window}")
    }
  }
}
