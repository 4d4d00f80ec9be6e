# spacing
Orders a fixed batch of items under limits such as "at most two in any five", for several overlapping traits at once. It suits a production line, a playlist or an interview day.

Add it to a Stet program with `stet add PATH/TO/spacing local/spacing`.

```stet
import local/spacing { Limit, Traits }

fn main() {
  limits = [
    Limit { name: "loud", at_most: 1, in_any: 2 },
    Limit { name: "long", at_most: 1, in_any: 3 },
  ]

  titles = ["Anthem", "Blaze", "Canyon", "Drift", "Ember"]
  songs: List<Traits> = [["loud", "long"], ["loud"], ["long"], [], []]
  just_played: List<Traits> = [[], ["loud"]]

  plan = spacing.arrange(songs, limits, tail: just_played)
  Console.print(plan.order.map(at => titles[at]).join(", "))  // Canyon, Blaze, Drift, Anthem, Ember
  for window in plan.violations { Console.print("still crowded: {window}") }
}
```

An item is the list of its traits, and `plan.order` gives positions in your list of items. The `tail` is the end of the previous sequence, oldest first. It's optional, and can be of any length. demo/main.stet plans a day on a car line, and draws it.

| Call | What it does |
|-|-|
| `arrange(items, limits, tail, options)` | Returns an `order`, and the `violations` that are left in it. If a trait is too common to fit, it fails with `TooCommon` before it searches. |
| `arrange_anyway(items, limits, tail, options)` | The same, but it orders the batch even if a trait is too common. |
| `shortages(items, limits, tail)` | Lists the traits that are too common, each with its `count` and the `room` for it. |
| `violations(items, limits, tail)` | Lists the crowded windows of the items as they stand, such as after a change by hand. |

Each fails with `NoLimit` if an item or the tail has a trait that no limit names. A trait may have several limits. One with `at_most: 0` bans it, and one with `at_most: 1, in_any: 1` leaves it free.

## Windows
- A violation has its `limit`, its places `start..end` (without `end`) and the `count` of the trait there. The batch's first place is 0, and the tail's last is -1.
- A window that's wholly in the tail isn't listed. One that reaches the batch is, even if the tail alone put it over.
- If the tail and the batch together are shorter than a window, they count as one window.
- A trait is too common if, in every order, one of the batch's items with it would be in a window that's over one of its limits.

## The search
It groups identical items, places the tightest traits first, and repairs crowded windows by swaps and reversals. Identical items keep their given order. It aims only to meet the limits, so a trait with room to spare tends to come early.

If the items are less crowded as you gave them than after the first pass, the repairs start from your order. So a batch that fits as it's given gets a plan that fits, and planning again never makes things worse. Crowding is the sum of the squares of what the batch puts each window over by, so a plan may list more windows than your order had, if they're less far over.

**Always look at `plan.violations`.** Traits that each fit alone may not fit together, and on a very tight batch the search may miss an order that exists. With ten traits that are each near their room, it misses more often than not from about 30 items up. It stops when nothing is left to mend, or after `Options { max_steps }`, which by default is a few seconds' worth at most. Raise that, or try another `seed`, to search harder. The repairs begin by looking at every window, which takes about one step for each item and limit, and 8 more for each window that's crowded, so a smaller `max_steps` repairs nothing.

**`max_steps` limits only the repairs.** The rest of a call takes time that grows with the items times the limits that they come under, and with the items times the traits of all the distinct items. Repairs, if any are needed, take about 4 bytes for each item and limit, and more for each crowded window. Limits for traits that are in neither the batch nor the tail cost next to nothing, and so does the part of the tail that no window reaches.

| On one core | Time |
|-|-|
| 100,000 cars with 5 options | 0.3 s |
| 10,000 songs by 1,000 artists | 0.5 s |
| 100,000 such songs | 20 s |
| 100,000 cars with 20 options, most of them unlike any other | over a minute |
| 100,000 songs by 20,000 artists | about two minutes |

To go faster, split the batch into well-mixed parts of a few thousand items, and give each the end of the line so far as its tail.

## What's proved
For every call that returns or fails:
- The order holds each item exactly once.
- The violations are exactly those found by counting each window afresh, including windows that reach into the tail.
- None is listed exactly when no stretch that ends in the batch, and is at most `in_any` long, has more than `at_most` of the trait.
- A call fails with `NoLimit` exactly when some trait has no limit, and the name in it is such a trait.
- Otherwise `arrange` fails with `TooCommon` exactly when some trait is too common, as "Windows" defines that, so what the tail is over by alone never causes it. It doesn't search then, and no order of the batch would fit.
- `TooCommon` and `shortages` list each trait that's too common, once, and no other. Its `count` is how many of the batch's items have it. Its `room` is exact: in a batch of that size, the trait is too common just when more than `room` items have it.

For every call:
- It ends.
- It doesn't panic, except that `arrange` and `arrange_anyway` do on 2^32 or more items, tail included, or more than 2^30 limits. That's the one `panic` that `stet add` mentions. Your release will still count some 50 run-time checks in the package, which are compiled in although they're proved never to fail.
- The repairs start no move once `max_steps` are used, and each move uses at least 20.
- It uses no clock, no outside randomness and no other port, so the same input gives the same plan. The compiler checks that.

The proofs don't cover running out of memory, and they take the claims of Stet's own libraries as given. The few that std marks `assumed`, such as that a sort only asks for the keys of its own items, aren't proved anywhere.

## What's only tested
- How good the order is. Small batches are compared with trying every order, and large ones are made from lines that are known to fit.
- That a plan is never more crowded than the order that you gave.
- That the repairs stop early just when nothing is left to mend. It's proved that once they've begun, they go on until their steps are used or their own window counts show no crowding. That those counts match the real line is only tested. The listed violations don't depend on them.
- That steps stand for time. Each part of a move is checked to be charged, and large batches that can't fit are run against the clock.
- That unused limits and the far part of the tail don't change the order, and take little time.
- That identical items keep their order, and that shortages come in the order of the limits.
- The wording of violations and failures.
