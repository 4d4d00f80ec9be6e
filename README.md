# spacing
A production line, a playlist or an interview day suffers when too many demanding items come close together. This package orders a fixed batch of items under limits such as "at most two in any five", for several overlapping traits at once.

## Ordering a batch
Add the package to a Stet program with `stet add PATH/TO/spacing local/spacing`. Then describe each item as the list of its traits, and give each trait a limit.

```stet
import local/spacing { Limit, Traits }

fn main() {
  limits = [
    Limit { name: "loud", at_most: 1, in_any: 2 },
    Limit { name: "long", at_most: 1, in_any: 3 },
  ]

  titles = ["Anthem", "Blaze", "Canyon", "Drift", "Ember"]
  songs: List<Traits> = [["loud", "long"], ["loud"], ["long"], [], []]
  just_played: List<Traits> = [[], ["loud"]]

  plan = spacing.arrange(songs, limits, tail: just_played)
  Console.print(plan.order.map(at => titles[at]).join(", "))  // Canyon, Blaze, Drift, Anthem, Ember
  for window in plan.violations { Console.print("still crowded: {window}") }
}
```

The `tail` is the end of the previous sequence, oldest first. It's optional, and can be of any length. A trait may have several limits. One with `at_most: 0` bans it, and one with `at_most: 1, in_any: 1` leaves it free. For a larger example, see demo/main.stet.

### Reading the plan
`plan.order` gives the positions of your items, in the order that they should go. `plan.violations` lists the windows that are still over a limit. Each has its `limit`, its places `start..end` (without `end`) and the `count` of the trait there. The batch's first place is 0, and the tail's last is -1.

**Always look at `plan.violations`.** Traits that each fit alone may not fit together, and **the search may miss an order that fits** if the batch is very tight. To search harder, pass `Options` with a larger `max_steps` or another `seed`.

A plan is never more crowded than the order that you gave, so a batch that already fits gets a plan that fits. **Crowding** is the sum of the squares of what the batch puts each window over by, so several windows that are slightly over are preferred to one that's far over.

### When a batch is refused
Every call fails with `NoLimit` if an item or the tail has a trait that no limit names, so a misspelled trait can't go unnoticed.

`arrange` fails with `TooCommon`, before it searches, if one trait can't fit. That means that in every order, one of the batch's items with the trait would be in a window that's over one of its limits. A failure prints as words for a person, and you can catch it by its type, as in `catch spacing.TooCommon(refusal) { … }`.

| Call | What it does |
|-|-|
| `arrange_anyway(items, limits, tail, options)` | It orders the batch even if a trait is too common. |
| `shortages(items, limits, tail)` | It lists the traits that are too common, each with its `count` and the `room` for it. |
| `violations(items, limits, tail)` | It lists the crowded windows of the items as they stand, such as after a change by hand. |

## Keeping items within ranges
`Range { item: 7, earliest: 10, latest: 50 }` keeps the item at position 7 of your list to the places from 10 to 50, both included. Equal ends pin an item, and you can leave out either end. An item with several ranges has to keep them all.

Pass the ranges to `arrange_within` or `arrange_anyway_within`. Add these lines to the end of `main` above, to plan again once two songs have been played and Ember is due by place 2.

```stet
var ranges: List<spacing.Range> = [spacing.Range { item: 4, latest: 2 }]
for place, item in plan.order[..2] {
  ranges.push(spacing.Range { item, earliest: place, latest: place })
}

replanned = spacing.arrange_within(songs, limits, ranges, tail: just_played)
Console.print(replanned.order.map(at => titles[at]).join(", "))  // Canyon, Blaze, Ember, Anthem, Drift
```

**Ranges outrank limits.** Every plan keeps every range, and lists any crowding that they force, so it can be more crowded than an order of yours that breaks them. Narrow ranges also make the search likelier to miss an order that fits.

A call that's refused fails with the first of these that applies.

| Failure | What it says |
|-|-|
| `NoLimit { name }` | A trait has no limit. |
| `NoSuchItem { item }` | A range names a position that isn't in the batch. It's the first such range. |
| `NoPlace { item }` | No place is within all of an item's ranges. It's the first such item. |
| `Overbooked { first, last, items }` | The places from `first` to `last`, both included, are fewer than the `items` that can go nowhere else, which are in rising order. Of several such stretches, it's the one that ends first, and of those the shortest. |
| `TooCommon { shortages }` | A trait is too common, whatever the ranges. `arrange_anyway_within` never fails with this. |

## Spreading evenly
Limits only keep items apart, so a trait with room to spare is packed at the front. If you set `spread_evenly`, in any of the four ways of ordering, each trait keeps pace with the batch from start to end. These lines also go at the end of `main`.

```stet
playlist = List<Traits>.filled(3, ["loud"]) + List<Traits>.filled(9, [])

packed = spacing.arrange(playlist, limits)
Console.print(packed.order.map(at => if at < 3 { "#" } else { "." }).join(""))  // #.#.#.......

spread = spacing.arrange(playlist, limits, options: spacing.Options { spread_evenly: true })
Console.print(spread.order.map(at => if at < 3 { "#" } else { "." }).join(""))  // ..#..#....#.
```

If a quarter of the batch's items have a trait, its **share** of the first m places is a quarter of m. Its **drift** is the furthest that its real count there gets from that share, for any m. Spreading keeps each drift small, but not always the least possible. On a line of cars it's about 1, and 2 to 4 if the line is very tight.

Ranges and limits outrank spreading, so it never makes a plan more crowded or changes a refusal. **A large batch may stay uneven** if it's very tight, keeps some crowding or has thousands of different ranges. A plan doesn't report its drift.

## What's proved
The proofs show that a plan tells the truth and keeps your ranges, and that a refusal is right. They don't show that the order is a good one, or that it's spread at all. These hold with `spread_evenly` on or off:
- The order holds each item exactly once, and within all of its ranges.
- The violations are exactly those found by counting each window afresh, including windows that reach into the tail. There are none exactly when no stretch of up to `in_any` places that ends in the batch has more than `at_most` of a trait.
- A call is refused exactly when the sections above say, and its failure holds what they say. If it's refused over ranges, no order would keep them, and if over a trait that's too common, no order would fit. Neither refusal comes after a search.
- `TooCommon` and `shortages` list each trait that's too common, once, with its exact `count` and `room`.
- Every call ends. The repairs start no move once they've counted `max_steps`, at 20 or more for each move, and smoothing starts none once it has counted a quarter as many.
- No call panics, except that ordering does on 2^32 or more items, tail included, or more than 2^30 limits. That's the one `panic` that `stet add` mentions. Any other run-time checks that your release counts in the package are proved never to fail.
- The same input gives the same plan, since the compiler checks that no call uses a clock or any other port.

The proofs don't cover running out of memory, and they take the claims of Stet's own libraries as given, including the few that std only assumes.

## What's only tested
- The order's quality is only tested. Small batches are compared with trying every order, and large ones are made from lines that are known to fit.
- Tests check how small the drift is, and that a plan is no more crowded than your order, or for being spread.
- Tests check that unused limits, the far part of the tail and ranges that rule out no place don't change the order.
- Tests check that steps stand for time, that the default steps are enough for a large playlist with a few pins, and that the repairs stop early only when nothing is left to mend.
- Tests check that identical items keep their order, that shortages come in the order of the limits, and how violations and failures are worded.

## Steps, time and memory
The package groups identical items, places the tightest traits first, and then repairs crowded windows by swaps and reversals. The repairs stop when nothing is left to mend, when only pinned items crowd the line, or after `max_steps`. With ten traits that are each near their room, they miss an order that fits more often than not, from about 30 items up.

A step is about the work of looking at one window. Setting up the repairs takes about one step and 4 bytes for each item and limit, and more for each crowded window, so a smaller `max_steps` repairs nothing. The default is a million steps for each item, up to a billion, which is a few seconds' worth. But it's never less than four times the items times the limits that they come under.

Spreading makes a second order that goes by pace, and repairs it with the steps that are left. Then it smooths the better order for up to a quarter of `max_steps` more, in as much memory as repairs take. So raise `max_steps` to spread harder, and don't set it near 0.

**A large batch may take minutes,** because `max_steps` limits only the repairs and the smoothing. The rest of the time grows with the items times their limits, and with the items times the traits of all the distinct items. Items with different ranges count as distinct. Unused limits and the far part of the tail cost little.

| On one core | Time |
|-|-|
| 100,000 cars with 5 options | 0.3 s |
| 10,000 such cars, each with its own range | 0.2 s, or about 2 s if some crowding is left |
| 100,000 such cars, each with its own range | 25 s |
| 10,000 songs by 1,000 artists | 0.5 s |
| 100,000 such songs | 20 s |
| 100,000 cars with 20 options, most of them unlike any other | over a minute |
| 100,000 songs by 20,000 artists | about two minutes |

Spreading typically adds a second or a few to the quick rows, and makes the slow ones take two to five times as long. To go faster, split the batch into well-mixed parts of a few thousand items, and give each the end of the line so far as its tail.
