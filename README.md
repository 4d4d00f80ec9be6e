# spacing
Orders a fixed batch of items under limits such as "at most two in any five", for several overlapping traits at once. It suits a production line, a playlist or an interview day.

Add it to a Stet program with `stet add PATH/TO/spacing local/spacing`.

```stet
import local/spacing { Limit, Traits }

fn main() {
  limits = [
    Limit { name: "loud", at_most: 1, in_any: 2 },
    Limit { name: "long", at_most: 1, in_any: 3 },
  ]

  titles = ["Anthem", "Blaze", "Canyon", "Drift", "Ember"]
  songs: List<Traits> = [["loud", "long"], ["loud"], ["long"], [], []]
  just_played: List<Traits> = [[], ["loud"]]

  plan = spacing.arrange(songs, limits, tail: just_played)
  Console.print(plan.order.map(at => titles[at]).join(", "))  // Canyon, Blaze, Drift, Anthem, Ember
  for window in plan.violations { Console.print("still crowded: {window}") }
}
```

An item is the list of its traits, and `plan.order` gives positions in your list of items. The `tail` is the end of the previous sequence, oldest first. It's optional, and can be of any length. demo/main.stet plans a day on a car line, and draws it.

| Call | What it does |
|-|-|
| `arrange(items, limits, tail, options)` | Returns an `order`, and the `violations` that are left in it. If a trait is too common to fit, it fails with `TooCommon` before it searches. |
| `arrange_anyway(items, limits, tail, options)` | The same, but it orders the batch even if a trait is too common. |
| `arrange_within(items, limits, ranges, tail, options)` | Like `arrange`, and keeps each item within its ranges. |
| `arrange_anyway_within(items, limits, ranges, tail, options)` | Like `arrange_anyway`, and keeps each item within its ranges. |
| `shortages(items, limits, tail)` | Lists the traits that are too common, each with its `count` and the `room` for it. |
| `violations(items, limits, tail)` | Lists the crowded windows of the items as they stand, such as after a change by hand. |

Each fails with `NoLimit` if an item or the tail has a trait that no limit names. A trait may have several limits. One with `at_most: 0` bans it, and one with `at_most: 1, in_any: 1` leaves it free.

## Windows
- A violation has its `limit`, its places `start..end` (without `end`) and the `count` of the trait there. The batch's first place is 0, and the tail's last is -1.
- A window that's wholly in the tail isn't listed. One that reaches the batch is, even if the tail alone put it over.
- If the tail and the batch together are shorter than a window, they count as one window.
- A trait is too common if, in every order, one of the batch's items with it would be in a window that's over one of its limits.

## Ranges
A range keeps an item to the places where it may go. `Range { item: 7, earliest: 10, latest: 50 }` names the item at position 7 of your list, and includes both ends, so equal ends pin it. You can leave out either end.
- The batch's first place is 0, whatever the tail. A latest place past the batch's end means its end, and an earliest place below 0 means its start.
- An item's allowed places are those that all of its ranges permit. With no range, it may go anywhere.
- **Ranges outrank limits.** Every plan keeps every range, even with no steps. Crowding that they force is listed in `plan.violations`.

To plan the rest of a day again, pin the items that are already fixed. Here the first two songs of the plan above have been played, and Ember is now due by place 2. Add `Range` to the import.

```stet
var ranges = List<Range>()
for place, item in plan.order[..2] { ranges.push(Range { item, earliest: place, latest: place }) }
ranges.push(Range { item: 4, latest: 2 })

replanned = spacing.arrange_within(songs, limits, ranges, tail: just_played)
Console.print(replanned.order.map(at => titles[at]).join(", "))  // Canyon, Blaze, Ember, Anthem, Drift
```

A call that's refused fails before any search, with the first of these that applies. Each prints as words for a person, and you can catch one by its type, as in `catch spacing.Overbooked(refusal) { … }`.

| Failure | What it says |
|-|-|
| `NoLimit { name }` | A trait has no limit. |
| `NoSuchItem { item }` | A range names a position that isn't in the batch. It's the first such range. |
| `NoPlace { item }` | An item has no allowed place. It's the first such item in your list. |
| `Overbooked { first, last, items }` | The places from `first` to `last`, both included, are fewer than the `items` whose allowed places all lie there. Those are in rising order. Of several such stretches, it's the one that ends first, and of those the shortest. |
| `TooCommon { shortages }` | A trait is too common, which takes no account of ranges. `arrange_anyway_within` never fails with this. |

## Spreading evenly
Limits only keep items apart, so a trait with room to spare is packed at the front. With `spread_evenly`, each trait keeps pace with the batch from start to end. It's off unless you set it, and works with all four ways of ordering. Add `Options` to the import.

```stet
playlist = List<Traits>.filled(3, ["loud"]) + List<Traits>.filled(9, [])

packed = spacing.arrange(playlist, limits)
Console.print(packed.order.map(at => if at < 3 { "#" } else { "." }).join(""))  // #.#.#.......

spread = spacing.arrange(playlist, limits, options: Options { spread_evenly: true })
Console.print(spread.order.map(at => if at < 3 { "#" } else { "." }).join(""))  // ..#..#....#.
```

A trait's share of the first m places is m, times the number of the batch's items that have it, divided by the batch's size. Its **drift** is the furthest that its real count there gets from that share, for any m. The tail counts toward neither.
- The switch keeps every trait's drift small, but not always the least possible. On a line of cars it's about 1, and 2 to 4 if the line is very tight or has millions of cars.
- Where your ranges leave room for an even order, it finds one that's about as even, in whatever order you list the items. With shifts or shared deadlines the drift is typically 1, and seldom over 3. Thousands of different ranges are followed more roughly, and can leave a drift of 10 or more in a large batch, unless you give it in an even order that fits.
- A trait matters no more for having more limits. Rare traits, which at most a tenth of the items have, together count as one on an item that has several. A trait that only one item has, or that its limits leave free, isn't spread.
- **Ranges and limits outrank it.** The plan is never more crowded than with the switch off, and a call is refused just as it would be. So ranges or limits can force a large drift.
- **A large batch that's very tight, or keeps some crowding, may stay uneven,** even if another order would avoid that. A plan doesn't report its drift.

The package makes the usual plan, and then a second first pass that goes by pace, on a course that it has planned around the ranges. If that's more crowded, it's repaired with what's left of `max_steps`, even though the usual plan fits, and dropped if that fails. Then the order is smoothed by moves that add no crowding, for up to a quarter of `max_steps` more. So raise `max_steps` to spread harder, and don't set it near 0, which may leave the usual plan as it is. Smoothing takes as much memory as repairs do, and is skipped if it would have fewer steps than the items times the limits.

## The search
It groups identical items, places the tightest traits first, and repairs crowded windows by swaps and reversals. Items with the same traits and the same allowed places keep their given order. Unless you spread evenly, it aims only to meet the limits, so a trait with room to spare tends to come early.

If your order keeps the ranges, and is less crowded than the first pass's, the repairs start from it. So a batch that fits as it's given, ranges included, gets a plan that fits, and planning it again never makes things worse. Crowding is the sum of the squares of what the batch puts each window over by, so a plan may list more windows than your order had, if they're less far over. If the tail alone has put a window over, only what the batch adds is squared.

**Always look at `plan.violations`.** Traits that each fit alone may not fit together, and on a very tight batch the search may miss an order that exists. With ten traits that are each near their room, it misses more often than not from about 30 items up. Ranges leave fewer moves, so it misses sooner with them: if every item has a narrow range, a large or tight batch often keeps some crowding that another order would avoid. It stops when nothing is left to mend, or only pinned items crowd the line, or after `Options { max_steps }`. Raise that, or try another `seed`, to search harder. The repairs begin by looking at every window, which takes about one step for each item and limit, and 8 more for each window that's crowded, so a smaller `max_steps` repairs nothing. The default is a million steps for each item, up to a billion, which is a few seconds' worth. But it's never less than four times the items times the limits that they come under, so a large playlist has steps left for its moves. A move among thousands of different ranges takes longer, and so uses more steps.

**`max_steps` limits only the repairs and the smoothing.** The rest of a call takes time that grows with the items times the limits that they come under, and with the items times the traits of all the distinct items. Items with different allowed places count as distinct. Repairs, if any are needed, take about 4 bytes for each item and limit, and more for each crowded window. A limit costs next to nothing if its trait is neither in the batch nor in the part of the tail that its windows reach. The part of the tail that no window reaches is only read through, to check and note its traits.

| On one core | Time |
|-|-|
| 100,000 cars with 5 options | 0.3 s |
| 10,000 such cars, each with its own range | 0.2 s, or about 2 s if some crowding is left |
| 100,000 such cars, each with its own range | 25 s |
| 10,000 songs by 1,000 artists | 0.5 s |
| 100,000 such songs | 20 s |
| 100,000 cars with 20 options, most of them unlike any other | over a minute |
| 100,000 songs by 20,000 artists | about two minutes |

Spreading evenly takes about 0.3 s for 10,000 cars, and typically 1 or 2 s more than the table says for 100,000, or for 10,000 with ranges. It takes a few seconds for 10,000 songs by 1,000 artists, and makes the batches that take 20 s or more take two to five times as long.

To go faster, split the batch into well-mixed parts of a few thousand items, and give each the end of the line so far as its tail.

## What's proved
The proofs show that a plan tells the truth and keeps your ranges, and that a refusal is right. They don't show that the order is a good one, or that it's spread at all.

For every call that returns or fails, with `spread_evenly` on or off:
- The order holds each item exactly once.
- The violations are exactly those found by counting each window afresh, including windows that reach into the tail.
- The list of violations is empty exactly when the order fits: no stretch of up to `in_any` places that ends in the batch has more than `at_most` of a trait.
- Every item of a plan is within all of its ranges.
- A call fails with `NoLimit` exactly when some trait has no limit, and the name in it is such a trait.
- Otherwise a call with ranges fails with `NoSuchItem`, `NoPlace` or `Overbooked` exactly when the table under "Ranges" says, and the failure holds just what the table says. It doesn't search then, and no order of the batch would keep the ranges.
- Otherwise `arrange` and `arrange_within` fail with `TooCommon` exactly when some trait is too common, as "Windows" defines that. They don't search then, and no order of the batch would fit. Crowding that's only the tail's doing never causes this.
- `TooCommon` and `shortages` list each trait that's too common, once, and no other. Its `count` is how many of the batch's items have it. Its `room` is exact: in a batch of that size, the trait is too common just when more than `room` items have it.

For every call:
- It ends.
- It doesn't panic, except that the four calls that make a plan do on 2^32 or more items, tail included, or more than 2^30 limits. That's the one `panic` that `stet add` mentions. Your release will still count run-time checks in the package, which are compiled in although they're proved never to fail.
- The repairs start no move once they've counted `max_steps`, and smoothing starts none once it has counted a quarter as many. All the repairs together, including those for spreading evenly, try at most one move for every 20 of `max_steps`. This limits the moves, and not the time or memory that a call takes.
- It uses no clock, no outside randomness and no other port, so the same input gives the same plan. The compiler checks that.

The proofs don't cover running out of memory, and they take the claims of Stet's own libraries as given. The few that std marks `assumed`, such as that a sort only asks for the keys of its own items, aren't proved anywhere.

## What's only tested
- How good the order is. Small batches are compared with trying every order, and large ones are made from lines that are known to fit.
- That a plan is never more crowded than the order that you gave, if that keeps the ranges.
- How small the drift is, with or without ranges and rare traits, that a trait's number of limits doesn't weigh on it, and that a plan is never more crowded for being spread evenly.
- That the default steps are enough for a large playlist with a few pins. It's only proved that they're at least four times the items times the limits that the search follows, up to 2^56. slow/pins.sh runs the largest of these tests, which the gate leaves out.
- That ranges which rule out no place don't change the plan.
- That the repairs stop early only when nothing is left to mend. It's proved that the usual plan's repairs, once begun, go on until their steps are used or, by their own count, only pinned items crowd the line. That their count is right is only tested, but the listed violations don't depend on it. A small `max_steps`, or a very large batch that's crowded throughout, can use up the steps before the first move.
- That steps stand for time. Each part of a move is checked to be charged, and large batches that can't fit are run against the clock.
- That unused limits and the far part of the tail don't change the order, and take little time.
- That items with the same traits and allowed places keep their order, and that shortages come in the order of the limits.
- The wording of violations and failures.
