# Reviews

## 2027-01-08, at 94f0d73
I found one bug. Everything here was seen through an optimized caller of the package, with the default options unless it says otherwise.

### What I tried
- 4,000 batches of up to seven items, in all four calls, with the switch on and off. They had tails, bans, several limits for a trait, repeated traits, and extreme ranges, windows and seeds. Orders, ranges and the number of violations were right, and the switch changed no refusal and added no crowding. Those of up to six items were as little crowded as any order, and all but one had the least drift that such an order can have.
- About 2,100 batches of 60 to 10,000 items made from a line that's known to be even, as given or shuffled, with pins, shifts, deadlines and wide ranges.
- Days of up to 100,000 cars with a banned, full or overfull option, ranges that force a violation, very wide windows, or up to 40 options. No ranged day of 10,000 cars with five options took ten seconds.
- Playlists of up to 100,000 songs by up to 28,000 artists, with and without pins.

### Bug 1: with a few pins, `spread_evenly` does nothing to a large playlist that has plenty of room
**Input.** There are 40,000 songs by 25,000 artists, and one song in six is loud. Ten loud songs are pinned, 1,000 places apart.

```stet
songs = List<Traits>.filled_by(40_000, p => {
  if p % 6 == 0 { ["a{p % 25_000}", "loud"] } else { ["a{p % 25_000}"] }
})
limits = List.filled_by(25_000, artist => Limit { name: "a{artist}", at_most: 1, in_any: 10 })
  + [Limit { name: "loud", at_most: 1, in_any: 2 }]
pins = List.filled_by(10, k => {
  Range { item: 6 * k, earliest: 20_000 + 1_000 * k, latest: 20_000 + 1_000 * k }
})

plan = spacing.arrange_within(songs, limits, pins, options: Options { spread_evenly: true })
```

**The right answer** has no violation and a drift of a few songs. The ticket says to keep every trait's drift small. README.md allows a large one only if ranges or limits force it, if the batch is very tight or can't fit, or if `max_steps` is set near 0, and none of those holds. Such an order exists: with `max_steps: 5_000_000_000`, the same call finds one with no violation and a drift of 2.01.

**What it did.** After 72 s it returned the very order that it gives in 37 s with the switch off, with no violation and nothing else to warn the caller. The drift of loud is **4,438**. Every loud song that isn't pinned is in the first 13,313 places, which is the packing that the ticket complains of.

Nearby inputs, made in the same way, with the pins starting at the middle of the batch:

| Songs | Artists | Pins | Worst drift |
|-|-|-|-|
| 40,000 | 24,000 | 10 | 2.66 |
| 40,000 | 25,000 | 10 | **4,438** |
| 100,000 | 9,000 | 10 | 2.66 |
| 100,000 | 10,000 | 10 | **11,105** |
| 100,000 | 10,000 | none | 1.04 |

README.md's table of times goes up to 100,000 songs by 20,000 artists.

### Known gaps, for the owner to decide
README.md or NOTES.md allows each of these, but they could hurt a user.
1. **The default steps may repair nothing in a large playlist, and still take gigabytes.** Take the songs and limits of bug 1, with the switch off, and pin song 6k at place 1,001k, for k from 1 to 10. The plan has 10 violations, and with `max_steps: 20_000_000_000` it has none, for 7 s more. 100,000 songs by 9,000 or 10,000 artists keep 10 too. Such calls took 5 to 6 GB. README.md says that too small a `max_steps` repairs nothing, but not that the default can be too small, and it warns of misses only for tight batches and narrow ranges. Should the default grow with the limits?
2. **One forced violation costs a large, slack day its evenness.** Take the cars of the ticket's case 5, but 100,000 of them. Pin item 0 at 50,000, and give items 1 and 2 a latest place of 3, which forces one violation. The drift is 19, and 1.64 with ten times the steps. At 10,000 cars it's 1.64.
3. **A tight day with ranges can be far from even.** Of 200 shuffled days of 10,000 items, each made from a line with every drift below 1, 26 kept violations. Nine had drifts over 10, up to 168, and each of those had a trait at 90% of its room or more. In another run, such a day had no violation and a drift of 37. The plan doesn't report its drift, so a caller can't tell that spreading fell short, here or in bug 1. Should it?
4. **A huge `max_steps` can buy time and nothing else.** One tight day of 10,000 items in shifts took 2 ms with the switch off, 4 s with it on, and 28 s with the most steps, for the same drift of 2.1.
