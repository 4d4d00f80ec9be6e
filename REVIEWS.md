# Reviews

## 2027-01-08, at 94f0d73
I found one bug. Everything here was seen through an optimized caller of the package, with the default options unless it says otherwise.

### What I tried
- 4,000 batches of up to seven items, in all four calls, with the switch on and off. They had tails, bans, several limits for a trait, repeated traits, and extreme ranges, windows and seeds. Orders, ranges and the number of violations were right, and the switch changed no refusal and added no crowding. Those of up to six items were as little crowded as any order, and all but one had the least drift that such an order can have.
- About 2,100 batches of 60 to 10,000 items made from a line that's known to be even, as given or shuffled, with pins, shifts, deadlines and wide ranges.
- Days of up to 100,000 cars with a banned, full or overfull option, ranges that force a violation, very wide windows, or up to 40 options. No ranged day of 10,000 cars with five options took ten seconds.
- Playlists of up to 100,000 songs by up to 28,000 artists, with and without pins.

### Bug 1: with a few pins, `spread_evenly` does nothing to a large playlist that has plenty of room
**Input.** There are 40,000 songs by 25,000 artists, and one song in six is loud. Ten loud songs are pinned, 1,000 places apart.

```stet
songs = List<Traits>.filled_by(40_000, p => {
  if p % 6 == 0 { ["a{p % 25_000}", "loud"] } else { ["a{p % 25_000}"] }
})
limits = List.filled_by(25_000, artist => Limit { name: "a{artist}", at_most: 1, in_any: 10 })
  + [Limit { name: "loud", at_most: 1, in_any: 2 }]
pins = List.filled_by(10, k => {
  Range { item: 6 * k, earliest: 20_000 + 1_000 * k, latest: 20_000 + 1_000 * k }
})

plan = spacing.arrange_within(songs, limits, pins, options: Options { spread_evenly: true })
```

**The right answer** has no violation and a drift of a few songs. The ticket says to keep every trait's drift small. README.md allows a large one only if ranges or limits force it, if the batch is very tight or can't fit, or if `max_steps` is set near 0, and none of those holds. Such an order exists: with `max_steps: 5_000_000_000`, the same call finds one with no violation and a drift of 2.01.

**What it did.** After 72 s it returned the very order that it gives in 37 s with the switch off, with no violation and nothing else to warn the caller. The drift of loud is **4,438**. Every loud song that isn't pinned is in the first 13,313 places, which is the packing that the ticket complains of.

Nearby inputs, made in the same way, with the pins starting at the middle of the batch:

| Songs | Artists | Pins | Worst drift |
|-|-|-|-|
| 40,000 | 24,000 | 10 | 2.66 |
| 40,000 | 25,000 | 10 | **4,438** |
| 100,000 | 9,000 | 10 | 2.66 |
| 100,000 | 10,000 | 10 | **11,105** |
| 100,000 | 10,000 | none | 1.04 |

README.md's table of times goes up to 100,000 songs by 20,000 artists.

### Known gaps, for the owner to decide
README.md or NOTES.md allows each of these, but they could hurt a user.
1. **The default steps may repair nothing in a large playlist, and still take gigabytes.** Take the songs and limits of bug 1, with the switch off, and pin song 6k at place 1,001k, for k from 1 to 10. The plan has 10 violations, and with `max_steps: 20_000_000_000` it has none, for 7 s more. 100,000 songs by 9,000 or 10,000 artists keep 10 too. Such calls took 5 to 6 GB. README.md says that too small a `max_steps` repairs nothing, but not that the default can be too small, and it warns of misses only for tight batches and narrow ranges. Should the default grow with the limits?
2. **One forced violation costs a large, slack day its evenness.** Take the cars of the ticket's case 5, but 100,000 of them. Pin item 0 at 50,000, and give items 1 and 2 a latest place of 3, which forces one violation. The drift is 19, and 1.64 with ten times the steps. At 10,000 cars it's 1.64.
3. **A tight day with ranges can be far from even.** Of 200 shuffled days of 10,000 items, each made from a line with every drift below 1, 26 kept violations. Nine had drifts over 10, up to 168, and each of those had a trait at 90% of its room or more. In another run, such a day had no violation and a drift of 37. The plan doesn't report its drift, so a caller can't tell that spreading fell short, here or in bug 1. Should it?
4. **A huge `max_steps` can buy time and nothing else.** One tight day of 10,000 items in shifts took 2 ms with the switch off, 4 s with it on, and 28 s with the most steps, for the same drift of 2.1.

## 2027-01-08, second review, at 7878b12
I found four more bugs. The code hasn't changed since the review above, so its bug is still open. Everything here was seen through an optimized program that took the package by `stet add`, with the default options unless it says otherwise.

### What I tried
- 700 slack days of 200 to 10,000 items, each made from a line that's known to fit, with shifts, deadlines or earliest places on some or all items. None kept a violation. Then 540 days with just one trait and one boundary, which show bug 1.
- 400 batches of up to 800 items with tails, narrow and wide windows, one or two limits for a trait and no ranges. Every drift was under 3.
- Playlists with many rare traits on some songs (bug 2), with a few artists far more common than the rest, and with too many loud songs.
- Long tails whose traits aren't in the batch (bug 3), and 4,000 small batches whose tails are often already crowded (bug 4).
- 80 days of 10,000 cars with five options, each car with its own range, spread evenly, with bans, up to four limits for an option and windows of up to 20,000. The slowest took 7.6 s of its ten.
- README.md's three examples, which print what it says.

### Bug 1: one shared deadline leaves a slack batch far from even, though it was even as given
**Input.** Every third song of 10,000 is loud, and the plain songs of the first half have to stay in the first half.

```stet
songs = List<Traits>.filled_by(10_000, p => if p % 3 == 0 { ["loud"] } else { [] })
limits = [Limit { name: "loud", at_most: 1, in_any: 2 }]
var ranges = List<Range>()
for item in 0..5_000 {
  if item % 3 != 0 { ranges.push(Range { item, latest: 4_999 }) }
}

plan = spacing.arrange_within(songs, limits, ranges, options: Options { spread_evenly: true })
```

**The right answer** has a drift of about 1. The songs as they're given keep every range, fit, and have a drift of 0.67. So neither ranges nor limits force more, and one trait at two thirds of its room isn't the "very tight" batch that README.md excuses.

**What it did.** In 0.1 s it returned a plan with no violation and a drift of **83**. The 250 places from 4,750 to 4,999 have no loud song. Unlike the first review's bug, this needs no large batch or many limits, and more steps don't cure it. Four other seeds give 47 to 75.

| Songs | Loud | Drift as given | Drift of the plan | With `max_steps` of 2^55 |
|-|-|-|-|-|
| 1,000 | every third | 0.67 | 9 | 9 |
| 10,000 | every third | 0.67 | 83 | 83 |
| 10,000 | every tenth | 0.9 | 21 | 21 |
| 100,000 | every third | 0.67 | 953 | 285 |
| 100,000 | every tenth | 0.9 | 1,115 | 110 |

Earliest places do it too. Of 1,000 such songs, keep the plain ones of the second half from coming before place 500, and the drift is 25. So do the ticket's own cars: give those of case 5 in the order of p, which fits with every drift below 1, and make those with A among the first 5,000 due by place 4,999. The drift of A is 22, at the default steps and at 2^55.

### Bug 2: songs with rare traits are bunched in the middle, at the cost of a trait that they share
**Input.** This is the ticket's case 1, but each of the ten loud songs also names eight players of its own.

```stet
var songs = List<Traits>()
var limits: List<Limit> = [Limit { name: "loud", at_most: 1, in_any: 2 }]
for song in 0..10 {
  players = List<Text>.filled_by(8, player => "player {song}.{player}")
  songs.push(players + ["loud"])
  for name in players { limits.push(Limit { name, at_most: 1, in_any: 3 }) }
}
songs.grow_by(50, [])

plan = spacing.arrange(songs, limits, options: Options { spread_evenly: true })
```

**The right answer** has every drift below 1, as case 1 expects for loud. A trait that only one song has drifts by less than 1 wherever that song goes, so case 1's own plan would do. The ticket says to keep every trait's drift small, and there's no range, tail or tight limit here.

**What it did.** The drift of loud is **2.5**, with no loud song in the first 14 places or the last 15. With `#` for a loud song:

```
 0 players  ..#......#.....#.....#.....#.....#....#......#.....#....#...  0.5
 3 players  .........#...#....#....#...#....#...#....#....#...#.........  1.5
 8 players  ..............#...#..#..#...#..#..#...#..#..#...............  2.5
20 players  ....................#..#.#.#.#.#.#.#.#.#....................  3.33
```

Another seed with a trillion steps gives the same drifts. It grows with the batch: 100 loud songs of 600, with 20 players each, have a drift of 8.67, though they were given in an order that fits with every drift below 1.

### Bug 3: the part of the tail that no window reaches can take nearly all of a call's time
**Input.** The tail is a station's whole history, which has many artists who aren't in today's batch.

```stet
songs = List<Traits>.filled_by(10_000, p => ["a{p % 1_000}"])
history = List<Traits>.filled_by(400_000, p => ["a{p % 200_000}"])
limits = List.filled_by(200_000, artist => Limit { name: "a{artist}", at_most: 1, in_any: 10 })

plan = spacing.arrange(songs, limits, tail: history)
```

**The right answer** comes about as fast as with the last nine songs of the history, which are all that a window reaches. README.md says that a tail can be of any length, and that the part that no window reaches costs next to nothing.

**What it did.** It gave the same plan, but took **6.9 s** where the last nine songs take 0.3 s. A history just as long, whose far part has only the batch's artists, takes 0.35 s. With 100,000 songs by 30 artists, after 200,000 songs by 100,000 artists, it's **35 s** against 0.12 s. `violations` is as slow: 33 s against 0.06 s.

### Bug 4: after a crowded tail, a plan can be more crowded than the given order, as NOTES.md measures that
**Input.**

```stet
limits = [Limit { name: "a", at_most: 1, in_any: 5 }, Limit { name: "b", at_most: 1, in_any: 5 }]
plan = spacing.arrange_anyway([["b"], ["b"], ["a"]], limits, tail: [[], ["b"], ["a"], ["a"]])
```

**The right answer** has a crowding of at most 12. Rule 10 of NOTES.md says that a plan is never more crowded than the given order, and the owner's decision there is that crowding is the sum of the squares of what each window is over by. The given order's windows are over by 1, 1, 2, 1, 2 and 1.

**What it did.** It returned the order 2, 0, 1, whose windows are over by 2, 2, 2, 1 and 1, which makes **14**. Of my 4,000 small batches, with `max_steps: 100_000`, 9 broke rule 10 by that measure, and 177 broke rule 16, that spreading adds no crowding.

README.md has another measure, "what the batch puts each window over by", and by that one this plan is the less crowded. The two differ only if the tail is already over a limit, so the owner should say which is meant.

### Known gaps, for the owner to decide
1. **A playlist that can't fit may be left far from even.** I gave `arrange_anyway` 20,000 songs by 10,000 artists at 1 in 5, of which 55% were loud at 1 in 2. With the switch on, the drift of loud was 370, where 10,000 songs by 1,000 artists at 1 in 10 had 1.76. README.md allows that for a large batch that can't fit. As with bugs 1 and 2, nothing in the plan shows it.
