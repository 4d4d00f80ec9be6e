# Notes

## Open questions
None.

## Rules that must always hold
1. The order holds each of my items exactly once.
2. The listed violations are exactly the ones that I'd find by recounting, including windows that reach into the previous tail.
3. If no violation is listed, no stretch of the line that ends in my batch is too crowded.
4. If one trait is too common to fit, I'm told so before any search.
5. I'm never told that a trait is too common when some order would fit, or just because the tail was already crowded.
6. The same input gives the same order.
7. A failure tells me the truth: the trait that has no limit, or each trait that's too common, with its count and room.
8. Every call ends, and the repairs start no move once `max_steps` are used.
9. No input makes a call panic, short of 2^32 items or more than 2^30 limits.
10. A plan is never more crowded than the order that I gave, provided that my order keeps the ranges. If that order fits, so does the plan.
11. A limit that none of my items come under, and the part of the tail that no window reaches, don't change the order.
12. Every item of a plan is within all of its ranges, whatever the seed and the steps.
13. I'm never refused over ranges that some order could keep, and what a refusal says is true.
14. Ranges that rule out no place don't change the plan.
15. Spreading evenly never changes whether a call is refused, or what the refusal says.
16. A plan that's spread evenly is never more crowded than the one that I'd get with the switch off.
17. Spreading's repairs count toward `max_steps`, and its smoothing starts no move once it has used a quarter as many of its own.

## Other rules
- A trait that's listed twice on an item counts once.
- Trait names are compared exactly, so "Loud" and "loud" differ.
- Items keep their given order among themselves when they have the same traits and the same allowed places.
- An item's allowed places are those of the batch that all of its ranges permit, both ends included. A range never reaches into the tail, so an earliest place below 0 rules out nothing, and a latest place below 0 rules out everything.
- Ranges outrank limits. Crowding that they force is listed like any other.
- Of several refusals, the first of these is given: a trait has no limit; a range names no item (the first such range); an item has no allowed place (the first such item); a stretch is overbooked (the one that ends first, and of those the shortest); a trait is too common.
- Calls with no ranges can't fail in any new way, so ranges have calls of their own.
- Whether a trait is too common takes no account of ranges.
- A day of 10,000 cars with five options, each with its own range, is planned or refused in under ten seconds, whether or not it's spread evenly.
- With the default steps, a large playlist that has plenty of room fits, and is spread if I ask, even with a few pins. A `max_steps` that I set is never raised, even if setting up would use all of it.
- With `spread_evenly`, which is off by default, each trait's drift is kept small, though not always the least possible. A trait's share of the first m places is m, times the number of the batch's items that have it, divided by the batch's size. Its drift is the furthest that its count in the first m places gets from that share, for any m. The tail counts toward neither.
- Where my ranges leave room for an even order, spreading finds one that's about as even, in whatever order I list the items.
- In spreading, rare traits don't cost a common one its evenness, however many of them an item has.

## Decisions
The owner has settled these.
- **A trait that's too common is refused, unless I order anyway.** A line has to run regardless.
- **A trait with no limit is refused,** in the batch and in the tail. Otherwise a misspelled trait would go unspaced and unreported.
- **Crowding is the sum of the squares of what the batch puts each window over by.** If the tail alone has put a window over, only what the batch adds is squared. Several windows that are slightly over are preferred to one that's far over, and all limits weigh the same. A place near either end of the line is in fewer windows, so a trait that's far too common gathers there.
- **A very large, varied batch gets no rougher order.** The first pass weighs every distinct item for every place, and `max_steps` doesn't limit it, so 100,000 such items can take minutes.
- **The search may miss an order that fits.** A plan lists what's left, and doesn't say whether no better order exists or none was found.
- **Limits outrank spreading.** A trait keeps its drift if only a more crowded order would lower it.
- **Smoothing gets a quarter of the steps on top.** Any repairs that spreading needs share `max_steps` with the usual ones, which use all of theirs on a batch that can't fit.
- **A plan doesn't report its drift.** A large batch that's very tight, or keeps some crowding, may stay uneven.
