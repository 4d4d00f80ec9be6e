# Notes

## Open questions
None.

## Rules that must always hold
1. The order holds each of my items exactly once.
2. The listed violations are exactly the ones that I'd find by recounting, including windows that reach into the previous tail. So if none is listed, no stretch of the line that ends in my batch is too crowded.
3. Every item of a plan is within all of its ranges, whatever the seed and the steps.
4. If one trait is too common to fit, I'm told so before any search.
5. A refusal tells me the truth: the trait that has no limit, what's wrong with my ranges, or each trait that's too common, with its count and room. I'm never refused over ranges that some order could keep. Nor am I told that a trait is too common when some order would fit, or just because the tail was already crowded.
6. The same input gives the same order.
7. What has no bearing on my batch doesn't change the order: a limit that none of my items come under, the part of the tail that no window reaches, or ranges that rule out no place.
8. A plan is never more crowded than the order that I gave, provided that my order keeps the ranges. If that order fits, so does the plan.
9. Spreading evenly never makes a plan more crowded, and never changes whether a call is refused, or what the refusal says.
10. Every call ends. The repairs, including spreading's, start no move once they've used `max_steps` between them, and smoothing starts none once it has used a quarter as many of its own.
11. No input makes a call panic, short of 2^32 items or more than 2^30 limits.

## Other rules
- A trait that's listed twice on an item counts once.
- Trait names are compared exactly, so "Loud" and "loud" differ.
- Items keep their given order among themselves when they have the same traits and the same allowed places.
- A window that's wholly in the tail isn't listed. One that reaches the batch is, even if the tail alone put it over. If the tail and the batch together are shorter than a window, they count as one window.
- A range never reaches into the tail or past the batch's end. So an earliest place below 0, or a latest place past the end, rules out nothing, and a latest place below 0 rules out everything.
- A day of 10,000 cars with five options, each with its own range, is planned or refused in under ten seconds, whether or not it's spread evenly.
- With the default steps, a large playlist that has plenty of room fits, and is spread if I ask, even with a few pins. A `max_steps` that I set is never raised, even if setting up would use all of it.
- Where my ranges leave room for an even order, spreading finds one that's about as even, in whatever order I list the items. Thousands of different ranges are followed more roughly, unless I give the batch in an even order that fits.
- The tail counts toward neither a trait's share nor its drift.
- In spreading, a trait matters no more for having more limits. One that only one item has, or that its limits leave free, isn't spread.
- Rare traits, which at most a tenth of the items have, together count as one on an item that has several. So they don't cost a common trait its evenness, however many an item has.
- Smoothing is skipped unless its steps are more than the items times the limits that they come under.

The owner has settled these:
- If the tail alone has put a window over, only what the batch adds is squared in crowding. All limits weigh the same. A place near either end of the line is in fewer windows, so a trait that's far too common gathers there.
- A very large, varied batch gets no rougher order to save time. The first pass weighs every distinct item for every place.
- A plan that has violations doesn't say whether no better order exists or none was found.
- The usual repairs use all of `max_steps` on a batch that can't fit, which leaves none for spreading's repairs. Smoothing still gets its quarter.
