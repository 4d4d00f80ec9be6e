# Notes

## Open questions
- **Should a batch with a trait that's too common still get an order?** The spec says that the package "says so before searching", and not what follows. `arrange` fails and gives no order. A line has to run regardless, so `arrange_anyway` skips that check.
- **Is a trait without a limit a mistake?** The spec gives "a window limit for each trait", so it's refused, in the batch and in the tail. Otherwise a misspelled trait would go unspaced and unreported.
- **Which order is better, when neither fits?** The spec doesn't say. Several windows that are slightly over are preferred to one that's far over, and all limits weigh the same. A place near either end of the line is in fewer windows, so a trait that's far too common gathers there.
- **Should a very large, varied batch get a rougher order sooner?** The first pass weighs every distinct item for every place, and `max_steps` doesn't limit it, so 100,000 such items can take minutes. Weighing only some of them would be faster, and could leave more to repair.
- **Is it enough that the search may miss an order that fits?** The spec only asks that what's left be listed. With many tight traits it often does miss one, and a plan doesn't say whether none exists or none was found. Telling those apart needs an exhaustive search, which only small batches could afford.

## Rules that must always hold
1. The order holds each of my items exactly once.
2. The listed violations are exactly the ones that I'd find by recounting, including windows that reach into the previous tail.
3. If no violation is listed, no stretch of the line that ends in my batch is too crowded.
4. If one trait is too common to fit, I'm told so before any search.
5. I'm never told that a trait is too common when some order would fit, or just because the tail was already crowded.
6. The same input gives the same order.
7. A failure tells me the truth: the trait that has no limit, or each trait that's too common, with its count and room.
8. Every call ends, and the repairs start no move once `max_steps` are used.
9. No input makes a call panic, short of 2^32 items or more than 2^30 limits.
10. A plan is never more crowded than the order that I gave. If my order fits, so does the plan.
11. A limit that none of my items come under, and the part of the tail that no window reaches, don't change the order.

## Other rules
- A trait that's listed twice on an item counts once.
- Trait names are compared exactly, so "Loud" and "loud" differ.
