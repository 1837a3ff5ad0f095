# Notes

## Open questions
None.

## Rules that must always hold
1. No animal and no shilling appears or vanishes. Both are whole numbers, never negative, and the books balance every season.
2. The SIMD lanes give exactly the plain version's numbers. A herd may go unfollowed only when its counts are certain.
3. A household's payouts depend only on the pasture index and the cover that it started with, never on what becomes of any herd. Worse pasture never pays less.
4. A payout can't buy feed before it arrives, and can't arrive before the months that it measures are over.
5. Contracts are compared at equal cost, on the same seasons and the same luck.
6. A contract above the premium limit is never recommended.
7. The report's rows of lengths account for every season and every month of pasture.csv.
8. Every shilling awarded is either received or still on its way, and a contract's delay never changes what it awards.
9. A household with no shares lives exactly as with no insurance, on the same luck.
10. No contract's cost a season exceeds the budget times all households, and only rounding keeps one that has shares and triggers below that.
11. A deadline never changes what a contract awards, its cost or its premium.
12. A deadline never makes a payout arrive later than it would without one.
13. Buying animals at a season's end never makes a herd count as large enough for that season in `herds stayed`.
14. A contract is marked `misses its deadline` just if some past season's payout would be due after its deadline.
15. A `largest_herd` that no herd reaches changes no number.

## Other rules
- The premium limit is on the premium for one animal. Every contract has the budget times all households, covered or not, which buys less cover of a dearer contract. So contracts can cost the same while one is above the limit.
- Without `max_insured`, a lower `sum_insured` can bring a contract within the limit, while families get the same but for rounding. Such a contract has its premium even if it covers nobody.
- With `max_insured`, the premium is the cost a season over the animals insured, or 0 if there are none. The cost is rounded up first, and then the premium.
- The scheme pays the premium. It never comes out of a family's money.
- A herd that falls short at one season's end hasn't stayed, even if it recovers.
- A bad season is one in which the monthly risks of an unfed animal, on the family's own grazing, add up to a set percentage. It doesn't depend on the contract, so all contracts face the same bad seasons.
- The designer supplies all the rates by which herds behave.
- Milk is rounded down to a shilling for each animal in each month, and not for the herd. So at a `milk_value` of 1, an animal gives nothing on any pasture below normal.
- A contract is recommended only if it keeps more herds than no insurance. A tie goes to fewer unpaid bad seasons, and then to the first listed.
- A premium is rounded up to a shilling, and one that equals the limit is allowed. An index and a payout are rounded down.
- A household's shares come from its `animals` in herds.csv, and it keeps them even if it has none left. It has none outside `min_herd` to `max_herd`. Inside, it has one, or with `max_insured`, one for each animal up to that cap. So a household with no animals has a share only without `max_insured`.
- A household's award is in proportion to its shares, and is rounded down once.
- Every household counts in every contract's row, covered or not. Its bad season is unpaid if its own award is nothing, even by rounding, and late only if its own award is something.
- The cover table is printed if any contract has a number in `min_herd`, `max_herd` or `max_insured`, even one that leaves nobody out, such as a `min_herd` of 0.
- A contract that has no shares, or never triggers in the history, costs nothing and pays nothing, so it can't be brought up to the budget.
- A contract that watches more months than a season has watches the whole season.
- A deadline is the start of the month that leaves `deadline_months` of the payout's own season ahead. A payout that would come after it is hurried to it, but never to before its watched months end, even if the deadline is as long as the season or longer. So a contract that watches a whole season is late for it, whatever its deadline.
- A future starts with no payouts on their way, as a new scheme does. One that's still on its way when the future ends helps nobody in it, and the books show it as awarded and on the way.
- A block of seasons can start at any past season, and wraps around from the last to the first.
- A season whose risks add up to just `bad_season_percent` is bad, and feed that just breaks even is bought. Neither is rounded. A chance of a death or a birth is rounded to a 65,536th.
- A fed animal can't die that month, and drought is the only cause of death. `birth_percent` is therefore net of other deaths.
- A family that has nothing left goes without, and owes nothing. Milk beyond its needs isn't saved.
- A herd may start above `largest_herd`. It can't grow until it's below.
- To keep a family's arithmetic in 64 bits, a herd is at most 1,000,000 animals, an amount 10,000,000 shillings, and a reading, a delay or a loading 1,000. Anything larger is refused.
- A study that pays one household over 2^56 shillings in a future needn't run.
- A near spelling of an optional heading is refused even if the file has the right one too. Only plain spaces and tabs around a heading are ignored, so a no-break space there makes it a near spelling.
- The files have to be UTF-8, and none can be a link that leads out of the study's folder. Blank rows are skipped.
- Two contracts can't share a name, and none can be named "no insurance". Names count as the same if they differ only in case, in spaces at either end, or in which control characters they have.
- Every month needs its season's name, which can't come back later in pasture.csv. Two seasons whose names count as the same, by the rule for contracts, are refused wherever they are, and the message gives both spellings. Any other spelling starts a new season.
- A month's number is known only if it's all digits, so `3.0` is unchecked. Spaces of any kind around a month are ignored.
- A season's name in a row of lengths is printed as a contract's is, less any no-break or other Unicode space at its end, so that no line ends in a space.
