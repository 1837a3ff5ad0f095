# Notes

## Open questions
None.

## Rules that must always hold
1. No animal and no shilling appears or vanishes. Both are whole numbers, never negative, and the books balance every season. Every shilling awarded is either received or still on its way.
2. The SIMD lanes give exactly the plain version's numbers. A herd may go unfollowed only when its counts are certain.
3. A household's payouts depend only on the pasture index and the cover that it started with, never on what becomes of any herd. Worse pasture never pays less.
4. A payout can't buy feed before it arrives, and can't arrive before the months that it measures are over.
5. Contracts are compared on the same seasons and the same luck, at equal cost. No contract's cost a season exceeds the budget times all households, and only rounding keeps one that has shares and triggers below that.
6. A contract above the premium limit is never recommended.
7. Neither a delay nor a deadline changes what a contract awards, its cost or its premium, and a deadline never makes a payout arrive later.
8. A contract is marked `misses its deadline` just if some past season's payout would be due after its deadline.
9. A household with no shares lives exactly as with no insurance, on the same luck.
10. Buying animals at a season's end never makes a herd count as large enough for that season in `herds stayed`.
11. A `largest_herd` that no herd reaches changes no number.
12. The report's rows of lengths account for every season and every month of pasture.csv.

## Other rules
Contracts:
- The scheme pays the premium. It never comes out of a family's money.
- A premium is rounded up to a shilling, and one that equals the limit is allowed. A contract that covers nobody has a premium of 0 if it has `max_insured`, and its usual premium if it doesn't.
- A contract that watches more months than a season has watches the whole season.
- The table of cover is printed if any contract has a number in `min_herd`, `max_herd` or `max_insured`, even one that leaves nobody out, such as a `min_herd` of 0.

Herds and futures:
- A fed animal can't die that month, and drought is the only cause of death. `birth_percent` is therefore net of other deaths.
- A chance of a death or a birth is rounded to a 65,536th.
- Milk is rounded down to a shilling for each animal in each month, and not for the herd. So at a `milk_value` of 1, an animal gives nothing on any pasture below normal.
- A family that has nothing left goes without, and owes nothing. Milk beyond its needs isn't saved.
- A herd may start above `largest_herd`. It can't grow until it's below.
- A block of seasons can start at any past season.

Files:
- The files have to be UTF-8, and none can be a link that leads out of the study's folder. Blank rows are skipped.
- To keep a family's arithmetic in 64 bits, a herd is at most 1,000,000 animals, an amount 10,000,000 shillings, and a reading, a delay or a loading 1,000. Anything larger is refused.
- A near spelling of an optional heading is refused even if the file has the right one too. Only plain spaces and tabs around a heading are ignored, so a no-break space there makes it a near spelling.
- Two contracts can't share a name, and none can be named "no insurance". Every month needs its season's name, which can't come back later in pasture.csv.
- Two contracts' or two seasons' names count as the same if they differ only in case, in spaces at either end, or in which control characters they have. For seasons, the refusal gives both spellings.
- A month's number is known only if it's all digits, so `3.0` is unchecked. Spaces of any kind around a month are ignored.
- A season's name in a row of lengths is printed as a contract's is, less any no-break or other Unicode space at its end, so that no line ends in a space.
