# Notes

## Open questions
SPEC.md is a brief, so these were decided here. The owner may want them otherwise.

- **How can contracts cost the same, and one still be above the premium limit?** The limit is on the premium for one animal. The budget is for one household, and buys less cover of a dearer contract.
- **Who pays the premium?** The scheme does. It never comes out of a family's money.
- **What does "stay large enough" mean?** Large enough at the end of every season. A herd that falls short and recovers hasn't stayed.
- **What is a bad season?** One in which a family's own grazing would kill a set share of an unfed herd. It doesn't depend on the contract, so all contracts face the same bad seasons.
- **How do herds behave?** The brief gives no rates, so the designer supplies them all.

## Rules that must always hold
1. No animal and no shilling appears or vanishes. Both are whole numbers, never negative, and the books balance every season.
2. The SIMD lanes give exactly the plain version's numbers.
3. A payout depends only on the pasture index, and worse pasture never pays less.
4. A payout can't buy feed before it arrives, and can't arrive before the months that it measures are over.
5. Contracts are compared at equal cost, on the same seasons and the same luck.
6. A contract above the premium limit is never recommended.
