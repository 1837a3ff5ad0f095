# Reviews

## 2027-01-09, after the deadlines ticket
**No bug found.** The gaps below are named in README.md or NOTES.md, and could hurt a user.

### What I tried
- About 25,000 random studies, with numbers at the ends of their ranges and around the lanes' limits,
  up to 130 contracts, cover and deadlines. None panicked, and the three ways to run agreed. About
  6,000 were built so that luck can't matter, and their tables and recommendations matched a separate
  model, written in Python.
- The given cases, odd deadlines, byte-order marks, line endings, quotes, repeated columns, ragged
  rows, files doubled or cut short, odd JSON, extreme seeds, a linked folder and a full disk.
- A million households (3 s for a round), 5,000 contracts (5 s), 10,000 past seasons, futures of
  100,000 seasons, and one household paid just under 2^56 shillings.

### For the owner to decide
Each starts from example/ with the default options, unless it says otherwise. Contracts are given as
rows of contracts.csv.

1. **A contract can be recommended while it really costs over four times the premium limit.**
   `flat,70,40,3,0,1400,20` with a `max_herd` of 70 spends 1,199,998 a season on households with
   1,362 animals, or 882 an animal. Its premium shows as 150, against a limit of 200, and it's
   recommended. With a `max_insured` of 70 too, the same money for the same households shows as 882
   and is above the limit. Likewise "generous" is above the limit at a `sum_insured` of 1,400, and
   within it at 900 for the same budget. Should the limit always be on what's really paid?
2. **A `largest_herd` above 32,767 turns seconds into minutes,** and a designer may write one to mean
   "no limit". On test/sweep.sh's first study, 480 futures take 0.5 s at 32,767 and 76 s at 100,000,
   and print the same report. 5,000 futures take 3.5 s at 32,767, and I stopped them after 9 minutes
   at 32,768. The run doesn't say why it's slow. I'd call this a bug if README.md didn't give it.
3. **A contract that misses its deadline can be recommended, with no sign of it.**
   `w4,70,40,4,3,1400,20` with a deadline of 2 pays a month after it in every 5-month season. Its
   `bad, late` is 0, and it's recommended. This is the open question in NOTES.md.
4. **A misspelled deadline heading changes the recommendation, and no table shows it.** With
   `slow,70,40,3,3,1400,20,2` and `early,70,40,3,0,1400,20,`, the heading `deadline_months`
   recommends "slow" at 84.5%. `Deadline_months` gives it 78.8%, and recommends "early". The ticket
   settles that such headings are ignored, but cover has a table to catch them, and deadlines don't.
5. **Slips in the data are taken as real.**
   - With pasture.csv's rows newest first, each contract watches its season's last months. The
     `past seasons` rows look right, and "worst only" is recommended in place of "early".
   - `2009 lnog` in one month also recommends "worst only", but shows in those rows.
   - A last row of `Total,24367` in herds.csv is a household. `a,70,40,3,0,1400,20` with a
     `max_insured` of 1,000,000 gives it half the budget, and its premium falls from 50 to 25.
6. **A very small `sum_insured` changes what families get,** since an animal's payout is rounded down
   before it's scaled to the budget. "early" keeps 82.1% of herds at 1,400, and 85.6% at 2, where its
   unpaid bad seasons go from 50,198 to 285,777. At 1 it pays nothing, though its index falls below
   the trigger. README.md says that families get the same "but for rounding".
7. **A close result isn't marked.** `--seed 2` recommends "worst only", and the other seeds from 1 to
   100 recommend "early", whose share ranges from 80.9% to 83.0%.
