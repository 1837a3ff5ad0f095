# Reviews

## 2027-01-09, after the deadlines ticket
**No bug found.** The gaps below are named in README.md or NOTES.md, and could hurt a user.

### What I tried
- About 25,000 random studies, with numbers at the ends of their ranges and around the lanes' limits,
  up to 130 contracts, cover and deadlines. None panicked, and the three ways to run agreed. About
  6,000 were built so that luck can't matter, and their tables and recommendations matched a separate
  model, written in Python.
- The given cases, odd deadlines, byte-order marks, line endings, quotes, repeated columns, ragged
  rows, files doubled or cut short, odd JSON, extreme seeds, a linked folder and a full disk.
- A million households (3 s for a round), 5,000 contracts (5 s), 10,000 past seasons, futures of
  100,000 seasons, and one household paid just under 2^56 shillings.

### For the owner to decide
Each starts from example/ with the default options, unless it says otherwise. Contracts are given as
rows of contracts.csv.

1. **A contract can be recommended while it really costs over four times the premium limit.**
   `flat,70,40,3,0,1400,20` with a `max_herd` of 70 spends 1,199,998 a season on households with
   1,362 animals, or 882 an animal. Its premium shows as 150, against a limit of 200, and it's
   recommended. With a `max_insured` of 70 too, the same money for the same households shows as 882
   and is above the limit. Likewise "generous" is above the limit at a `sum_insured` of 1,400, and
   within it at 900 for the same budget. Should the limit always be on what's really paid?
2. **A `largest_herd` above 32,767 turns seconds into minutes,** and a designer may write one to mean
   "no limit". On test/sweep.sh's first study, 480 futures take 0.5 s at 32,767 and 76 s at 100,000,
   and print the same report. 5,000 futures take 3.5 s at 32,767, and I stopped them after 9 minutes
   at 32,768. The run doesn't say why it's slow. I'd call this a bug if README.md didn't give it.
3. **A contract that misses its deadline can be recommended, with no sign of it.**
   `w4,70,40,4,3,1400,20` with a deadline of 2 pays a month after it in every 5-month season. Its
   `bad, late` is 0, and it's recommended. This is the open question in NOTES.md.
4. **A misspelled deadline heading changes the recommendation, and no table shows it.** With
   `slow,70,40,3,3,1400,20,2` and `early,70,40,3,0,1400,20,`, the heading `deadline_months`
   recommends "slow" at 84.5%. `Deadline_months` gives it 78.8%, and recommends "early". The ticket
   settles that such headings are ignored, but cover has a table to catch them, and deadlines don't.
5. **Slips in the data are taken as real.**
   - With pasture.csv's rows newest first, each contract watches its season's last months. The
     `past seasons` rows look right, and "worst only" is recommended in place of "early".
   - `2009 lnog` in one month also recommends "worst only", but shows in those rows.
   - A last row of `Total,24367` in herds.csv is a household. `a,70,40,3,0,1400,20` with a
     `max_insured` of 1,000,000 gives it half the budget, and its premium falls from 50 to 25.
6. **A very small `sum_insured` changes what families get,** since an animal's payout is rounded down
   before it's scaled to the budget. "early" keeps 82.1% of herds at 1,400, and 85.6% at 2, where its
   unpaid bad seasons go from 50,198 to 285,777. At 1 it pays nothing, though its index falls below
   the trigger. README.md says that families get the same "but for rounding".
7. **A close result isn't marked.** `--seed 2` recommends "worst only", and the other seeds from 1 to
   100 recommend "early", whose share ranges from 80.9% to 83.0%.

## 2027-01-09, a second look at the same program
**No bug found.** This looked where the review above didn't. Its seven gaps still stand.

### What I tried
- Luck, which the model above left out. A separate model in C, with its own dice and draws of
  seasons, ran 150 random studies with cover and deadlines. All 6,000 of its means, from the counts
  and the books, matched the program's within sampling error.
- One core against four, and a run under valgrind, which has no AVX-512. The reports were the same.
- Odd spellings of numbers (`2.0`, `1.000`, `2e0`, other scripts' digits), look-alike and invisible
  characters in names, 70 contracts with ties, odd options and folder names, links, a named pipe,
  UTF-16 and a closed output.
- The sweep's speed with prices 12 and 100 times as high, futures of 2,000 seasons and extreme rates,
  and a million futures of the example.

### For the owner to decide
These follow from rules in README.md or NOTES.md. As above, each starts from example/ with the
default options.

8. **A herd that dies out can count as having stayed,** since it's counted only after restocking.
   Take one season of two months, each with `pasture` 0, `fodder_cost` 9,999 and `sale_price` 100,
   one household of 60, and `x,70,40,1,0,100,0`. Set `budget` to 300,000, `bare_death_percent` to 100
   and `local_spread` to 0, and run `--books --futures 1 --seasons 1`. All 60 die, no feed is bought,
   and 58 are bought afterward. The row shows 100.0% stayed with nothing late, and is recommended.
   SPEC.md asks which rules help "before their animals are lost". Should a replaced herd count?
9. **The same money sooner can keep fewer herds, so a deadline can hurt.** `x,70,40,1,3,1400,20` keeps
   82.4%. It keeps 80.5% with a deadline of 4, and 77.1% with one of 6 or with no delay. A family
   spends as soon as it's worth it, and never holds money back for drier months. So the report can
   recommend a delay for its own sake. Is that how the owner wants families to behave?
10. **`--block` and `--seasons` change the recommendation, and the report doesn't show the block.**
    At 100,000 futures, blocks of 1 to 4 recommend "early", and 6, 8, 10 and 20 "worst only", as does
    `--seasons 100`. With `--block 8`, seeds 1 to 5 all agree, so README.md's advice to try another
    seed won't reveal it. A saved report gives neither its block nor its seed.
11. **A sorted pasture.csv is taken as real,** as in gap 5, since the `month` column is never read.
    Sorted by `season` and then `month`, as a spreadsheet would, it has the months in alphabetical
    order. The `past seasons` rows don't change, but "early" goes from a premium of 150 to 261, above
    the limit, and "first month" is recommended.
12. **Households with no animals take a full share, unless `min_herd` or `max_insured` is set.** With
    100 of them added to herds.csv, "early" gives them a third of the budget, and keeps not one more
    herd than before: 165,467. With a `min_herd` of 1, it keeps 182,737.
13. **With `--books`, the cost of living can bring the slowdown of gap 2.** With
    `--books --futures 1 --seasons 20000`, a `living_cost` of 8,000 takes about 3 s, and 9,000 takes
    74 s. README.md gives the fallback to the plain version, but not this cause. It takes futures so
    long that I don't call it a bug.
