# Drought payouts that arrive in time

A livestock scheme pays herders when a satellite says that pasture is low. This command follows
herds through thousands of grazing seasons under each candidate payout rule, at equal cost. It ranks
the rules by how many herds stay large enough to live on, and counts the bad seasons that paid
nothing.

## Run the example
```sh
stet build
tmp/main example
```

```text
households                                 200
past seasons                                48
past seasons of 5 months                    24
past seasons of 7 months                    24
futures                                  1,008
seasons in each future                      20
herds followed                         201,600
bad seasons that they met              594,286
animals needed to live on                   50
budget, KSh a household a season         6,000
premium limit, KSh an animal a season      200

contract           premium  herds stayed  share  at end  bad, unpaid  bad, late
early                  150       165,439  82.1%   85.0%       50,198          0
worst only              32       161,969  80.3%   84.0%      285,777          0
generous               277       160,146  79.4%   82.4%       35,771          0  above the limit
early but slow         150       156,565  77.7%   81.9%       50,198    268,416
first month            110       155,402  77.1%   79.9%       43,626          0
season's end           217       146,037  72.4%   77.6%       56,792    537,494  above the limit
cash every season      158       142,617  70.7%   74.8%            0          0
no insurance             0       133,089  66.0%   68.1%      594,286          0

Recommended: early
```

**The example's readings, prices and rates are made up.** They show the formats, and say nothing
about any real scheme.

- **past seasons** shows what was read from pasture.csv: how many seasons, and how many of each
  length. Where just one season has a length, its row ends with its name.
- **premium** is the contract's mean past payout for one animal and season, with its loading. With
  `max_insured`, it's what's really paid for an insured animal.
- **herds stayed** and **share** count the herds that were large enough at the end of every season,
  after the births and before restocking. Animals bought in earlier seasons count. Each household
  counts once in each future. **at end** looks only at the last season, after its restocking.
- **bad, unpaid** counts the households' bad seasons that paid them nothing, and **bad, late** those
  that paid them only after the season was over. Every household counts, covered or not.

`--books` adds three tables, over all households and futures: the animals, the money, and the
payouts. The last accounts for a slow contract's money, as in these rows from
`tmp/main example --books --seasons 4`:

```text
payouts                  awarded   - on the way     = received
early              4,031,949,600              0  4,031,949,600
season's end       4,031,932,800  1,007,983,200  3,023,949,600
```

- **awarded** is all that the futures' seasons earned, whenever it's due.
- **on the way** is what's due only after its future's last month.
- **received** is what reached families, and is the money table's `payouts`.

| Option | Default | Meaning |
|-|-|-|
| `--futures N` | 1000 | How many futures to draw, rounded up to a multiple of the number of past seasons |
| `--seasons N` | 20 | How many seasons each future lasts |
| `--block N` | 4 | How many past seasons are replayed in a row, so that droughts still come in runs |
| `--seed N` | 1 | Chooses the futures and the luck. If two contracts are close, try another. |
| `--books` | | Also prints where the animals and the money went, which takes much longer |
| `--plain` | | Follows one household at a time, to check the SIMD lanes |

It exits with 1 for a mistake in a file, 2 for a wrong option or a file that can't be read, and 3 if
output was lost. A closed pipe, as after `| head`, ends it quietly with 141.

## Choosing who is covered
contracts.csv can have three more columns. A missing column or a blank cell sets nothing.

| Column | Values | Meaning |
|-|-|-|
| `min_herd`, `max_herd` | 0 to 1,000,000 | Covers only households whose `animals` in herds.csv are in this range, both ends included |
| `max_insured` | 1 to 1,000,000 | Insures by the animal, up to this many for a household |

With these as the example's contracts,

```csv
name,trigger,exit,watch_months,delay_months,sum_insured,loading,min_herd,max_herd,max_insured
early,70,40,3,0,1400,20,,,
small herds,70,40,3,0,1400,20,,120,
by the animal,70,40,3,0,1400,20,,,400
middling and capped,70,40,3,0,1400,20,60,150,80
```

the report gains a table:

```text
contract             premium  herds stayed  share  at end  bad, unpaid  bad, late
small herds              150       172,699  85.7%   88.7%      270,687          0
middling and capped      108       171,958  85.3%   87.7%      205,127          0
early                    150       165,439  82.1%   85.0%       50,198          0
by the animal             50       159,770  79.3%   81.6%       50,198          0
no insurance               0       133,089  66.0%   68.1%      594,286          0

cover                households  animals insured  cost a season  largest payout
small herds                 119                -      1,199,988          78,780
middling and capped         143           11,173      1,199,983          67,125
early                       200                -      1,199,985          46,874
by the animal               200           24,367      1,199,976         132,349
no insurance                  0                -              0               0

Recommended: small herds
```

- **households** counts those with at least one share. A household in the range has one, or with
  `max_insured`, one for each insured animal. Its shares never change during a future.
- **cost a season** is all households' awards over the past seasons, with their loading, divided by
  the number of past seasons and rounded up. With `max_insured`, the premium is this over the
  **animals insured**, rounded up.
- **largest payout** is the most that one household is awarded for one past season.

Not every misspelled heading is refused (see "A study's folder"). So look in this table to see that
each contract covers the households that you meant.

## Setting a deadline
contracts.csv can also have `deadline_months`, from 1 to 12. It's how many months of its own season
should still be ahead when a payout arrives. With 1, the deadline is the start of the season's last
month. With 2, it's the start of month 6 in a 7-month season, and of month 4 in a 5-month one. A
missing column or a blank cell sets no deadline.

A payout that would miss its deadline is hurried to meet it, and one that's in time isn't moved. The
herds, `bad, late` and the books follow the month in which the money really arrives. The awards, the
cost and the premium don't change. With a deadline of 2, the example's "early but slow" is never
late, and keeps 84.1% of herds where it kept 77.7%.

**A payout never arrives before its watched months end,** since its index isn't known until then. If
the deadline is earlier, the payout comes as soon as they end. A contract for which that's so in any
past season, paid or not, has `misses its deadline` at the end of its row in the ranking, after any
`above the limit`. The mark changes no number, and the contract can still be recommended.

To meet a deadline in every season, keep `watch_months` plus `deadline_months` within the shortest
season's length. A contract that watches a whole season is late for it, whatever its deadline.

## A study's folder
A study covers one district, whose households share a satellite reading. All numbers are whole, and
money is in shillings.

A heading is refused if it differs from one of its file's optional columns only in case, spaces,
hyphens, underscores or a last "s", as `Deadline_months`, `max herds` and `Month` do. Spaces around
a heading are ignored. **So is a column with any other heading,** so `deadline` or `dedline_months`
sets no deadline.

**pasture.csv** has a row for each month, oldest first. Up to 12 adjacent rows with the same `season`
make a season. `pasture` is the reading as a percentage of normal, `fodder_cost` feeds one animal for
the month, and `sale_price` is what a forced sale brings.

It can also have a `month`. A known month is an English month's name or its first three letters, in
any case, or a number from 1 to 12, such as `3` or `03`. Where two adjacent rows of one season both
have known months, the second has to be the month after the first, or the file is refused. January
follows December. **Any other cell is accepted unchecked, and so is the order of the seasons.**

Two seasons whose names count as the same, such as `2009 long` and `2009 Long`, are refused. But
**a misspelled name or a missing month isn't refused,** unless it leaves a gap between a season's
known months. It can't be told from a real season, and it can change the recommendation. Look for
one in the report's `past seasons` rows. With `2009 lnog` in one season's first month, the example
has 49 seasons, and gains these rows:

```text
past seasons of 1 month                      1  2009 lnog
past seasons of 6 months                     1  2009 long
```

**herds.csv** has a row for each household, with its `animals`.

**contracts.csv** has a row for each candidate, with its `name`. A season's index is the mean reading
of its first `watch_months`. The payout for an animal rises in a straight line, from nothing at the
`trigger` to the `sum_insured` at the `exit`, and arrives `delay_months` after the watched months
end, unless a deadline hurries it. `loading` is the percentage that the insurer adds. The columns of
cover and `deadline_months` are above.

**scheme.json** has the `budget` for a household and season, the `premium_limit` for an animal and
season, and these under `herding`:

| Setting | Meaning |
|-|-|
| `viable_herd` | A family can live on this many animals. |
| `largest_herd` | Births and restocking stop here. |
| `living_cost` | A family needs this much each month. |
| `milk_value` | An animal covers this much of that, and less in proportion on pasture below normal. |
| `restock_price` | An animal costs this much at a season's end. |
| `birth_percent` | A herd grows this much in a season that isn't bad. |
| `hunger_line` | Unfed animals start to die below this pasture. |
| `bare_death_percent` | Their monthly risk rises in a straight line to this, on no pasture. |
| `bad_season_percent` | A season is bad for a family if its monthly risks add up to this. |
| `local_spread` | Each season, a family's own grazing is up to this many points above or below the reading. |

**One household can be paid at most 2^56 shillings in a future,** which is about 72 quadrillion. A
study that pays more may stop with a panic, and print no report.

## The model
Each contract's payouts are scaled so that, over the past seasons, they and their loading cost the
budget of the whole district. So a contract that pays rarely, or covers few, pays more when it does.
A household's award for a season, rounded down once, is

```text
pool × all households × its shares × the season's payout for an animal
/ (all shares × the sum of the past seasons' payouts for an animal)
```

where the pool is budget × past seasons × 100 / (100 + loading), rounded down.

Without `max_insured`, the premium limit is on one animal's premium before that scaling. So **a
lower `sum_insured` can bring such a contract within the limit while families get the same,** but
for rounding. The example's "generous" is above the limit at 1,400, and within it at 900. With
`max_insured`, it can't.

A future starts with no payouts on their way, as a new scheme does, and money that comes after its
end helps nobody in it.

Each month, a family receives any payout that's due, and buys feed with payout money if that's no
dearer than replacing the animals that would die. Some unfed animals die. The family then lives on
milk, on the change from earlier sales, on payout money, and last by selling animals. At a season's
end come the births, and the payout money that's left buys animals. src/model.stet has the details.

## Speed
Each SIMD lane follows one household, and the futures are shared among the cores. test/sweep.sh
writes a study of 3,000 households and 60 contracts. On four cores with AVX-512, 5,000 futures of it
take 0.6 s and about 5 MB. They take twice as long with AVX2, and about 13 s with `--books`.

It also writes the same sweep with contracts that choose their cover. On a slower machine with four
cores and AVX-512, 5,000 futures of that take 2.3 s, where the first sweep takes 1.5 s. They take
33 s there with `--books`.

Without `--books`, the report needs only counts, and src/counting.stet gets the same ones with less
work:
- A herd that will stay viable whatever it's paid isn't followed (src/safety.stet).
- The rest are followed 64 at once, until each is either safe or too small to recover
  (src/hope.stet).
- Contracts are followed as one until their payouts differ, or until one that chooses its cover pays
  (src/schedule.stet).
- The lanes have 16 bits where the numbers allow, as the example's do, and otherwise 32. That takes
  about three times as long.

With `--books`, src/bookkeeping.stet follows every herd to the end, 16 at once. Either way, a future whose
numbers don't fit in 32-bit lanes, as with a herd above 32,767, or payouts of over a billion
shillings to a family, gets the plain version, which is 20 to 40 times slower still. But where it's
only contracts that choose their cover that pay so much, just the households that they cover get the
plain version (src/windfall.stet).

A `largest_herd` above 32,767 takes at most about twice as long as 32,767 does, and usually a
tenth longer. src/reach.stet first works out how large each herd could grow in a future, with its
own grazing and luck. **A future gets the plain version if some herd could reach 32,767 in it.**
That's judged generously: in each season, every family is taken to have the most that any contract
pays any household, to spend afresh on each month's feed and living, and again on restocking. So it
can happen with long futures, fast births or a district's budget paid to a few households, even
where no herd quite gets there. The example has no such future at `--seasons 35`, and a few at 40.
Every future gets the plain version if `viable_herd` or a herd in herds.csv is above 32,767.

Memory grows with the months in a future times the contracts. The example takes about 600 MB on four
cores with `--seasons 100000`.

## What's proved, and what's tested
src/model.stet says what happens to a family in a season, and src/truth.stet what each number of the
report means. They're never built, and the code is proved against them. So to check what the command
counts, read those two. For what a contract pays and when, read the claims in src/contracts.stet and
src/pricing.stet. The long arguments are in src/proofs/.

Proved, for every run that finishes:
- **The counts.** A herd has stayed just if it's large enough at the end of every season, without
  the animals bought in that season. A bad season is unpaid just if the household's own award is
  nothing, and late just if that's something and is due after the season's last month. Each
  contract's counts are the sums of these over every household and future.
- **Drought's rates.** A season is bad just if its monthly risks add up to `bad_season_percent`, and
  feed is worth buying just if it's no dearer than the animals that it saves, with no rounding. An
  unfed animal's chance of dying is within one in 65,536 of the straight line.
- **The three ways to run agree.** The default run, `--books` and `--plain` all give those counts,
  and the last two give the model's books.
- **The default run's shortcuts.** A herd that's called safe stays viable under any payouts, and one
  that's given up on doesn't end viable. Contracts are followed as one only while they've paid
  alike.
- **A limit that no herd reaches.** If every herd ends every season below `largest_herd`, any higher
  limit gives the same counts and books. The lanes use a lower limit only in such a future.
- **Reconciling.** In the model, each household's animals and shillings are whole, never negative,
  and reconcile every month and season. The default run keeps no books, but its counts are those of
  the same households.
- **Feed waits for its payout.** Each payout comes in the month in which it's due, and changes
  nothing before then. By the end of any month, feed has cost no more than the payouts that have
  arrived.
- **Payouts.** A season's index is the mean of its watched months, and an animal's payout for an
  index is on the straight line between the trigger and the exit, both rounded down. That payout
  depends only on the readings of months that are over when it arrives. Of two seasons of one
  length, one whose pasture is no better in any month never pays less.
- **Deadlines.** A payout that's in time, or has no deadline, is due `delay_months` after the watched
  months end. Any other is due just at its deadline, unless the watched months aren't over by then.
  In that case it's due when they end, and misses the deadline. A deadline never makes a payout
  later, and never changes a contract's awards, its cost or its premium. A contract is marked just
  if some past season's payout would be due after its deadline.
- **Cover.** A household's shares follow from the three columns and its starting herd, and its award
  is exactly the formula above. So its payouts depend on the seasons and those shares, and never on
  luck or on what becomes of any herd. One with no shares is paid, lives and is counted just as with
  no insurance. Each contract's numbers in the table of cover, and its premium, are as described.
- **Equal cost.** Over the past seasons, no contract costs more a season than the budget times all
  households. It falls short of that by less than two shillings a household, plus their loading. But
  a contract costs nothing if it covers nobody, or if its payout for an animal, once rounded down,
  is 0 in every past season.
- **The same futures.** All contracts meet the same seasons and luck, and the same number of bad
  seasons. Within a block, the seasons follow history, and the first comes after the last. The
  futures use every past season equally often, so they award just what was priced, counting payouts
  that are still on their way at the end.
- **The awards.** A contract's awarded total is the sum over every household, future and season.
  What's received and what's due after its future's last month add up to just that. A contract's
  delay never changes what it awards for a season.
- **The seasons' lengths.** Each length that occurs is listed once, shortest first, with just the
  seasons that have it. Together they account for every season and every month that was read.
- **The recommendation.** A contract whose premium is above the limit is never recommended. Of the
  rest, none keeps more herds than the one that is, and there's a recommendation just when one beats
  no insurance. A tie goes to fewer unpaid bad seasons, and then to the first listed. Without
  `max_insured`, the premium is from before payouts are scaled to the budget, so what's really spent
  on an animal can be above the limit.

The proofs start at a study that has been read, and stop at the comparison, before it's printed.

Only tested:
- That a run ends without a panic. The lanes are tested to return whenever the plain version does.
- That a `largest_herd` above 32,767 costs little time, which test/limit.sh checks.
- That the rest of the model, with its births, milk and sales, is the one that this page describes.
- That the luck is fair and differs between households and seasons, and that the order of the blocks
  varies with the seed. The model takes both from the same code as the command.
- That a season's payout for an animal is taken from the straight line at just that season's index.
- Reading the files and the options, and printing the report, with its percentages, the order of its
  rows, their marks and the recommended contract's name.

slow/totals.sh runs a study whose books pass 2^56 shillings, and slow/covered.sh the full sweep with
cover, against the clock. `stet test` leaves them out.

Checked as it runs: with `--books` or `--plain`, that each future's totals reconcile. That's also
proved.
