# Drought payouts that arrive in time

A livestock scheme pays herders when a satellite says that pasture is low. This command helps the
scheme's designer choose the rule for paying. You give it a district's past pasture readings, its
herds and some candidate contracts. It follows every herd through thousands of grazing seasons under
each contract, at equal cost. It then ranks the contracts by how many herds stay large enough to
live on, and counts the bad seasons that paid nothing.

Read [Before you trust a result](#before-you-trust-a-result) before you act on a report, and see
[What's proved, and what's tested](#whats-proved-and-whats-tested) for how far the code is checked.

## Run the example
From this folder, build the command and give it a study's folder:

```sh
stet build
tmp/main example
```

It prints this report:

```text
households                                 200
past seasons                                48
past seasons of 5 months                    24
past seasons of 7 months                    24
futures                                  1,008
seasons in each future                      20
herds followed                         201,600
bad seasons that they met              594,286
animals needed to live on                   50
budget, KSh a household a season         6,000
premium limit, KSh an animal a season      200

contract           premium  herds stayed  share  at end  bad, unpaid  bad, late
early                  150       165,439  82.1%   85.0%       50,198          0
worst only              32       161,969  80.3%   84.0%      285,777          0
generous               277       160,146  79.4%   82.4%       35,771          0  above the limit
early but slow         150       156,565  77.7%   81.9%       50,198    268,416
first month            110       155,402  77.1%   79.9%       43,626          0
season's end           217       146,037  72.4%   77.6%       56,792    537,494  above the limit
cash every season      158       142,617  70.7%   74.8%            0          0
no insurance             0       133,089  66.0%   68.1%      594,286          0

Recommended: early
```

The example's readings, prices and rates are made up. They show the formats, and say nothing about
any real scheme. To study your own district, copy example/ and change its four files.

## Reading the report
A *future* is a run of past seasons, replayed in a new order with new luck. Every household lives
through every future once under each contract, and is counted whether the contract covers it or not.
A season is *bad* for a family if its own grazing puts unfed animals at enough risk, whatever the
satellite says.

- **past seasons** shows how many seasons were read, and how many there are of each length. Where
  just one season has a length, its row ends with its name.
- **premium** is the contract's mean past payout for one animal and season, with its loading.
- **herds stayed** and **share** count the herds that were large enough at the end of every season,
  after the births and before restocking. Animals bought in earlier seasons count.
- **at end** looks only at the last season, after its restocking.
- **bad, unpaid** counts the households' bad seasons that paid them nothing, and **bad, late** those
  that paid them only after the season was over.

The recommended contract is the one that keeps the most herds, of those that are within the premium
limit and keep more than no insurance does.

### The books
`--books` adds three tables, which cover all households and futures. They show where the animals
went, where the money went, and what became of the payouts. In this run, some of a slow contract's
money hasn't arrived when the futures end:

```sh
tmp/main example --books --seasons 4
```

Its last table has these rows, among others:

```text
payouts                  awarded   - on the way     = received
early              4,031,949,600              0  4,031,949,600
season's end       4,031,932,800  1,007,983,200  3,023,949,600
```

**awarded** is all that the futures' seasons earned, and **on the way** is the part that's due only
after its future's last month. **received** is what reached families, and is the money table's
`payouts`.

## Options
| Option | Default | Meaning |
|-|-|-|
| `--futures N` | 1000 | How many futures to draw, rounded up to a multiple of the number of past seasons |
| `--seasons N` | 20 | How many seasons each future lasts |
| `--block N` | 4 | How many past seasons are replayed in a row, so that droughts still come in runs |
| `--seed N` | 1 | Chooses the futures and the luck |
| `--books` | | Also prints where the animals and the money went, which takes much longer |
| `--plain` | | Follows one household at a time, to check the SIMD lanes |

The command exits with 1 for a mistake in a file, 2 for a wrong option or a file that can't be read,
and 3 if output was lost. A closed pipe, as after `| head`, ends it quietly with 141.

## A study's folder
A study covers one district, whose households share a satellite reading. It has four files. All
their numbers are whole, and money is in shillings.

### pasture.csv
This has a row for each month, oldest first.

| Column | Meaning |
|-|-|
| `season` | Up to 12 adjacent rows with the same name make a season. |
| `pasture` | This is the satellite's reading, as a percentage of normal. |
| `fodder_cost` | This much feeds one animal for the month. |
| `sale_price` | A forced sale brings this much for an animal. |
| `month` | This is optional, and is only used to check the rows' order. |

A known month is an English month's name or its first three letters, in any case, or a number from 1
to 12, such as `3` or `03`. Where two adjacent rows of one season both have known months, the second
has to be the month after the first, or the file is refused. January follows December. Two seasons
whose names count as the same, such as `2009 long` and `2009 Long`, are refused too.

### herds.csv
This has a row for each household, with its number of `animals`.

### scheme.json
This has the `budget` for a household and season, the `premium_limit` for an animal and season, and
all the rates by which herds behave, under `herding`:

| Setting | Meaning |
|-|-|
| `viable_herd` | A family can live on this many animals. |
| `largest_herd` | Births and restocking stop here. |
| `living_cost` | A family needs this much each month. |
| `milk_value` | An animal covers this much of that, and less in proportion on pasture below normal. |
| `restock_price` | An animal costs this much at a season's end. |
| `birth_percent` | A herd grows this much in a season that isn't bad. |
| `hunger_line` | Unfed animals start to die below this pasture. |
| `bare_death_percent` | Their monthly risk rises in a straight line to this, on no pasture. |
| `bad_season_percent` | A season is bad for a family if those monthly risks, on its own grazing, add up to this. |
| `local_spread` | Each season, a family's own grazing is up to this many points above or below the reading. |

### contracts.csv
This has a row for each candidate.

| Column | Meaning |
|-|-|
| `name` | The report calls the contract this. |
| `watch_months` | A season's index is the mean reading of its first months, up to this many. |
| `trigger`, `exit` | An animal's payout is nothing at the trigger, and rises in a straight line as the index falls to the exit. |
| `sum_insured` | This is an animal's payout at the exit or below. |
| `delay_months` | The payout arrives this long after the watched months end. |
| `loading` | The insurer adds this percentage. |

The next two sections describe its optional columns. For those, a missing column or a blank cell
sets nothing.

### Choosing who is covered
| Column | Values | Meaning |
|-|-|-|
| `min_herd`, `max_herd` | 0 to 1,000,000 | Covers only households whose `animals` in herds.csv are in this range, both ends included |
| `max_insured` | 1 to 1,000,000 | Insures by the animal, up to this many for a household |

A household in the range has one *share* of the contract's money, or with `max_insured`, one for
each insured animal. Its shares come from herds.csv, and never change during a future. With
`max_insured`, the premium is what's really paid for an insured animal.

Put these in place of the example's contracts:

```csv
name,trigger,exit,watch_months,delay_months,sum_insured,loading,min_herd,max_herd,max_insured
early,70,40,3,0,1400,20,,,
small herds,70,40,3,0,1400,20,,120,
by the animal,70,40,3,0,1400,20,,,400
middling and capped,70,40,3,0,1400,20,60,150,80
```

The report then gains a table of cover:

```text
contract             premium  herds stayed  share  at end  bad, unpaid  bad, late
small herds              150       172,699  85.7%   88.7%      270,687          0
middling and capped      108       171,958  85.3%   87.7%      205,127          0
early                    150       165,439  82.1%   85.0%       50,198          0
by the animal             50       159,770  79.3%   81.6%       50,198          0
no insurance               0       133,089  66.0%   68.1%      594,286          0

cover                households  animals insured  cost a season  largest payout
small herds                 119                -      1,199,988          78,780
middling and capped         143           11,173      1,199,983          67,125
early                       200                -      1,199,985          46,874
by the animal               200           24,367      1,199,976         132,349
no insurance                  0                -              0               0

Recommended: small herds
```

- **households** counts those with at least one share.
- **cost a season** is all households' awards over the past seasons, with their loading, divided by
  the number of past seasons and rounded up. With `max_insured`, the premium is this over the
  **animals insured**, rounded up.
- **largest payout** is the most that one household is awarded for one past season.

### Setting a deadline
`deadline_months`, from 1 to 12, is how many months of its own season should still be ahead when a
payout arrives. With 1, the deadline is the start of the season's last month. With 2, it's the start
of month 6 in a 7-month season, and of month 4 in a 5-month one.

A payout that would miss its deadline is hurried to meet it, and one that's in time isn't moved. The
herds, `bad, late` and the books follow the month in which the money really arrives. The awards, the
cost and the premium don't change. With a deadline of 2, the example's "early but slow" is never
late, and keeps 84.1% of herds where it kept 77.7%.

A payout never arrives before its watched months end, since its index isn't known until then. If
the deadline is earlier, the payout comes as soon as they end. A contract for which that's so in any
past season, paid or not, has `misses its deadline` at the end of its row in the ranking, after any
`above the limit`. The mark changes no number, and the contract can still be recommended.

To meet a deadline in every season, keep `watch_months` plus `deadline_months` within the shortest
season's length. A contract that watches a whole season is late for it, whatever its deadline.

### Headings
A heading is refused if it differs from one of its file's optional columns only in case, spaces,
hyphens, underscores or a last "s", as `Deadline_months`, `max herds` and `Month` do. Spaces around
a heading are ignored, and so is a column with any other heading.

## The model
Every contract has the same money, which is the budget times all households, covered or not. Its
payouts are scaled so that, over the past seasons, they and their loading cost that much. So a
contract that pays rarely, or covers few, pays more when it does. A household's award for a season,
rounded down once, is

```text
pool × all households × its shares × the season's payout for an animal
/ (all shares × the sum of the past seasons' payouts for an animal)
```

where the pool is budget × past seasons × 100 / (100 + loading), rounded down.

A future starts with no payouts on their way, as a new scheme does, and money that comes after its
end helps nobody in it.

Each month, a family receives any payout that's due, and buys feed with payout money if that's no
dearer than replacing the animals that would die. Some unfed animals die. The family then lives on
milk, on the change from earlier sales, on payout money, and last by selling animals. At a season's
end come the births, and the payout money that's left buys animals. src/model.stet has the details.

## Before you trust a result
The figures here are for the example.

**The premium limit can mislead.** Without `max_insured`, it applies to an animal's premium before
the payouts are scaled to the budget.
- It doesn't restrain a contract that has only a range. With a `max_herd` of 70, "early" shows a
  premium of 150, and really costs 882 an animal.
- A lower `sum_insured` can bring a contract within the limit while families get nearly the same.
  "generous" is above the limit at 1,400, and within it at 900.

**A tiny `sum_insured` changes what families get,** since an animal's payout is rounded down before
it's scaled. At 1, "early" pays nothing. At 2, its unpaid bad seasons go from 50,198 to 285,777.

**Families never hold money back, so a deadline can hurt.** They buy feed as soon as it's worth it,
even if drier months are ahead. The contract `x,70,40,1,3,1400,20` keeps 81.8% of herds, and 80.4%
with a deadline of 4.

**A close result isn't marked.** If two contracts are close, try another `--seed` and another
`--block`. The report shows neither option, so note them beside any report that you keep.

**Some slips in the files are taken as real,** and they can change the recommendation.
- Every row of herds.csv is a household, even a `Total`. One with no animals takes a share, unless
  `min_herd` or `max_insured` leaves it out.
- A heading such as `deadline` or `dedline_months` is ignored, and so sets nothing. If you chose who
  is covered, check in the table of cover that each contract has the households that you meant.
- The order of the seasons isn't checked, and nor is a `month` that isn't a known one.
- A misspelled season's name or a missing month isn't refused, unless it leaves a gap between a
  season's known months. Look for one in the report's `past seasons` rows. With `2009 lnog` in one
  season's first month, the example has 49 seasons, and gains rows for a 1-month `2009 lnog` and a
  6-month `2009 long`.

**One household can be paid at most 2^56 shillings in a future,** which is about 72 quadrillion. A
study that pays more may stop with a panic, and print no report.

## Speed
Each SIMD lane follows one household, and the futures are shared among the cores. These times are
all from one machine, which has four cores and AVX-512. test/sweep.sh writes the two sweeps, which
have 3,000 households and 60 contracts.

| Study | Default | `--books` |
|-|-|-|
| The example, which takes 1.4 s with `--plain` | 0.02 s | 0.06 s |
| 5,000 futures of the sweep | 1.2 s | 38 s |
| 5,000 futures of the sweep whose contracts choose their cover | 1.8 s | 39 s |

Memory grows with the months in a future times the contracts. The sweep takes about 5 MB, and the
example about 600 MB with `--seasons 100000`.

The default run uses 16-bit lanes where the numbers allow, as the example's do. Otherwise it uses
32-bit lanes, which take about three times as long. A future whose numbers don't fit those either
gets the *plain version*, which follows one household at a time, as `--plain` does. The answers are
the same, but it's 20 to 40 times slower than `--books`, and the run doesn't say so. These are the
usual causes:

- **A herd may pass 32,767.** Every future gets the plain version if `viable_herd` or a herd in
  herds.csv is above that. If only `largest_herd` is, a future gets it when some herd could grow
  that far. Where none could, the run usually takes about a tenth longer than with a limit of
  32,767, and has been seen to take nearly twice as long. But "could" is judged generously, so long
  futures, fast births, a high cost of living or a budget paid to a few households can be slow
  though no herd gets there. The example has no such future at `--seasons 35`, and a few at 40.
  With a `living_cost` of 60,000 and `--seasons 60`, a `largest_herd` of 100,000 took 20 times as
  long.
- **A family is paid over a billion shillings in a future.** If only contracts that choose their
  cover pay that much, just the households that they cover get the plain version.
- **With `--books`, a future is very long.** It can get the plain version through `living_cost`
  alone, once that adds up to over a billion shillings. With `--futures 1 --seasons 20000`, the
  example takes 2 s at a `living_cost` of 8,000, and 72 s at 9,000.

## What's proved, and what's tested
Stet's prover checks the claims in the code for every possible input. The tests try examples and
random studies. These commands run both:

```sh
stet prove --thorough
stet test --thorough --scripts
```

Proved, for every run that finishes:
- **The counts.** A herd has stayed just if it's large enough at the end of every season, without
  the animals bought in that season. A bad season is unpaid just if the household's own award is
  nothing, and late just if that's something and is due after the season's last month. Each
  contract's counts are the sums of these over every household and future.
- **Drought's rates.** A season is bad just if its monthly risks add up to `bad_season_percent`, and
  feed is worth buying just if it's no dearer than the animals that it saves, with no rounding. An
  unfed animal's chance of dying is within one in 65,536 of the straight line.
- **The three ways to run agree.** The default run, `--books` and `--plain` all give those counts,
  and the last two give the model's books.
- **The default run's shortcuts.** A herd that's called safe stays viable under any payouts, and one
  that's given up on doesn't end viable. Contracts are followed as one only while they've paid
  alike.
- **A limit that no herd reaches.** If every herd ends every season below `largest_herd`, any higher
  limit gives the same counts and books. The lanes use a lower limit only in such a future.
- **Reconciling.** In the model, each household's animals and shillings are whole, never negative,
  and reconcile every month and season. The default run keeps no books, but its counts are those of
  the same households.
- **Feed waits for its payout.** Each payout comes in the month in which it's due, and changes
  nothing before then. By the end of any month, feed has cost no more than the payouts that have
  arrived.
- **Payouts.** A season's index is the mean of its watched months, and an animal's payout for an
  index is on the straight line between the trigger and the exit, both rounded down. That payout
  depends only on the readings of months that are over when it arrives. Of two seasons of one
  length, one whose pasture is no better in any month never pays less.
- **Deadlines.** A payout that's in time, or has no deadline, is due `delay_months` after the
  watched months end. Any other is due just at its deadline, unless the watched months aren't over
  by then. In that case it's due when they end, and misses the deadline. A deadline never makes a
  payout later, and never changes a contract's awards, its cost or its premium. A contract is marked
  just if some past season's payout would be due after its deadline.
- **Cover.** A household's shares follow from the three columns and its starting herd, and its award
  is exactly the formula above. So its payouts depend on the seasons and those shares, and never on
  luck or on what becomes of any herd. One with no shares is paid, lives and is counted just as with
  no insurance. Each contract's numbers in the table of cover, and its premium, are as described.
- **Equal cost.** Over the past seasons, no contract costs more a season than the budget times all
  households. It falls short of that by less than two shillings a household, plus their loading. But
  a contract costs nothing if it covers nobody, or if its payout for an animal, once rounded down,
  is 0 in every past season.
- **The same futures.** All contracts meet the same seasons and luck, and the same number of bad
  seasons. Within a block, the seasons follow history, and the first comes after the last. The
  futures use every past season equally often, so they award just what was priced, counting payouts
  that are still on their way at the end.
- **The awards.** A contract's awarded total is the sum over every household, future and season.
  What's received and what's due after its future's last month add up to just that. A contract's
  delay never changes what it awards for a season.
- **The seasons' lengths.** Each length that occurs is listed once, shortest first, with just the
  seasons that have it. Together they account for every season and every month that was read.
- **The recommendation.** A contract whose premium is above the limit is never recommended. Of the
  rest, none keeps more herds than the one that is, and there's a recommendation just when one beats
  no insurance. A tie goes to fewer unpaid bad seasons, and then to the first listed. Without
  `max_insured`, the premium is from before payouts are scaled to the budget, so what's really spent
  on an animal can be above the limit.

The proofs start at a study that has been read, and stop at the comparison, before it's printed.

Only tested:
- A run ends without a panic. The lanes are tested to return whenever the plain version does.
- A `largest_herd` above 32,767 costs little time in the studies of test/limit.sh.
- The rest of the model, with its births, milk and sales, is the one that this page describes.
- The luck is fair and differs between households and seasons, and the order of the blocks varies
  with the seed. The model takes both from the same code as the command.
- A season's payout for an animal is taken from the straight line at just that season's index.
- The files and the options are read correctly, and the report is printed correctly, with its
  percentages, the order of its rows, their marks and the recommended contract's name.

With `--books` or `--plain`, the command also checks as it runs that each future's totals reconcile.

## Finding your way in the code
| To see | Read, in src/ |
|-|-|
| What happens to a family in a season, and what each number of the report means | model.stet and truth.stet, which are never built. The code is proved against them. |
| What a contract pays, to whom and when | contracts.stet, cover.stet and pricing.stet |
| How a study is read, compared and printed | inputs.stet, comparison.stet and report.stet |
| How each future is run, and when it gets the plain version | engines.stet |
| The plain version | plain.stet and herding.stet |
| The engine for `--books`, which follows every herd to the end, 16 at once | bookkeeping.stet |
| The default engine, which follows only the herds whose fate is in doubt, 64 at once | counting.stet |
| The long arguments behind the claims | proofs/ |
| Whole runs of the command on small studies | main.tests, and main_*.tests by topic |

NOTES.md has the rules that any change must keep. The scripts in test/ run the built command, and
one checks this page's examples. `stet test` leaves out the two in slow/, which add up books of over
2^56 shillings and time the full sweep with cover.
