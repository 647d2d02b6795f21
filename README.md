# budget-tree

Before a shopping festival, engineers have to decide which services get their requests through when
there isn't capacity for all of them. This command shows what those decisions would do. It reads a
**budget**, which is a tree of services and their limits, and a **forecast** of the demand on them.
It prints how many requests each service would admit, and how many it would turn away.

A budget can give each service four settings:

- Its **guarantee** is the rate that it gets before any spare capacity is shared.
- Its **ceiling** is the most that it may admit.
- Its **weight** sets its share of the spare capacity, compared with its siblings'.
- Its **target** is the part of its demand that it ought to admit.

A budget can also name emergency **levels**, such as amber and red, that override those settings.
Given a whole night's forecast, the command can choose the level that best meets the targets at each
time.

## Running it
These commands build the program, and divide 100,000 requests per second at the amber level.

    stet build
    tmp/main examples/festival.budget examples/midnight.forecast --level amber --capacity 100_000

```
Level amber, capacity 100,000 (1,000 unused)

service             guarantee  ceiling  weight   demand  admitted  turned away
shop                   60,000  120,000       1  131,900    99,000       32,900
├─ checkout            30,000   60,000       5   56,000    53,000        3,000
│  ├─ cart             10,000   30,000       1   18,000    18,000            0
│  └─ payment          20,000   35,000       3   38,000    35,000        3,000  at ceiling
├─ search              20,000   50,000       3   50,000    36,000       14,000
│  ├─ query            15,000        -       4   36,000    36,000            0
│  └─ suggest               0        0       1   14,000         0       14,000  at ceiling
└─ recommendations      5,000   10,000       1   25,900    10,000       15,900  at ceiling
   ├─ home-feed         3,000        -       2   25,000     9,100       15,900
   └─ also-bought       1,000        -       1      900       900            0
```

The level is `normal` unless `--level` is given. Without `--capacity`, only the ceilings limit
traffic. A forecast named `-` is read from standard input.

| Exit code | What it means |
|-|-|
| 0 | The help was printed, or a report that shows no shortfall. |
| 1 | A file was rejected. |
| 2 | The command line is wrong, or a file can't be read. |
| 3 | The report or the help can't be written. |
| 4 | The report was printed whole, and shows a **shortfall**: a service is below its target. |
| 141 | The reader went away, as after `\| head`. There's no message. |

## How capacity is divided
The top service gets the capacity, or what it can use if that's less. What a service can use is
limited by its demand, its ceiling and the ceilings below it. Each parent then divides what it got:

1. Each child gets its guarantee, or what it can use if that's less.
2. The rest is shared by weight. What one child can't use passes to its siblings.
3. If there isn't enough for step 1, what there is goes in proportion to the guarantees.

Fractions are rounded by largest remainder, and a tie goes to the service that's written first.
Targets play no part in the division at a level. A service's row can have these marks:

- `guarantee not met` means that it got less than step 1 would give it.
- `at ceiling` means that it has reached its own ceiling and is turning requests away.
- `short by 1,200` gives its shortfall, which is its target's share of its demand, rounded up, less
  what it's admitted. A service that meets its target has a shortfall of 0, and no mark.

## The budget
A budget has one block for each service, with its children inside it.
```
levels amber, red            # optional: the emergency levels, from mildest to worst

service shop {               # there's one top service
  guarantee 1_000            # default 0
  ceiling 5_000              # default unlimited
  target 80%                 # from 0%, the default, to 100%

  service checkout { guarantee 800  weight 3 }   # a weight is at least 1, the default
  service search {
    guarantee 200
    override amber { ceiling 500 }
    override red { guarantee 0  ceiling 0 }
  }
}
```
Rates are whole requests per second. Names have ASCII letters, digits, `_`, `-` and `.`. An override
changes only the settings that it names, and stays in force at worse levels until one changes them
again. `ceiling unlimited` lifts a ceiling. Children don't inherit any setting.

Siblings need different names, and so do levels. A service has at most one override for each level.
A budget is rejected if, at any of its levels, children's guarantees add up to more than their
parent's, or a guarantee is above its own ceiling.

## The forecast
A forecast has one line for each service that has no children, and a parent's demand is the sum of
its children's. A **plain forecast** is for a single time, so each line has a path and one number.
```
shop/checkout  2_500
shop/search    4_000   # comments work here too
```
A forecast can instead list one or more times on its first line, apart from blanks and comments.
Each has a different label, made of a name's characters and `:`, and every service then has one
number for each.
```
times:          23:30  00:00  00:30
shop/checkout     200  2_500    900
shop/search     1_000  4_000  3_000
```

## Planning a night
For a forecast that has times, the command prints a **schedule** in place of the tree. It has a row
for each time, with the top service's numbers.

    tmp/main examples/festival.budget examples/night.forecast --choose --hold 2 --capacity 90_000

```
Schedule, capacity 90,000

time   level    demand  admitted  turned away
23:00  normal   49,200    49,200            0
23:30  normal  103,400    90,000       13,400
00:00  red     131,900    90,000       41,900
00:30  red     156,200    90,000       66,200  shop/checkout/cart short by 7,800
01:00  red     114,800    83,000       31,800
01:30  red      82,500    57,000       25,500  held
02:00  red      55,300    37,000       18,300  held
02:30  normal   34,200    34,200            0
```

A row is marked `guarantee not met` if any service in that time's tree is. It also names the largest
shortfall, and a tie goes to the service that's written first.

- `--level` and `--capacity` apply to every time.
- `--choose`, in place of `--level`, lists every service's shortfall at each level, by that level's
  own targets and with parents included. It picks the level whose largest is smallest. On a tie it
  compares the second largest, then the third, and so on, and equal shortfalls each count. The
  mildest level wins only if the whole lists tie. It works on a plain forecast too.
- `--hold N`, with `--choose`, keeps the previous time's level in place of a milder pick, if no
  service has a larger shortfall there than at the pick, for at most N times in a row. Those rows
  are marked `held`, and the count starts again after any row that isn't. N is 0 unless it's given.
- `--at LABEL` prints that time's tree instead, at the level that the schedule gives it. The whole
  forecast is still checked, but only that tree's shortfalls count for the exit code. A plain
  forecast has no labels, so `--at` is refused with it.

## The night on one page
`--brief` prints the same schedule with one row for each **stretch**: a longest run of consecutive
times that have the same level, and are all held or all not held.

    tmp/main examples/festival.budget examples/night.forecast --choose --hold 2 --capacity 90_000 --brief

```
Schedule, capacity 90,000

from   to     level   peak    demand  admitted  turned away
23:00  23:30  normal  23:30  103,400    90,000       13,400
00:00  01:00  red     00:30  156,200    90,000       66,200  shop/checkout/cart short by 7,800 at 00:30
01:30  02:00  red     01:30   82,500    57,000       25,500  held
02:30  02:30  normal  02:30   34,200    34,200            0
```

`from` and `to` are the stretch's first and last times. `peak` is the one with the largest demand,
the first on a tie, and the three numbers are the peak's.

The marks are for the whole stretch, so they may come from a quieter time than the peak, and both
kinds of trouble say when. `guarantee not met at 00:00` names the first time that has that mark. A
row also names the largest shortfall of any of its times, the earliest time's on a tie. Give either
label to `--at`, in place of `--brief`, to see that tree.

The levels, the checks on the files and the exit code are as without `--brief`. It's refused with
exit code 2 along with `--at`, or for a plain forecast.

## Limits
- A forecast that's cut inside its last number can't be told from a whole one.
- `--choose` and exit code 4 go by targets alone, not by guarantees or by what's turned away.
- A quieter time in a stretch may turn away more than its peak.

## What's proved, and what's tested
`stet prove` proves these for every input:

- **The division** follows the three steps above, down to the rounding and the ties. Children's
  allocations add up to their parent's, nobody gets more than their demand or ceiling, and the tree
  gets no more than the capacity. No capacity is left idle while a request could get through, and if
  it covers the top guarantee, every service gets its guarantee or all that it can use.
- **A parsed budget** is rejected exactly if, at some level, a guarantee is above its ceiling or
  below its children's total. Each setting comes from the right level.
- **Each service's demand** is the one that the forecast's text gives it, and no line is ignored.
- **A schedule's rows** have the totals, the largest shortfall and any missed guarantee of their
  times' trees. `--choose` and `--hold` give the levels described above, and holding never adds to
  any service's shortfall.
- **The stretches** for `--brief` have every time exactly once, and find the right peak and the
  right times for their marks.
- **A run that succeeds** uses the files and the options that it read, prints just its report, and
  exits with 4 exactly if that tree or schedule has a shortfall.
- **Parsing, dividing, choosing and making the tables** always end, and don't crash. That the stack
  is deep enough is only checked as the program runs, and running out of memory isn't covered.

The proofs take the libraries' claims as given. These are only tested:

- The printed tables show what was worked out, with the right labels, numbers and marks.
- Of services whose shortfalls tie, a row names the one that's written first.
- The parsed budget has what its file says.
- The command line is read correctly, and a file's encoding and line breaks are checked.
- A run on valid files succeeds, and one that fails has the right message and exit code.
- The help is right, and lost output is reported.

`stet test --scripts` runs the tests. They compare the command's whole output with a separate, plain
model (src/model.tests) on generated budgets and nights, and the budget's parser with a plain reader
(src/grammar.tests). The scripts in test/ run the built command on trees of 200,000 services, on a
day by the minute for 1,000, and with output that can't be written.
