# budget-tree

Reads a tree of traffic budgets and a forecast, and shows how limited capacity would be divided:
how many requests each service would admit, and how many it would turn away. Given a whole night's
forecast, it can choose the emergency level for each time.

    stet build
    tmp/main examples/festival.budget examples/midnight.forecast --level amber --capacity 100_000

```
Level amber, capacity 100,000 (1,000 unused)

service             guarantee  ceiling  weight   demand  admitted  turned away
shop                   60,000  120,000       1  131,900    99,000       32,900
├─ checkout            30,000   60,000       5   56,000    53,000        3,000
│  ├─ cart             10,000   30,000       1   18,000    18,000            0
│  └─ payment          20,000   35,000       3   38,000    35,000        3,000  at ceiling
├─ search              20,000   50,000       3   50,000    36,000       14,000
│  ├─ query            15,000        -       4   36,000    36,000            0
│  └─ suggest               0        0       1   14,000         0       14,000  at ceiling
└─ recommendations      5,000   10,000       1   25,900    10,000       15,900  at ceiling
   ├─ home-feed         3,000        -       2   25,000     9,100       15,900
   └─ also-bought       1,000        -       1      900       900            0
```

`--level` is `normal` unless it's given. Without `--capacity`, only the ceilings limit traffic. A
forecast named `-` is read from standard input. The exit code is 1 if a file is rejected, 2 for a
wrong command line or a file that can't be read, 3 if the report or `--help` can't be written, and 4
if the report, which is still printed whole, shows a shortfall. If its reader goes away, as after
`| head`, it ends quietly with 141.

## The budget
```
levels amber, red            # optional: the emergency levels, from mildest to worst

service shop {               # there's one top service
  guarantee 1_000            # default 0
  ceiling 5_000              # default unlimited
  target 80%                 # from 0%, the default, to 100%

  service checkout { guarantee 800  weight 3 }   # a weight is at least 1, the default
  service search {
    guarantee 200
    override amber { ceiling 500 }
    override red { guarantee 0  ceiling 0 }
  }
}
```
Rates are whole requests per second. Names have ASCII letters, digits, `_`, `-` and `.`. An override
changes only the settings that it names, and stays in force at worse levels until one changes them
again. `ceiling unlimited` lifts a ceiling. Children don't inherit any setting.

A service's **shortfall** is its target's share of its demand, rounded up, less what it's admitted,
and never below 0. Its row is then marked as in `short by 1,200`. A target doesn't change how
capacity is divided at a level.

A budget is rejected if, at any of its levels, children's guarantees add up to more than their
parent's, or a guarantee is above its own ceiling.

## The forecast
It has one line for each service that has no children. A parent's demand is the sum of theirs.
```
shop/checkout  2_500
shop/search    4_000   # comments work here too
```
Its first line, apart from blanks and comments, may list one or more times. Each has a different
label, made of a name's characters and `:`, and every service then has one number for each.
```
times:          23:30  00:00  00:30
shop/checkout     200  2_500    900
shop/search     1_000  4_000  3_000
```

## Planning a night
A forecast that has times prints a schedule in place of the tree, with the top service's numbers.

    tmp/main examples/festival.budget examples/night.forecast --choose --hold 2 --capacity 90_000

```
Schedule, capacity 90,000

time   level    demand  admitted  turned away
23:00  normal   49,200    49,200            0
23:30  normal  103,400    90,000       13,400
00:00  red     131,900    90,000       41,900
00:30  red     156,200    90,000       66,200  shop/checkout/cart short by 7,800
01:00  red     114,800    83,000       31,800
01:30  red      82,500    57,000       25,500  held
02:00  red      55,300    37,000       18,300  held
02:30  normal   34,200    34,200            0
```

A row is marked `guarantee not met` if that time's tree is anywhere. It also names the largest
shortfall, and a tie goes to the service that's written first.

- `--level` and `--capacity` apply to every time.
- `--choose`, in place of `--level`, lists every service's shortfall at each level, by that level's
  own targets and with parents included. It picks the level whose largest is smallest. On a tie it
  compares the second largest, then the third, and so on, and equal shortfalls each count. The
  mildest level wins only if the whole lists tie. It works on a plain forecast too.
- `--hold N`, with `--choose`, keeps the previous time's level in place of a milder pick, if no
  service has a larger shortfall there than at the pick, for at most N times in a row. Those rows
  are marked `held`, and the count starts again after any row that isn't. N is 0 unless it's given.
- `--at LABEL` prints that time's tree instead, at the level that the schedule gives it. The whole
  forecast is still checked, but only that tree's shortfalls count for the exit code.

## The night on one page
`--brief` prints the same schedule with one row for each **stretch**: a longest run of consecutive
times that have the same level, and are all held or all not held.

    tmp/main examples/festival.budget examples/night.forecast --choose --hold 2 --capacity 90_000 --brief

```
Schedule, capacity 90,000

from   to     level   peak    demand  admitted  turned away
23:00  23:30  normal  23:30  103,400    90,000       13,400
00:00  01:00  red     00:30  156,200    90,000       66,200  shop/checkout/cart short by 7,800 at 00:30
01:30  02:00  red     01:30   82,500    57,000       25,500  held
02:30  02:30  normal  02:30   34,200    34,200            0
```

`from` and `to` are the stretch's first and last times. `peak` is the one with the largest demand,
the first on a tie, and the three numbers are the peak's.

The marks are for the whole stretch, so they may come from a quieter time than the peak, and both
kinds of trouble say when. `guarantee not met at 00:00` names the first time that has that mark. A
row also names the largest shortfall of any of its times, the earliest time's on a tie. Give either
label to `--at`, in place of `--brief`, to see that tree.

The levels, the checks on the files and the exit code are as without `--brief`. It's refused with
exit code 2 along with `--at`, or for a forecast that has no times.

## How capacity is divided
The top service gets the capacity, or what it can use if that's less. What a service can use is
limited by its demand, its ceiling and the ceilings below it. Each parent then divides what it got:

1. Each child gets its guarantee, or what it can use if that's less.
2. The rest is shared by weight. What one child can't use passes to its siblings.
3. If there isn't enough for step 1, what there is goes in proportion to the guarantees, and the
   rows that fall short are marked `guarantee not met`.

Fractions are rounded by largest remainder, and a tie goes to the service that's written first.
`at ceiling` marks a service that has reached its own ceiling and is turning requests away.

## Limits
- A forecast that's cut inside its last number can't be told from a whole one.
- `--choose` and exit code 4 go by targets alone, not by guarantees or by what's turned away.
- A quieter time in a stretch may turn away more than its peak.

## What's proved, and what's tested
Proved of the division, for every budget, forecast and capacity:

- Children's allocations add up exactly to their parent's.
- No service is admitted more than its demand or its ceiling, nor the tree more than the capacity.
- Capacity is left unused only if every request that's turned away has a full ceiling in its way.
- If the capacity covers the top guarantee, every service gets its guarantee or all that it can use.
- Each parent divides exactly as described above, down to the rounding and the ties, and those
  rules allow only one answer.
- Among siblings that could use more, spare capacity follows the weights, and a shortage follows the
  guarantees, to within one request each.
- At a given level, neither the targets nor the forecast's other times change what any service is
  admitted. With `--choose`, they can change which level is used.
- A shortfall is the fewest further requests that would meet the service's target.

Proved of a schedule:

- Each row's demand, admitted and largest shortfall are those of its time's tree at its level, and
  the service that it names has that shortfall. It has `guarantee not met` exactly if that tree
  misses a guarantee. That the first service written wins a tie is only tested.
- With `--choose`, held or not, no other level would give a time smaller shortfalls, compared from
  the largest down. Nor would one lessen a service's shortfall without adding to another's.
- A row is held exactly when the rule for `--hold` says. A held row has a worse level than it needs,
  and no other row does.
- Holding never adds to any service's shortfall.

Proved of the stretches for `--brief`:

- Every time is in exactly one stretch. The stretch has that time's level, and is held exactly if
  that time is. The stretches are in the forecast's order, and none could be longer.
- No time in a stretch has more demand than its peak, and no earlier one has as much. The stretch's
  demand and admitted are the peak's.
- The time that's found for a stretch's shortfall is the first of its rows in the full schedule that
  has the largest. The one for `guarantee not met` is the first that has that mark, and there's none
  only if no row has it. That the printed marks have those times' labels is only tested.

Proved of the forecast, starting from its text:

- The times are those on its first line, in order. At each, a service without children has that
  time's number on the line that gives its path, and a parent has the sum of its children's.
- Its lines are accepted exactly if they're written as "The forecast" describes: valid labels, the
  paths of services without children, no path twice, and one number for each time.
- A time is then refused exactly if a service without children has no line, or the total demand is
  above 9,223,372,036,854,775,807.

Proved of the budget, once it's been parsed:

- Siblings have different names, so do levels, and a service has at most one override for a level.
- Its guarantees are rejected exactly if, at some level, children's add up to more than their
  parent's, or one is above its own ceiling.
- Each setting comes from the worst level that sets it, up to the chosen one, or else is the
  default.

Proved of a run, once its options have been read:

- The budget and the forecast that are parsed are all of the bytes read from the files that were
  named, apart from a byte-order mark.
- The tree or the schedule is worked out for the capacity, the hold and the time that were given, at
  the level that was given or chosen. Every time is divided, even with `--at`.
- A run that succeeds prints just its report. One that stops before it has a report prints nothing
  on standard output.
- A run that succeeds exits with 4 if that tree or schedule has a shortfall, and otherwise with 0,
  with `--brief` or without. A run that fails exits with neither.
- Parsing, dividing, choosing and making the table always end, with no overflow, bad index or other
  crash, apart from the check below.

**Checked as it runs:** that the stack is deep enough, which the limit on nesting is there to ensure.
The proofs take the libraries' claims as given, and say nothing of running out of memory.

**Only tested:**

- That the printed tables show the trees, rows and stretches that were worked out, with the right
  labels, numbers and marks.
- That the parsed budget has what its file says.
- Reading the command line, and the checks on a file's encoding and line breaks.
- That a run on valid files succeeds, and the message and exit code of one that fails.
- The help, and what happens when output is lost.

The tests compare all of the command's output with a separate, plain model (src/model.tests) on
generated budgets and nights (src/generated.tests). Those include defaults, rejected guarantees,
missing forecasts, holds that run out, shortfalls that tie and the largest numbers. They also follow
each `--brief` mark to the tree of the time that it names. The budget's parser is compared with a
plain reader (src/grammar.tests) on edited files, for what it reads and the line on which it stops.
The built command is run on trees of 200,000 services (test/large.py), on a day by the minute for
1,000 (test/day.py), and with output that can't be written (test/lost_output.py).
