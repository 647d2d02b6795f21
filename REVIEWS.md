# Reviews

## 2027-01-07, at e4900ee (after `--brief`)
One small bug, which refuses a valid command line. I found no wrong number, level, mark or stretch,
no panic and no slow case.

### What I tried
- 20,000 random budgets and forecasts, against a separate model in exact fractions. They covered
  trees, schedules, `--at`, `--choose`, `--hold` and `--brief`, with ties, numbers up to 2^63 - 1,
  keywords as names, comments, CR LF and byte-order marks. Every output and exit code matched.
- About 80 odd files and command lines: stray line breaks, NUL, `1,000`, repeated options, a file
  given twice over or cut short, links, pipes, the program's own output as input, and a full disk.
- Size, with `--choose --hold 5 --brief`: a day by the minute takes 1.4 s for 1,000 services at 5
  levels. At 3 levels it takes 2.4 s for 1,000 nested 100 deep, and 17 s for 10,000. A million times
  on one service take 2 s. A tree of 300,000 services prints in 1.5 s.

### Bugs
1. **Minor: one `--choose` is refused as two, if a label or a file has that name.**
   - Input: the budget `service a {}`, a forecast with the lines `times: --choose` and `a 1`, and
     `--choose --at --choose`.
   - Right answer: that time's tree, with exit code 0. README.md allows the label, and the option is
     given once. `--choose --at=--choose` and `--at --choose` both work.
   - What it did: `--choose was given twice (see --help)`, with exit code 2. The same happens for a
     forecast file of that name, as in `--choose -- examples/festival.budget --choose`.

### For the owner to decide
None of these breaks a written rule, but each could mislead whoever is on call.

1. **A `--brief` row can show nothing turned away in a stretch that turns away a lot.** Take
   `service s { service a {} service b { ceiling 10 } }`, and the lines `times: 1 2`, `s/a 1000 0`
   and `s/b 0 900`. The one row has the peak's 1,000 admitted and 0 turned away, with no mark. Time 2
   turns away 890 of 900. Should a row also show the most that's turned away?
2. **A `--brief` row doesn't say when its shortfall happens** (the open question in NOTES.md). Add
   `target 100%` to `b` above. The row has 0 turned away beside `s/b short by 890`, and `--at 1`, its
   peak, shows no shortfall and exits with 0. Should the mark name its time?
3. **A forecast that's cut inside its last number is read without warning.**
   `head -c -2 examples/midnight.forecast | tmp/main examples/festival.budget -` gives `also-bought`
   a demand of 90 in place of 900, and exits with 0. Should a forecast have to end with a newline?
4. **`--choose` prefers a level that drops its targets, however much it turns away.** With
   `levels red service s { target 100% override red { ceiling 0 target 0% } }`, a demand of 100 and a
   capacity of 99, it picks red and admits nothing, with no mark and exit code 0. Normal would admit
   99. Is a warning wanted?
5. **A broken guarantee exits with 0, unless a target is missed too.** `service s { guarantee 100 }`
   with a demand of 100 and `-c 5` is marked `guarantee not met`, but a script sees success. Should
   it have an exit code?
6. **More capacity can call for an emergency level,** through the rounding that NOTES.md describes.
   Give three siblings weights 6, 6 and 2, and demands 99, 99 and 2, and give the third `target 100%`
   and `override red { weight 9 }`. `-c 10` exits with 0 and `-c 11` with 4, and `--choose` picks
   normal for 10 but red for 11. Is that acceptable, when only one request is at stake?

## 2027-01-07, at 7ab6631 (a second look at the same code)
One more small bug, a wrong exit code. I found no wrong report, no panic and no slow case. The bug
and the six questions above are still open.

### What I tried
- Damaged files: 15,000 random edits of the example budget and night. Each gave a report or a
  one-line refusal. I also cut both at every byte, and only the cut in question 3 above lost data.
- All 127 combinations of seven kinds of mistake. They're reported in the order that NOTES.md gives.
- The example night at 53 capacities. Every row's marks agree with its `--at` tree.
- About 75 odd texts and command lines: no-break and zero-width spaces, UTF-16, terminal escapes,
  levels and labels such as `--` and `-h`, joined and shortened options, and nesting past the limit.
- Its surroundings: closed and non-blocking streams, input that stalls for a minute, a slow reader,
  signals while it reads or writes, a limit on file size, a terminal, and file names not in UTF-8.
- Other large shapes, none of which took 200 MB. With `--choose`, a day by the minute on 1,000
  services takes 4 s at 20 levels and 18 s at 100, and a week takes 6 s at 3. These take under a
  second: 10,000 levels, a name of 1 MB, and 200,000 siblings in orders meant to slow the sharing.

### Bugs
1. **Minor: `--help` exits with 101 if its output can't be written.**
   - Input: `tmp/main --help > /dev/full`, or `tmp/main --help >&-`.
   - Right answer: exit code 3, which README.md gives for output that can't be written, and which a
     report gets in both cases. It lists no 101.
   - What it did: `The program couldn't write its standard output.`, with exit code 101.

### For the owner to decide
These follow the written rules, but each could cost traffic on the night.

1. **A shortfall that no level can mend hides every smaller one from `--choose`.** Take this budget,
   and the lines `times: 1`, `s/a 1000` and `s/pay 900`.
   ```
   levels red
   service s {
     service a { ceiling 0  target 100% }
     service pay { ceiling 0  target 100%  override red { ceiling unlimited } }
   }
   ```
   It picks normal, where `pay` gets nothing, though red gives `pay` all 900 and costs nobody
   anything. The row says only `s/a short by 1,000`. Should the next largest shortfall break a tie?
2. **`--hold` can make a service miss a target that it would have met, and the row doesn't name it.**
   Add `service b { target 100% override red { ceiling 0 } }` after `a` above, with the lines
   `times: 1 2`, `s/a 0 900`, `s/b 0 900` and `s/pay 1 0`. At time 2, `--choose` gives `b` all 900.
   With `--hold 1` it gets nothing, and the marks are `held, s/a short by 900`. Should a hold end
   when it would add to any service's shortfall?
3. **`--choose` stays at a level that breaks guarantees, when another would keep its own.** Take this
   budget, a demand of 100 on each child, and `-c 100`.
   ```
   levels red
   service s {
     guarantee 200  override red { guarantee 100 }
     service a { guarantee 100  override red { guarantee 0 } }
     service pay { guarantee 100 }
   }
   ```
   It picks normal, marked `guarantee not met`, where red has no mark. A budget without targets
   always gets normal. Should `--choose` count guarantees, or warn that it has no targets to go by?
