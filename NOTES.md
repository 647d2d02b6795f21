# Notes

## Rules that must always hold
1. What a service's children are admitted adds up exactly to what it's admitted, in whole requests.
2. No service is admitted more than its demand or its ceiling, and the whole tree is admitted no
   more than the capacity.
3. No request is turned away while there's capacity left and no ceiling stands in its way.
4. While the capacity covers the top guarantee, every service gets its guarantee, or all that it can
   use if that's less.
5. Spare capacity is shared by weight among the siblings that can use it. Fractions are rounded by
   largest remainder, and a tie goes to the service that's written first.
6. A budget is rejected if, at any level, children's guarantees add up to more than their parent's.
7. A time is divided by the limits of the level that was asked for or chosen, and by the demand that
   the forecast gives each path at that time. No line of the forecast is ignored, and neither a
   target nor another time changes the division at a level.
8. With `--choose`, held or not, no other level would give a time smaller shortfalls, compared from
   the largest down. Only a `held` row has a worse level than it needs, and holding never adds to
   any service's shortfall.
9. Once the report is written, the exit code is 4 exactly if it shows a shortfall.
10. With `--brief`, every time is in exactly one stretch, which has the level that the full schedule
    gives that time, and a peak with at least as much demand. The tree of the time that a mark names
    shows that shortfall or missed guarantee.

## Other rules
- Only the first mistake in the input is reported, and nothing is printed on standard output then.
  The checks come in this order: the command line, the budget's syntax, the level's name, the
  guarantees (mildest level first, and children before their parent), the forecast's lines, missing
  or excess demand (first time first), and then the label given to `--at`, or that the forecast has
  times for `--brief`. Each file's encoding and line breaks are checked before the rest of it.
- Services nest at most 100 deep. There's no limit on the number of levels or times, or on the
  length of a name. `--choose` keeps every level's tree in memory, and divides each time at each
  level.
- Each number, and the total demand at each time, is at most 9,223,372,036,854,775,807. A target and
  `--hold` are spelled like the other numbers, so `095%` and `1_000` are accepted.
- More capacity can give a service one request less, since that's how rounding by largest remainder
  works. With weights 6, 6 and 2, the third service gets 2 of 10 but 1 of 11.
- A child's ceiling may be above its parent's. Both hold.
- Names and labels are case-sensitive, and only siblings need different names.
- A parent is written before its children, so a row names it if their shortfalls tie.
- `times:` is a word of its own, so a space or a tab has to follow it.
- Files are UTF-8, with LF or CR LF line endings, and may begin with a byte-order mark. A file is
  rejected if a comment has another kind of line break inside it, such as a lone CR or U+2028, since
  what looks like the next line would be lost.
- `--level normal` is refused with `--choose`, and `--hold 0` without it, like any other value.
- `--hold` is accepted with a plain forecast, where there's nothing to hold.
- An option that's given twice is refused. The label after `--at`, or a file after `--`, is never
  taken for an option, whatever its name.
