# Notes

## Open questions
SPEC.md is silent on these. Each has the answer that the program uses today.

- **Do emergency levels build on each other?** Yes. They're listed from mildest to worst, and an
  override stays in force at the worse levels until one of them changes that setting. Otherwise a
  service that was shed at amber would come back at red.
- **What if there's less capacity than the guarantees need?** The run isn't refused, since that's a
  case worth planning for. What there is goes to siblings in proportion to their guarantees, and the
  report marks each guarantee that isn't met.
- **Does a parent have traffic of its own?** No. Its children's allocations have to add up exactly
  to its own, so only services without subservices have a forecast.
- **Does a bad guarantee at one level stop a run at another?** Yes, so that it's found before the
  emergency.
- **May more capacity give a service less?** Yes, by one request, since that's how rounding by
  largest remainder works. With weights 6, 6 and 2, the third service gets 2 of 10 but 1 of 11. A
  divisor method such as Webster's never does that, but can stray further from the exact shares.
- **Is there a limit on the number of levels, or the length of a name?** No. Time grows as levels
  times services, and memory as the longest path times services, which only matters with thousands
  of levels or names of thousands of letters. A limit would turn those files into a plain refusal.

## Rules that must always hold
1. What a service's children are admitted adds up exactly to what it's admitted, in whole requests.
2. No service is admitted more than its demand or its ceiling, and the whole tree is admitted no
   more than the capacity.
3. No request is turned away while there's capacity left and no ceiling stands in its way.
4. While the capacity covers the top guarantee, every service gets its guarantee, or all that it can
   use if that's less.
5. Spare capacity is shared by weight among the siblings that can use it. Fractions are rounded by
   largest remainder, and a tie goes to the service that's written first.
6. A budget is rejected if, at any level, children's guarantees add up to more than their parent's.
7. The numbers that are used are those of the level that was asked for.
8. A service's demand is the one that the forecast gives for its path, and no line is ignored.

## Other rules
- Only the first mistake in the input is reported, and nothing is printed on standard output then.
  The checks come in this order: the budget's syntax, the level's name, the guarantees (mildest level
  first, and children before their parent), the forecast's lines, and then missing or excess demand.
  Each file's encoding and line breaks are checked before the rest of it.
- Services nest at most 100 deep.
- Each number, and the total demand, is at most 9,223,372,036,854,775,807.
- A child's ceiling may be above its parent's. Both hold.
- A ceiling that's overridden to below the guarantee is rejected: the guarantee isn't lowered to fit.
- Names are case-sensitive, and only siblings need different ones.
- Files are UTF-8, with LF or CR LF line endings, and may begin with a byte-order mark. A file is
  rejected if a comment has another kind of line break inside it, such as a lone CR or U+2028, since
  what looks like the next line would be lost.
- An option that's given twice is refused.
