# Notes

## Open questions
- **What does the partner's API look like?** SPEC.md doesn't say, so the one in README.md is made up.
  It's public and has no pages. src/partner.stet makes the calls, and `History` in src/figures.stet
  is the shape of a reply.
- **How does the partner round?** Until the options say, a count may have been rounded either way at
  its last significant digit. That can widen ranges, and hide a contradiction that the real rule shows.
  No option allows for steps of 50 or 500, so a true 2,300 shown as 2.5K is called a contradiction.
- **Is a plain "0" really none?** It's taken as exact. But if the partner rounds small counts as it does
  12,300, "0" could stand for 40, and would force days to 0 or show a contradiction that isn't there.
  The alternative is an option that gives the smallest step that the partner rounds to.
- **What should the days show when figures contradict?** The program doesn't guess which is wrong. It
  sets aside all that it names, and marks the episode's days provisional. So one wild figure, such as
  a lifetime count of 0 a year in, disputes nearly all before it until the partner restates it.
- **Must every figure in any contradiction be named?** One that only contradicts several named figures
  together isn't, and is still used. Take weekly totals of 101 on day 1 and 0 on day 8, and lifetime
  counts of 55, 201 and 151 on days 1, 8 and 9. All but the 0 are named, and days 2 to 8 print as
  "0 (provisional)", though 101, 0 and 201 can't all be true. Naming every such figure would let one
  bad count dispute most of a history. The other alternative is to print no days for such an episode.
- **Does a figure always cover whole days, and in which time zone?** Whole days on the release date's
  calendar are assumed. If the partner shows today's figure so far, one that's published before 10:00
  UTC gets the whole episode refused, and a later one is taken for the full day, even if its own time
  says 04:00-08:00. Given the partner's zone, unfinished days could be left out instead.
- **Should a date in the future be refused?** The program never reads the clock. So a statement that's
  mistakenly published in 2071 outranks every real restatement, and one dated 2071 prints days up to it.
- **How long may a contradiction take?** The time to name its figures can grow with the square of the
  history's length: 11 s for ten years and 45 s for twenty, in the slowest case tried. Avoiding that
  would take a new search, with new proofs.

## Rules that must always hold
1. A day gets a single number only when the published figures force it. More widely, a day's range
   never leaves out an answer that the figures allow.
2. A range is no wider than the figures make it, so a day that they force does get its number.
3. No day's reads are negative, and an episode has none before its release.
4. Figures that contradict one another are reported with their dates, and never averaged away.
5. Figures are only called contradictory if they really can't all be true.
6. A restated figure replaces the earlier one, and a missing figure is never taken for zero.
7. A rounded count stands for every number that could have been displayed that way.

## Other rules
- Days are printed from the release to the date of the last figure. One that no figure covers is
  "0 or more".
- If statements of one date tie for the latest, they all stand, and may contradict each other.
  Times are compared to the microsecond.
- With `--rounding nearest`, a count that's exactly halfway may have gone either way.
- A negative seven-day total, or a figure that needs reads before the release, is a contradiction by
  itself.
- Not every contradictory combination is listed. Enough are that the figures left over agree with
  each other, and with any one named figure that isn't impossible by itself.
- A lifetime count is text: digits, with commas between thousands if it likes, and K, M or B in either
  case, which may follow a decimal fraction. A zero after the point is always a real digit, and a
  fraction can't be finer than one read. A count with commas can't begin with a zero, as 0,500K does.
- An episode is refused, with exit code 3, if its reply doesn't fit the API or is over 16 MiB (the HTTP
  library's limit), or if a figure that stands can't be read, doesn't fit in 64 bits, or was published
  before its day had ended in any time zone.
- Eight episodes are fetched at a time. A call that times out (30 s), can't connect, or gets a 429,
  502, 503 or 504 is tried up to four times. A Retry-After is obeyed, for about two minutes in all.
  Redirects aren't followed.
