# Notes

## Open questions
- **What does the partner's API look like?** SPEC.md doesn't say, so the one in README.md is made up.
  It's public and has no pages. src/partner.stet makes the calls, and `History` in src/figures.stet
  is the shape of a reply.
- **How does the partner round?** Until the options say, a count may have been rounded either way at
  its last significant digit. That can widen ranges, and hide a contradiction that the real rule shows.
- **Is a plain "0" really none?** It's taken as exact. But if the partner rounds small counts as it does
  12,300, "0" could stand for 40, and would force days to 0 or show a contradiction that isn't there.
- **What should the days show when figures contradict?** The program doesn't guess which is wrong. It
  sets aside all that it names, and marks the episode's days provisional. So one wild figure, such as
  a lifetime count of 0 a year in, disputes nearly all before it until the partner restates it.
- **Does a figure always cover whole days, on the release date's calendar?** That's assumed.

## Rules that must always hold
1. A day gets a single number only when the published figures force it. More widely, a day's range
   never leaves out an answer that the figures allow.
2. A range is no wider than the figures make it, so a day that they force does get its number.
3. No day's reads are negative, and an episode has none before its release.
4. Figures that contradict one another are reported with their dates, and never averaged away.
5. Figures are only called contradictory if they really can't all be true.
6. A restated figure replaces the earlier one, and a missing figure is never taken for zero.
7. A rounded count stands for every number that could have been displayed that way.

## Other rules
- Days are printed from the release to the date of the last figure. One that no figure covers is
  "0 or more".
- If statements of one date tie for the latest, they all stand, and may contradict each other.
- A negative seven-day total, or a figure that needs reads before the release, is a contradiction by
  itself.
- Not every contradictory combination is listed. Enough are that the figures left over agree with
  each other, and with any one named figure that isn't impossible by itself.
- A lifetime count is text: digits, with commas between thousands if it likes, and K, M or B in either
  case, which may follow a decimal fraction. A zero after the point is always a real digit, and a
  fraction can't be finer than one read. A count with commas can't begin with a zero, as 0,500K does.
- An episode is refused, with exit code 3, if its reply doesn't fit the API or is over 16 MiB (the HTTP
  library's limit), or if a figure that stands can't be read, doesn't fit in 64 bits, or was published
  before its day had ended in any time zone.
- Eight episodes are fetched at a time. A call that times out (30 s), can't connect, or gets a 429,
  502, 503 or 504 is tried up to four times.
