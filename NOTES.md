# Notes

## Open questions
- **What does the partner's API look like?** SPEC.md doesn't say, so this project has to make one up.
- **How does the partner round?** Sites either round a count to the nearest step or cut it down.
- **What should the days show when figures contradict?** SPEC.md only says to report the figures.

## Rules that must always hold
1. A day gets a single number only when the published figures force it. More widely, a day's range
   never leaves out an answer that the figures allow.
2. A range is no wider than the figures make it, so a day that they force does get its number.
3. No day's reads are negative, and an episode has none before its release.
4. Figures that contradict one another are reported with their dates, and never averaged away.
5. Figures are only called contradictory if they really can't all be true.
6. A restated figure replaces the earlier one, and a missing figure is never taken for zero.
7. A rounded count stands for every number that could have been displayed that way.
