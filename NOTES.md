# Notes

## Open questions about the spec
- **Which formula?** The spec names expected places and histograms, but no formula. We use an Elo
  system much like Codeforces', which README.md spells out. A judge with ratings of its own would
  need its formula put in src/rating.stet.
- **Which of two contests on one date comes first?** The one whose name sorts first, byte by byte,
  so that the order of a file never matters. That puts `round-10` before `round-9`.
- **Which ratings are "the changed ratings"?** We list each student whose latest rating changed.
- **What happens to a disqualified entry?** It's removed, as if the student had never entered, and
  those behind it move up. It isn't ranked last.

## Rules that must always hold
1. My rating is the one I'd get if every contest were replayed in date order on one thread, however
   many threads ran and however many corrections came before.
2. If I enter with the same rating as you and we tie, we get the same change.
3. Winning a contest never costs me rating, and coming last never earns me any.
4. A contest is recomputed only if its standings or an entrant's incoming rating changed.
5. A correction lists every rating that it changed, and no others.
6. A correction is saved whole or not at all, and never undoes another one.

## Other rules
