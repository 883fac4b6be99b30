# Notes

## Open questions about the spec
- **What is "on time"?** The spec names no time zone, and solvers fly. So a puzzle is due when its
  date has ended everywhere on Earth, at 12:00 UTC on the next day.
- **How are grace days earned?** One for every seven puzzles solved on time within a streak. The spec
  gives no cap, and a cap could swallow a grace day that has to be returned, so there is none.
- **Can a device's clock be trusted?** It has to be, since a finish counts however late it arrives.
  Someone who sets their clock back can therefore mend their own streak.
- **Do hints spoil a solve?** Not for the streak. A solve with hints is left out of usual times and of
  difficulty, and editors see how many there were.
- **What is a "usual time"?** The median of the solver's last eight comparable solves on that weekday,
  before the puzzle in question. It takes at least three.

## Rules that must always hold
1. A puzzle that I finished on time counts, however late it is uploaded.
2. A grace day that was spent on such a puzzle comes back, and no upload ever shortens my streak.
3. A puzzle that the editors withdraw never breaks my streak, or costs me anything that I earned.
4. Time that I spend on two devices at once is counted once.
5. My times are the same whatever order my devices upload in, and however often they repeat it.
6. Only I can see or change my play. Editors see totals, and only they change puzzles.
7. A puzzle's difficulty compares each solver with their own usual time for that weekday.
