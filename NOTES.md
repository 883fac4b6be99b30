# Notes

## Rules that must always hold
1. A puzzle that I finished on time counts, however late it is uploaded. A finish is on time if it's
   dated before the deadline, or if it's accepted and its upload arrived before the deadline, however
   long it then waited. If it's well formed, it makes no difference what other events share its batch.
2. A grace day that was spent on such a puzzle comes back. No upload, appeal or decision ever lowers
   my streak, my longest streak or my grace days.
3. A puzzle that was ever withdrawn never breaks my streak, or costs me a grace day, even once it's
   restored, and even if that's before its release.
4. Time that I spend on two devices at once is counted once.
5. My times are the same whatever order my devices upload in, and however often they repeat it,
   within the quota of events below.
6. Only I can change my play. Editors see nothing of it beyond totals and my open appeal's entry in
   their queue, and only they change or restore puzzles. Other solvers see nothing of my play or my
   appeals.
7. A puzzle's difficulty compares each solver with their own usual time for that weekday.
8. No deadline takes back my longest streak, and a grace day that I'm shown covers my next miss.
   Only a puzzle that's published after I've solved the next day's can undo either.
9. No change to the store alters more than 25 plays, since everyone else's writes wait for it.
10. An incomplete time never goes into my pace or a difficulty's figure, and never costs me my streak.
    A play with an event that's dated before its puzzle's release always has an incomplete time.
11. The desk always has a chief, once it has had one.
12. A day of mine is pardoned only if I appealed it and an editor other than me granted that. A pardon
    is never taken back, and a decision is final, even if its editor is dismissed or leaves.
13. Once a puzzle is restored, my best and usual times are just what they'd be if it had never been
    withdrawn, and my solving times, hints and finishes are what they were.
14. My account is deleted only by a request that has my password.

## Other rules
These are the ones that neither SPEC.md nor README.md gives.

### Uploads
- An event whose puzzle is unknown or unreleased is refused as `unknown_puzzle`, and may be sent again
  later.
- An event is refused as `malformed`, with a `message`, if it isn't an object or has a field that's
  missing, invalid, unknown or repeated. Indexes count every event sent, and refusals are in their order.
- A body is refused whole only if it's over 256 KiB (413), or isn't an object in valid JSON and UTF-8
  that holds just a list of at most 500 `events`, malformed ones included (400).
- A full play refuses new events as `too_many_events`, apart from a finish, which always takes effect.
- A batch for more than 25 puzzles is saved in pieces, so after a 5xx or no reply, part of it may be
  saved, and the app sends it all again. `POST /events` ignores an `idempotency-key`.
- A solver's uploads take turns. One that has waited 20 s for the others gets 429 and saves nothing,
  so sending it again is a new arrival.
- If the server's clock is set back while an upload waits, the time of its save counts as its arrival
  when that's earlier.

### Times
- Times go by whole milliseconds, and so does the second that's allowed between a pause and a finish.
- `finished_at` is the finish that ended the solve, or if there's none, the earliest from before the
  release. A play that filled up under an earlier version kept only the earliest of the finishes that
  came after, so if that one is misdated, the app has to send the right one again.
- An open and a pause that cancel out still count toward a full play, and as a wrong clock if
  they're dated before the release.
- An open that isn't canceled out comes first among its device's events of one millisecond. So if it
  ties with a finish, a stretch that was running has lost its pause, and is left out for good.

### Streaks
- A date with no puzzle doesn't break a streak. Nor does a puzzle that was published after its date
  ended in UTC, though an on-time solve of it counts. One that's published any earlier can.
- A grace day keeps a streak alive but doesn't lengthen it, and there's no cap on them. A break resets
  the progress toward the next one. A returned grace day goes at once to the next miss that had none.
- Solves on both sides of a pending puzzle make one run only if a grace day would cover it. Otherwise
  the streak is the longer run until that puzzle is settled, and the later solves' grace waits too.
- Hints don't affect a streak.

### Pace and difficulty
- A solve is comparable if its time is complete and above zero, and it had no hints. It may be late.
- A usual time is the median of the solver's last eight comparable solves on that weekday, before the
  puzzle in question. It takes at least three.
- A difficulty's counts always show, including that of the solves that had hints. Its
  `percent_of_usual` is null until `compared` is at least three. It's a median, so it can still equal
  one solver's percentage, without saying whose.

### Withdrawals and restorations
- An on-time solve of a withdrawn puzzle counts toward a streak, and editors still see its difficulty.
- Any editor may restore a withdrawn puzzle at any time, and it may then be withdrawn again. Restoring
  one that isn't withdrawn changes nothing, and a new title restores nothing.
- A restored puzzle's `can_break_streak` stays false. Unless it's solved on time or was pardoned, its
  day is `excused`, even before its deadline, so it can't be appealed and reopens no moot appeal.

### Appeals
- An appeal covers the days that are `missed` when it's made, even if they cost a grace day, and its
  dates never change. A solver has one open appeal at most, and may appeal a declined day again. The
  refusals are 400, then 409 `appeal_open`, then 409 `nothing_missed`.
- An open appeal is `moot`, for good, as soon as each of its days is solved or withdrawn. Setting the
  server's clock back neither settles an appeal nor undoes a pardon.
- A pardoned day counts as an excused one does, and its grace day comes back. It shows as `solved`
  after an on-time finish, or else as `excused` while its puzzle is withdrawn. A pardon changes no
  play, pace or difficulty, and nobody else's streak.
- A decision's refusals are 403 for a solver, 400 for its answer, 404, 403 for the editor's own
  appeal, and then 409 `not_open`. An editor's own appeal is in their queue, but waits for another.
  The service can't tell if two accounts are one person.
- The reply to a decision has all of the appeal's dates, including any that have left its entry.

### Accounts and sizes
- Anyone may join, at 600 accounts an hour from one address. Each can store about 80 KB for each
  puzzle, and has one vote in its difficulty. No password can be changed or reset.
- A session lasts 30 days. An app that was offline for longer logs in again before it uploads.
  A solver's 21st session ends the one that was used least recently.
- `DELETE /me` with a wrong or missing password gets 403 `bad_password`, however recent the login.
  After five wrong ones, a member gets one try every 30 s, and a sooner one waits or gets 429.
- A leaver's appeals are unknown at once, even to a decision that's repeated under its
  `idempotency-key`. They and the pardons are deleted with the plays. The reply that was kept for such
  a repeat expires within a day.
- A device's name has up to 64 bytes, a title 200 characters, a note or an answer 500, and a page
  400 entries.
