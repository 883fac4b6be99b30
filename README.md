# Daily Puzzle Streaks

An HTTP service for a newspaper's puzzle desk. Apps post opens, pauses, hints and finishes from any
device, however late. The service merges them into solving times and streaks, and shows editors how
hard each puzzle was against its solvers' own usual times. A solver can appeal a missed day, and
an editor can pardon it.

## Run it

    stet build
    EDITOR_NAME=chief EDITOR_PASSWORD='a long password' tmp/main

That account is the chief editor. It's made once, so a later `EDITOR_PASSWORD` changes nothing. To
add another chief, restart with a new `EDITOR_NAME`. While there's no other, a chief's `DELETE /me`
gets 403.

`HOST`, `PORT` and `DATA` default to 127.0.0.1, 8080 and data/. In another shell:

    api=127.0.0.1:8080 today=$(date -u +%F)
    token() { curl -s $api/$1 --json '{"name":"'$2'","password":"a long password"}' | sed 's/.*"token":"\([^"]*\)".*/\1/'; }
    chief="Authorization: Bearer $(token login chief)" ann="Authorization: Bearer $(token join ann)"

    curl -X PUT $api/puzzles/$today -H "$chief" --json '{"title":"Crossword"}'
    curl $api/events -H "$ann" --json '{"events":[
      {"puzzle":"'$today'","device":"phone", "kind":"open",  "at":"'$today'T00:00:00Z"},
      {"puzzle":"'$today'","device":"tablet","kind":"open",  "at":"'$today'T00:05:00Z"},
      {"puzzle":"'$today'","device":"phone", "kind":"pause", "at":"'$today'T00:10:00Z"},
      {"puzzle":"'$today'","device":"tablet","kind":"finish","at":"'$today'T00:12:00Z"}]}'
    curl $api/me/puzzles/$today -H "$ann"     # solving_ms is 720000: 12 minutes, and not 17
    curl $api/me/streak -H "$ann"             # current is 1
    curl $api/puzzles/$today/difficulty -H "$chief"

## Routes

| Who | Route | What it does |
|-|-|-|
| Anyone | `POST /join`, `POST /login` | Takes `name` and `password`, and returns a bearer `token` |
| Anyone | `GET /healthz` | Says whether the server is ready |
| Solver | `POST /logout`, `DELETE /me` | Ends the session, or deletes the account with its plays and appeals, which always takes the `password` |
| Solver | `GET /puzzles?from=&limit=` | Released puzzles, newest first. Pass `next` as `from`. Editors also see future ones |
| Solver | `POST /events` | Merges up to 500 events. Returns the number `accepted`, and the index and reason of each one `refused` |
| Solver | `GET /me/streak` | The current and longest streaks, and the grace days in hand |
| Solver | `GET /me/history?before=&limit=` | Each puzzle as `solved`, `missed`, `pending`, `excused` or `pardoned`, and where grace days went |
| Solver | `GET /me/puzzles/:date` | The solving time, hints, and the time as a percentage of the usual one |
| Solver | `GET /me/pace` | The best and usual times for each weekday. Monday is 1 |
| Solver | `POST /me/appeals` | Appeals the missed days from `first` to `last`, a range of 1 to 14 days, with a `note` |
| Solver | `GET /me/appeals?from=&limit=` | Their appeals, newest first, each `open`, `granted`, `declined` or `moot` |
| Editor | `PUT /puzzles/:date` | Publishes a puzzle with a `title`, or changes its title |
| Editor | `POST /puzzles/:date/withdraw` | Withdraws it, which excuses its day and takes its solves out of best and usual times |
| Editor | `POST /puzzles/:date/restore` | Undoes a withdrawal, so its solves count again. Its day stays excused |
| Editor | `GET /puzzles/:date/difficulty` | Counts of solvers, and the median of their times as a percentage of their usual ones, once three can be compared |
| Editor | `GET /appeals?from=&limit=` | The open appeals, oldest first, each with its days that are still missed, the solver's streak with and without a grant, and their days pardoned |
| Editor | `POST /appeals/:id/grant`, `POST /appeals/:id/decline` | Decides someone else's appeal, for good, with an `answer` |
| Chief | `PUT`, `DELETE /editors/:name` | Appoints or dismisses an editor |

An app sends `open` whenever play starts or resumes, and ends each stretch with `pause` or `finish`.
Events may come in any order, and sending one again is harmless. A malformed event is refused by
itself, with a `message` that says what's wrong, and the rest of its batch is merged.

A puzzle is due at 12:00 UTC on the day after its date, when that date has ended everywhere. Every
seventh on-time solve in a streak earns a grace day, which is spent on the next miss. NOTES.md has
the finer rules.

A finish is on time if it's dated before the deadline, or if the last of its upload's body arrives
before it, however long it then waits to be saved. The server reads up to three uploads and sign-ins
at once for each MiB of its memory limit. Any more wait unread for up to 30 s, and arrive only when
they're read. That can only cost a finish that's dated after the deadline.

An event dated before its puzzle's release, at 10:00 UTC on the day before its date, can't be right.
It's accepted, and such a finish is on time, but it adds no time and leaves the play's time
incomplete. **Any other clock is trusted.** One that's wrong but stays after the release can still give
a false time or make a finish late, and a solver who sets theirs back can mend their own streak.

A time is incomplete while an open or a pause is missing. It then goes into no pace or difficulty
figure, but costs no streak. The events can't always tell what happened, so these rules have limits:

- **A device's first event at or after the end of the solve** makes the time incomplete if it's a
  pause, hint or finish that's missing its open. So a stray pause on another device, even days later,
  takes a true time out of the pace. Lost events that leave no such sign go unnoticed: a whole
  stretch's, or a pause and the open after it.
- **An open and a pause in one millisecond** on one device cancel out, as if neither had been sent.
  So if a phone dies in a stretch, and its next event after such a pair is a pause, hint or finish,
  the whole gap counts as play, and the time may be marked complete.
- **A finish at most one second after its own device's pause** needs no open, and the time between
  them adds nothing. So a lost open in that second goes unnoticed. An app that takes any longer, or
  finishes from another device, gets an incomplete time unless it sends an open first.

Times are worked out on each request, so these rules go for plays that were stored before them too.

A restored puzzle's solves count toward best and usual times again, including those uploaded while it
was withdrawn. **It still can't break a streak,** since solvers may have skipped it, so its
`can_break_streak` stays false. That holds even if it's restored before its release.

A difficulty has no figure until three solvers are compared. It's a median, so it can still equal one
solver's percentage, without saying whose.

A solver has one open appeal at a time. Granting it pardons its days that are still missed, which then
keep the streak alive as excused days do. If finishes or withdrawals leave none of its days missed, it
becomes `moot` by itself. An editor can't decide their own, but the service can't tell if two accounts
are one person.

## What's proved

The numbers are those of the rules in NOTES.md. Every proof about saved data trusts the store, and
none says anything of a call that panics. They stop short of HTTP: signing in, reading a request,
passing it to the proved function, and putting that function's answer into the reply are only tested.
A solver's *play* is all that they did with one puzzle, on any device.

**Every change to the saved data**, by any route or job (src/state.stet, src/checks/play_checks.stet,
src/checks/appeal_checks.stet). These are also checked on every write.

- Only editors change or restore puzzles, and a change touches only the plays of the solver it's made
  for (6).
- A withdrawal stays on record even after a restoration, so that day can never be missed (3).
- A puzzle is saved with the time at which it was really published, and that never changes.
- A play belongs to a real puzzle, and never loses an event. Neither its earliest finish nor the end
  of its solve moves later. Once it's on time, it stays so (1, 2).
- A play is on time if one of its finishes is dated before the deadline, or is saved before it (1).
  Any other becomes on time only with a finish, and an arrival on record that's before the deadline.
- A play is deleted only after its solver has left. The job that deletes them checks that each time.
- Only its solver makes an appeal, and its dates and note never change. Only an editor who isn't its
  solver decides it, and once it's saved as decided or moot it stays as it is (12).
- A day is pardoned only in the change that grants its solver's appeal of that day. An appeal or a
  pardon is deleted only after its solver has left (12).

**Leaving** (src/main.stet)

- No route or job deletes an account unless the server library has confirmed that account's password
  in the same request (14). That the password it's given is the request's, that a wrong or missing one
  gets 403, and that the right one works are only tested.

**Uploads** (src/uploads.stet, src/merging.stet). These are about well-formed events. Setting malformed ones aside is
only tested. So are cutting a batch for more than 25 puzzles into pieces, and joining the pieces'
replies into one receipt.

- Each event is saved in its sender's play of its puzzle, or else the receipt refuses it. A finish
  that a full play has no room for still takes effect. A play gains no event that wasn't sent for it.
- A finish that isn't refused is on time if its upload arrived before the deadline, whenever it's
  saved (1). Noting the right moment of arrival, and using it for every piece, are only tested.
- An event is refused only if its puzzle is unknown or unreleased, or if it isn't a finish and its
  play is full.
- An upload that never gets its turn is never told that it was accepted. That it gets 429 after 20 s
  is only tested.

**Streaks** (src/calendar.stet, src/proofs/streak_spec.stet, src/proofs/streak_promises.stet)

- A solver's history has each released puzzle in order, rightly marked as solved, missed, pending,
  excused or pardoned. Their streak, longest streak and grace days follow from it. Its pages, and the
  number of solves until the next grace day, are only tested.
- Once a finish that's dated or arrived before the deadline is saved, however late, that day is solved
  and costs no grace day. If it had cost one, and the streak hasn't broken since, the solver has at
  least one more in hand (1, 2).
- No upload and no withdrawal lowers anyone's streak, longest streak or grace days in hand. A
  withdrawn puzzle is nobody's miss, and costs nobody a grace day (2, 3).
- When the oldest pending puzzle becomes a miss, the longest streak stands. If the solver had a grace
  day, just that one is spent and the streak is unchanged (8). That pending puzzles become misses one
  by one, oldest first, is only tested.

**Appeals** (src/appeals.stet, src/queue.stet, src/proofs/streak_promises.stet)

- An appeal that's taken covers just the days of its range that are missed. Which appeals are refused
  is only tested, and the store checks on every write that a solver has only one open.
- An undecided appeal is open just while one of its days is still missed, and is otherwise moot.
- Another editor can decide any open appeal, and no other. A grant pardons just its days that are
  still missed, and a decline pardons none. Neither changes a play, a puzzle or anyone else's streak.
  Saving a decline, saving the editor's answer, finding an appeal by its id, and treating a leaver's
  as unknown are only tested.
- No appeal and no decision lowers anyone's streak, longest streak or grace days in hand (2).
- Only an open appeal has an entry in the queue, which lists just its days that are still missed (6).
  Its `streak` is the solver's, and `streak_if_granted` is the one that a grant then gives them. The
  entry's other fields, and the queue's order and pages, are only tested.

**Times** (src/spans.stet, src/timing.stet)

- Stretches of play that overlap are counted once. A finished solve's time is never more than the
  time from its first event to its end, leaving out events dated before the release (4). Turning
  events into stretches and counting hints are only tested.
- A solve ends at the earliest finish dated at or after the release. A play that's full, or has an
  event dated before the release, has an incomplete time. That time goes into no pace or difficulty
  (10), though the solver is still in the difficulty's counts of starts and finishes. The rest of
  deciding whether a time is complete is only tested.
- No incomplete time, whatever made it so, goes into a best or usual time or a difficulty's figure. A
  streak goes by whether each finish was on time, and never by its solving time (10).
- Recording the same events in any order, with any repeats, gives the same finish and the same
  answer to whether it's on time, if they arrive at the same moment. Unless the play fills up, it
  gives the same time, hints and completeness too (5). That this holds across separate uploads
  is only tested.

**Usual times and difficulty** (src/pace.stet, src/difficulty.stet)

- A usual time is a median of the solver's own last eight comparable solves on that weekday, without
  withdrawn puzzles, and takes at least three (7). That a puzzle is compared only with earlier ones is
  only tested, and so is which value is taken between the middle two.
- A solver adds at most one figure to a difficulty: their comparable time as a percentage of their
  own usual one. The difficulty is a median of those if there are three, and has no figure until
  then (6, 7). Finding the puzzle's solvers and their plays of it, and the counts of starts, finishes
  and hints, are only tested.

**Restorations** (src/desk.stet, src/proofs/restoration_promises.stet)

- A restoration changes just its own puzzle, which keeps its title and isn't withdrawn afterward. It
  changes nothing if that puzzle wasn't withdrawn, and is refused only if there's none.
- Each solver's best and usual times, and their plays' percentages, are then what the same saved plays
  would give if the puzzle had never been withdrawn (13). That uploads during a withdrawal save the
  same plays, and that a difficulty's totals come back too, are only tested.
- It changes nobody's solving times, hints or finishes (13).
- Everyone's streak, longest streak, grace days and appeals are what they'd be if the puzzle had stayed
  withdrawn, then and later. It's nobody's miss, and costs nobody a grace day (3).

**Privacy** (src/proofs/privacy_promises.stet)

- Adding, changing or deleting another solver's play, appeal or pardon makes no difference to a
  solver's play, streak, history or pace, including whether there's a 404, or to how any one of their
  appeals is shown (6). That trusts each handler to pass the real caller, and says nothing of how
  long a reply takes. Listing the appeals in pages, and every other route's replies, are only tested.
- The compiler checks that a stored play or appeal can be opened only for its signed-in owner, in a
  change made for its owner, by the store's rules, and for an editor's difficulty report, queue entry
  or decision. That doesn't cover pardons, or who has played which puzzle or appealed, all of which any
  module can read.
- That editors see nothing of a solver's play beyond totals and an open appeal's entry (6) is only
  tested, apart from what's said above of a difficulty's figure and an entry's days.

## What's only tested

Besides what's named above:

- The server's replies are compared with a plain model (src/model.tests): streaks and histories with
  gaps and puzzles published early or late, times with lost, tied, shuffled, repeated and
  misdated events, usual times and difficulty over twelve weeks, and appeals and the queue among
  finishes, withdrawals and decisions. Streaks, usual times and appeals are tried with restorations.
- A complete time is the real one whichever opens are lost, in plays whose stretches and rests take a
  minute or more. An open and a pause in one millisecond change no time, and a pause up to a second
  before the finish leaves a time complete.
- Two runs that differ in one solver's play, or in their appeals and pardons, give another solver the
  same replies from every route.
  An editor gets the same replies whichever of two like solvers played, when, and on what device,
  and however fast they were while only two are compared. An open appeal shows an editor no
  solving time, device or other day's finish, and a declined or moot one shows nothing of later play.
  The access test can't judge `/me/streak` and `/me/pace`, and says so. These two runs cover them.
- That a change alters at most 25 plays (9), and that a chief's change leaves the desk a chief (11),
  aren't proved, but are checked on every write.
- Finishes that arrive on either side of the deadline, with a slow disk, a slow body, a long batch or
  other uploads ahead of them.
- Sign-in and roles, uploads, appeals, decisions or restorations at the same time, two chiefs leaving
  at once, and crashes or disk faults during an upload, a grant or a restoration.

test/run.stet runs the built server on ten years of puzzles, and checks that a finish doesn't wait
for another solver's heaviest uploads. Measured by hand, a ten-year streak takes 3 ms, and the
difficulty of a puzzle with 20,000 solvers takes half a second. Each entry in the queue costs as
much as its solver's streak, so a page of 400 ten-year solvers takes about a second. A real clock gives
a new server no missed day, so the largest pages of appeals are tested on the simulated one.
