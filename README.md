# Daily Puzzle Streaks

This is an HTTP service for a newspaper's puzzle desk. Solvers' apps send it opens, pauses, hints and
finishes from any device, even after days offline. It merges them into solving times and streaks, and
shows editors how hard each puzzle was against its solvers' own usual times. A solver can appeal a
missed day, and an editor can pardon it.

## Run it

    stet build
    EDITOR_NAME=chief EDITOR_PASSWORD='a long password' tmp/main

The server listens on 127.0.0.1:8080 and keeps its data in data/, unless you set `HOST`, `PORT` or
`DATA`. It makes that account the chief editor. It does so only once, so a later `EDITOR_PASSWORD`
changes nothing. To add another chief, restart with a new `EDITOR_NAME`.

In another shell, publish today's puzzle, and have Ann solve it on two devices at once:

    api=127.0.0.1:8080 today=$(date -u +%F)
    call() { curl -s -w '\n' "$api$@"; }
    token() { call /$1 --json '{"name":"'$2'","password":"a long password"}' | sed 's/.*"token":"\([^"]*\)".*/\1/'; }
    chief="Authorization: Bearer $(token login chief)" ann="Authorization: Bearer $(token join ann)"

    call /puzzles/$today -X PUT -H "$chief" --json '{"title":"Crossword"}' > /dev/null
    call /events -H "$ann" --json '{"events":[
      {"puzzle":"'$today'","device":"phone", "kind":"open",  "at":"'$today'T00:00:00Z"},
      {"puzzle":"'$today'","device":"tablet","kind":"open",  "at":"'$today'T00:05:00Z"},
      {"puzzle":"'$today'","device":"phone", "kind":"pause", "at":"'$today'T00:10:00Z"},
      {"puzzle":"'$today'","device":"tablet","kind":"finish","at":"'$today'T00:12:00Z"}]}'
    call /me/puzzles/$today -H "$ann"
    call /me/streak -H "$ann"

That prints these lines, with today's date. Ann's time is 12 minutes and not 17, because the five
minutes in which she used both devices count once.

    {"accepted":4,"refused":[]}
    {"date":"2027-01-09","finished_at":"2027-01-09T00:12:00.000Z","is_on_time":true,"solving_ms":720000,"is_time_complete":true,"hints":0,"usual_ms":null,"percent_of_usual":null}
    {"current":1,"longest":1,"grace_days":0,"solves_until_grace_day":6}

## Routes

| Who | Route | What it does |
|-|-|-|
| Anyone | `POST /join`, `POST /login` | Takes `name` and `password`, and returns a bearer `token` |
| Anyone | `GET /healthz` | Says whether the server is ready |
| Solver | `POST /logout` | Ends this session |
| Solver | `DELETE /me` | Takes the `password`, and deletes the account with its plays and appeals. The only chief gets 403 |
| Solver | `GET /puzzles?from=&limit=` | Lists released puzzles, newest first. Pass `next` as `from`. Editors also see future ones |
| Solver | `POST /events` | Merges up to 500 events. Returns the number `accepted`, and the index and reason of each one `refused` |
| Solver | `GET /me/streak` | Shows the current and longest streaks, and the grace days in hand |
| Solver | `GET /me/history?before=&limit=` | Shows each puzzle as `solved`, `missed`, `pending`, `excused` or `pardoned`, and where grace days went |
| Solver | `GET /me/puzzles/:date` | Shows the solving time, the hints, and the time as a percentage of the usual one |
| Solver | `GET /me/pace` | Shows the best and usual times for each weekday. Monday is 1 |
| Solver | `POST /me/appeals` | Appeals the missed days from `first` to `last`, a range of 1 to 14 days, with a `note` |
| Solver | `GET /me/appeals?from=&limit=` | Lists their appeals, newest first, each `open`, `granted`, `declined` or `moot` |
| Editor | `PUT /puzzles/:date` | Publishes a puzzle with a `title`, or changes its title |
| Editor | `POST /puzzles/:date/withdraw` | Withdraws it, which excuses its day and takes its solves out of best and usual times |
| Editor | `POST /puzzles/:date/restore` | Undoes a withdrawal, so its solves count again. Its day stays excused, since solvers may have skipped it |
| Editor | `GET /puzzles/:date/difficulty` | Counts its solvers, and gives the median of their times as a percentage of their usual ones |
| Editor | `GET /appeals?from=&limit=` | Lists the open appeals, oldest first, each with its days that are still missed, the solver's streak with and without a grant, and their days pardoned |
| Editor | `POST /appeals/:id/grant`, `POST /appeals/:id/decline` | Decides someone else's appeal, for good, with an `answer` |
| Chief | `PUT`, `DELETE /editors/:name` | Appoints or dismisses an editor |

An app sends `open` whenever play starts or resumes, and ends each stretch with `pause` or `finish`.
Events may come in any order, and sending one again is harmless. All that one solver did with one
puzzle is called a *play*, and it's full once it has 1,000 events.

## Deadlines and clocks

A puzzle is released at 10:00 UTC on the day before its date, when that date first begins anywhere.
It's due at 12:00 UTC on the day after, when the date has ended everywhere. Every seventh on-time solve
in a streak earns a grace day, which is spent on the next miss. NOTES.md has the finer rules.

A finish is on time if it's dated before the deadline, or if its upload arrives before it. An upload
arrives when the last of its body does, unless the server is too full to read it. The server reads
about three uploads and sign-ins at once for each MiB of its memory limit. Any more wait for up to 30 s,
and **arrive only when they're read.** That can only cost a finish that's dated after the deadline.

An event that's dated before its puzzle's release can't be right. It's accepted, so such a finish is on
time and such a hint counts, but it neither starts nor ends a stretch or the solve, and it leaves the
time incomplete. **Any other clock is trusted.** A wrong one can still give a false time or make a
finish late, and a solver who sets theirs back can mend their own streak.

## Incomplete times

The earliest finish on any device ends the solve, and later time and hints aren't counted. A stretch
that's missing its open adds no time, and one that's missing its pause counts only up to its last hint.
Until that event arrives, `is_time_complete` is false, and the time goes into no pace or difficulty
figure. It costs no streak. The events can't always tell what happened, so three rules have limits:

- **A device's first event at or after the end of the solve** makes the time incomplete if it's a
  pause, hint or finish that's missing its open. Its later events don't matter. So a stray pause on
  another device, even days later, takes a true time out of the pace. Lost events that leave no such
  sign go unnoticed, such as a whole stretch's, or a pause and the open after it.
- **An open and a pause in one millisecond** on one device cancel out, as if neither had been sent.
  So if a phone dies in a stretch, and its next event after such a pair is a pause, hint or finish,
  the whole gap counts as play, and the time may be marked complete.
- **A finish at most one second after its own device's pause** needs no open, and the time between
  them adds nothing. So a lost open in that second goes unnoticed. A hint isn't let off in this way,
  and a pause that was canceled out doesn't count. An app that takes any longer, or finishes from
  another device, gets an incomplete time unless it sends an open first.

## What's proved, and what's only tested

`stet prove` checks the proofs, and `stet test --scripts` runs the tests. The numbers below are
those of the rules in NOTES.md. The proofs trust the store, and say nothing of a call that panics.
They stop short of HTTP, so signing in, reading a request, passing on the right caller and writing
the reply are only tested. So are the order of a list and its pages.

**Saved data.** It's proved, and also checked on every write, that only editors change puzzles and
that a change alters only its own solver's plays (6). A puzzle is never backdated, and its
withdrawal stays on record (3). Until its solver leaves, a play never loses an event or stops being
on time. Only an editor other than its solver decides an appeal, a decision is final, and a pardon
comes only from a grant (12). That a change alters at most 25 plays (9), and that the desk keeps a
chief (11), are checked on every write, but aren't proved.

**Accounts.** It's proved that no account is deleted unless the server library has confirmed its
password in the same request (14). That this is the password which the request sent is only tested.

**Uploads.** It's proved that each well-formed event takes effect or is refused. It's refused only
if its puzzle is unknown or unreleased, or if its play is full and it isn't a finish. Setting
malformed events aside, cutting a large batch into pieces and noting when it arrived are only
tested.

**Streaks.** It's proved that a solver's streak and grace days follow from their saved plays, the
puzzles and their pardons. An on-time finish solves its day however late it's saved, and that day
then costs no grace day (1). If it had cost one, and the streak hasn't broken since, the solver has
it back (2). No upload, withdrawal, appeal or decision lowers anyone's streak, longest streak or
grace days, and a withdrawn or restored puzzle is nobody's miss (2, 3). When the oldest pending
puzzle becomes a miss, the longest streak stands, and a grace day in hand covers it (8). That
puzzles fall due in that order, and the count of solves until the next grace day, are only tested.

**Times.** It's proved that stretches which overlap are counted once (4), and that a play has an
incomplete time if it's full, or has an event from before the release (10). The order and repeats of
events that arrive together make no difference to a play's finish, or to its time unless it's full
(5). That this holds across separate uploads is only tested. So are turning events into stretches,
counting hints, and the rest of deciding whether a time is complete, which includes the three rules
above.

**Pace and difficulty.** It's proved that a usual time is a median of the solver's own recent solves
on that weekday, and that a difficulty's figure is a median of at least three percentages of such
times (7). No incomplete time goes into either (10). A restoration gives a solver the best and usual
times that their saved plays would give had the puzzle never been withdrawn, and changes none of
their solving times (13). Comparing a puzzle only with earlier ones, finding its solvers and
counting them are only tested, and so is that uploads during a withdrawal save the same plays.

**Appeals.** It's proved that an appeal covers just the missed days in its range, and is open until
it's decided or none of them is missed. A grant pardons just those that are still missed, and gives
the streak that the queue foretold. Which appeals are refused, and saving a decline or an answer,
are only tested.

**Privacy.** It's proved that another solver's plays, appeals and pardons make no difference to what
a solver is shown of their own play, streak, history, pace or any one appeal (6). That says nothing
of how long a reply takes. That editors see only totals and open appeals is only tested, by running
the server twice with different play and comparing the replies.

The tests also compare the server with a plain model, send requests at the same time, and crash it
or break its disk as it saves. test/run.stet runs the built server on ten years of puzzles.
