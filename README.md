# Daily Puzzle Streaks

An HTTP service for a newspaper's puzzle desk. Apps post opens, pauses, hints and finishes from any
device, however late. The service merges them into solving times and streaks, and shows editors how
hard each puzzle was against its solvers' own usual times.

## Run it

    stet build
    EDITOR_NAME=chief EDITOR_PASSWORD='a long password' tmp/main

That account is the chief editor. `HOST`, `PORT` and `DATA` default to 127.0.0.1, 8080 and data/.
In another shell:

    api=127.0.0.1:8080 today=$(date -u +%F)
    token() { curl -s $api/$1 --json '{"name":"'$2'","password":"a long password"}' | sed 's/.*"token":"\([^"]*\)".*/\1/'; }
    chief="Authorization: Bearer $(token login chief)" ann="Authorization: Bearer $(token join ann)"

    curl -X PUT $api/puzzles/$today -H "$chief" --json '{"title":"Crossword"}'
    curl $api/events -H "$ann" --json '{"events":[
      {"puzzle":"'$today'","device":"phone", "kind":"open",  "at":"'$today'T00:00:00Z"},
      {"puzzle":"'$today'","device":"tablet","kind":"open",  "at":"'$today'T00:05:00Z"},
      {"puzzle":"'$today'","device":"phone", "kind":"pause", "at":"'$today'T00:10:00Z"},
      {"puzzle":"'$today'","device":"tablet","kind":"finish","at":"'$today'T00:12:00Z"}]}'
    curl $api/me/puzzles/$today -H "$ann"     # solving_ms is 720000: 12 minutes, and not 17
    curl $api/me/streak -H "$ann"             # current is 1
    curl $api/puzzles/$today/difficulty -H "$chief"

## Routes

| Who | Route | What it does |
|-|-|-|
| Anyone | `POST /join`, `POST /login` | Takes `name` and `password`, and returns a bearer `token` |
| Anyone | `GET /healthz` | Says whether the server is ready |
| Solver | `POST /logout`, `DELETE /me` | Ends the session, or deletes the account and its plays (send `password`) |
| Solver | `GET /puzzles?from=&limit=` | Released puzzles, newest first. Pass `next` as `from`. Editors also see future ones |
| Solver | `POST /events` | Merges up to 500 events. Returns the number `accepted`, and the index and reason of each one `refused` |
| Solver | `GET /me/streak` | The current and longest streaks, and the grace days in hand |
| Solver | `GET /me/history?before=&limit=` | Each puzzle as `solved`, `missed`, `pending` or `excused`, and where grace days went |
| Solver | `GET /me/puzzles/:date` | The solving time, hints, and the time as a percentage of the usual one |
| Solver | `GET /me/pace` | The best and usual times for each weekday. Monday is 1 |
| Editor | `PUT /puzzles/:date` | Publishes a puzzle with a `title`, or changes its title |
| Editor | `POST /puzzles/:date/withdraw` | Withdraws it, for good |
| Editor | `GET /puzzles/:date/difficulty` | Counts of solvers, and the median of their times as a percentage of their usual ones |
| Chief | `PUT`, `DELETE /editors/:name` | Appoints or dismisses an editor |

An app sends `open` whenever play starts or resumes, and ends each stretch with `pause` or `finish`.
Events may come in any order, and sending one again is harmless.

A puzzle is due at 12:00 UTC on the day after its date, when that date has ended everywhere. Every
seventh on-time solve in a streak earns a grace day, which is spent on the next miss. NOTES.md has
the finer rules.

## What's proved

- Recording a finish that was made before the deadline marks the play as on time, whenever it
  arrives, and no later event undoes that.
- A withdrawn puzzle is never a miss, and still counts for those who solved it on time.
- Turning a day into an on-time solve, or withdrawing its puzzle, never lowers the streak, the
  longest streak or the grace days in hand.
- When a missed day turns into a solve, it no longer costs a grace day. If the streak hadn't broken
  on or since that day, the solver has at least one more in hand.
- Adding up stretches of play counts each millisecond once, however they overlap.
- Only editors change puzzles, no withdrawal is undone, and a change touches only the plays of the
  solver it's made for. These are also checked on every write, and their proofs trust the store.

The compiler checks that a stored play can be opened in only three ways: for its signed-in owner, in
a change made for its owner, and for an editor's difficulty report.

## What's only tested

- Everything between those functions and HTTP: saving an upload with the right deadline, reading
  the calendar and the plays back, and the replies. Streaks are compared with a plain model.
- Turning events into stretches of play, and that their order and repeats make no difference.
- Usual times and difficulty, and that the report holds nothing but totals.
- Sign-in and roles, uploads at the same time, and crashes or disk faults during an upload.

test/run.stet runs the built server on ten years of puzzles. Measured by hand, a ten-year streak
takes 3 ms, and the difficulty of a puzzle with 20,000 solvers takes half a second.
