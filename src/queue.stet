// The editors' queue of open appeals, and what an appeal lets them see of its solver's play.
import json { Json }
import system
import time
import server/http { Request, Staff }
import server/verbs { Verbs }
import ./access { Solver }
import ./appeal { Appeal }
import ./appeals
import ./calendar
import ./desk { Paging }
import ./puzzle
import ./state { database, State }
import ./streak

pub fn add_routes(edit router: http.Router<Text>) {
  // This reads all the plays of each solver on the page.
  router.with(http.Options { cpu: 60s, time_limit: 60s }, group => group.read("GET /appeals", list))
}

pub data MissedDay { date: time.Date, was_started: Bool, finished_at: Moment? }
pub MissedDay is Json { writes_null = true }

pub data Entry is Json {
  id: Text,
  solver: Text,
  note: Text,
  made_at: Moment,
  days: List<MissedDay>,
  streak: Int,
  streak_if_granted: Int,
  days_pardoned: Int,
}

data QueuePage { appeals: List<Entry>, next: Text? }
QueuePage is Json { writes_null = true }

// Oldest first. A leaver's appeal is left out at once, though it may take a while to delete it.
fn list(editor: Staff<Text>, request: Request, wanted: Paging) -> QueuePage {
  (everyone, now) = (database.members(), Clock.now())
  database.read(request, state => {
    rows = state.appeals.all_by(it => it.queue)
    page = rows.page(wanted.from, wanted.limit, max_bytes: system.no_limit, (key, _) => {
      member = try everyone.get(key.0)
      access.entry_for(editor, state, key, member.name, now)
    })

    QueuePage { appeals: page.items, next: page.next }
  })
}

pub fn entry(state: State, solver: Solver, id: Str, name: Str, now: Moment) -> Entry? {
  // Only an open appeal has an entry.
  claim if access.saved_appeal(state, solver.id(), id) is some(made)
      and appeals.is_open(state, solver.id(), made) {
    result is some(shown) and is_entry_of(shown, state, solver.id(), made, now)
  } else {
    result is none
  }

  found = try solver.appeal(state, id)
  if appeals.status_of(state, solver, found) is not :open { return none }
  missed = appeals.still_missed(state, solver, found)
  history = calendar.of(state, solver, now)
  if_granted = history.days.map(day => if missed.has(day.date) { :pardoned } else { day.outcome })
  prove if_granted == calendar.outcomes_with_pardons(state, solver.id(), missed, now)
  days = missed.map(date => missed_day(state, solver, date))
  prove days.map(day => day.date) == missed
  Entry {
    id,
    solver: name,
    note: found.note,
    made_at: found.made_at,
    days,
    streak: history.streak.current,
    streak_if_granted: streak.replay(if_granted).streak.current,
    days_pardoned: history.days.count(day => day.outcome is :pardoned),
  }
}

fn missed_day(state: State, solver: Solver, date: time.Date) -> MissedDay {
  claim result.date == date

  play = solver.play(state, date)
  MissedDay {
    date,
    was_started: not play.events.is_empty(),
    finished_at: play.shown_finish(puzzle.release(date)),
  }
}

// It shows no day but those of the appeal that are still missed, and its streaks are the solver's.
spec fn is_entry_of(shown: Entry, state: State, solver: Str, made: Appeal, now: Moment) -> Bool {
  missed = appeals.missed_among(state, solver, made.dates, made.made_at)
  shown.days.map(day => day.date) == missed
    and shown.streak == streak.length(calendar.due_outcomes(state, solver, now))
    and shown.streak_if_granted
      == streak.length(calendar.outcomes_with_pardons(state, solver, missed, now))
}
