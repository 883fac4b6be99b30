// A plain model of the service, written from README.md and NOTES.md alone. It keeps all that it was
// sent, works each answer out afresh, and shares no code with the server. Times are milliseconds
// since 1970.
import json { Json }
import time
import ./play { Kind }

const hour = 3_600_000

pub data Published { at: Int, withdrawals: Int = 0, is_withdrawn: Bool = false }
pub data Action { device: Text, kind: Kind, at: Int }
pub data Received { solver: Int, date: time.Date, action: Action, arrived: Int }
pub data Appealed { solver: Int, dates: List<time.Date>, verdict: Text? = none }

pub data Model {
  puzzles: Map<time.Date, Published> = Map(),
  received: List<Received> = [],
  appeals: List<Appealed> = [],  // Oldest first.
  pardons: List<(Int, time.Date)> = [],
}

fn midnight(date: time.Date) -> Int { date.start_of_day().ms() }

pub fn release(date: time.Date) -> Int { midnight(date) - 14 * hour }

pub fn Model.publish(edit self, date: time.Date, now: Int) {
  if not @puzzles.has(date) { @puzzles[date] = Published { at: now } }
}

pub fn Model.withdraw(edit self, date: time.Date) {
  edit entry = @puzzles.get(date) else return
  entry.withdrawals += 1
  entry.is_withdrawn = true
}

pub fn Model.restore(edit self, date: time.Date) {
  if edit @puzzles.get(date) is some(entry) { entry.is_withdrawn = false }
}

fn Model.is_released(self, date: time.Date, now: Int) -> Bool {
  @puzzles.has(date) and now >= release(date)
}

// Returns whether it's accepted. The quota is left out, since no drawn test comes near it.
pub fn Model.receive(edit self, solver: Int, date: time.Date, action: Action, now: Int) -> Bool {
  if not @is_released(date, now) { return false }
  @received.push(Received { solver, date, action, arrived: now })
  true
}

pub fn Model.is_on_time(self, solver: Int, date: time.Date) -> Bool {
  @received.any(it => {
    it.solver == solver
      and it.date == date
      and it.action.kind is :finish
      and min(it.action.at, it.arrived) < midnight(date) + 36 * hour
  })
}

pub data Day is Json { date: time.Date, outcome: Text, spent_grace_day: Bool }
pub data Streak is Json { current: Int, longest: Int, grace_days: Int, solves_until_grace_day: Int }

// The streak, and the history with the newest day first.
pub fn Model.streak(self, solver: Int, now: Int) -> (Streak, List<Day>) {
  dates = @puzzles.keys().sorted().filter(date => @is_released(date, now))
  outcomes: List<Text> = dates.map(date => {
    if @is_on_time(solver, date) {
      "solved"
    } else if @puzzles[date].is_withdrawn or @puzzles[date].at >= midnight(date) + 24 * hour {
      "excused"
    } else if @pardons.has((solver, date)) {
      "pardoned"
    } else if @puzzles[date].withdrawals > 0 {
      "excused"
    } else if now < midnight(date) + 36 * hour {
      "pending"
    } else {
      "missed"
    }
  })

  days = List.filled_by(dates.size, i => Day {
    date: dates[i],
    outcome: outcomes[i],
    spent_grace_day: outcomes[i] == "missed" and once_due(outcomes[..i]).grace_days > 0,
  })

  (streak_of(outcomes), days.reversed())
}

data Run { length: Int, grace_days: Int }

// The run that these outcomes leave, once each pending puzzle has been missed.
fn once_due(outcomes: [Text]) -> Run {
  var length = 0, spent = 0
  for outcome in outcomes {
    if outcome == "solved" {
      length += 1
    } else if outcome == "missed" or outcome == "pending" {
      spent += 1
      if spent > length / 7 {
        length = 0
        spent = 0
      }
    }
  }

  Run { length, grace_days: length / 7 - spent }
}

// Oldest first. A run is still alive if it stops at a pending puzzle, or at the end.
fn streak_of(outcomes: [Text]) -> Streak {
  var current = 0, longest = 0, pending = 0, grace_days: Int? = none
  for end in 0..=outcomes.size {
    run = once_due(outcomes[..end])
    longest = max(longest, run.length)
    if end < outcomes.size and outcomes[end] != "pending" { continue }
    current = max(current, run.length)
    if grace_days is none and (run.grace_days == 0 or end == outcomes.size) {
      grace_days = run.grace_days + pending  // Those for pending puzzles aren't spent yet.
    }

    pending += 1
  }

  Streak {
    current,
    longest,
    grace_days: grace_days else panic("the loop reaches the end"),
    solves_until_grace_day: 7 - current % 7,
  }
}

// Ascending.
fn Model.days_that_are(self, outcome: Str, solver: Int, now: Int) -> List<time.Date> {
  @streak(solver, now).1.filter(it => it.outcome == outcome).map(it => it.date).sorted()
}

fn Model.still_missed(self, appeal: Appealed, now: Int) -> List<time.Date> {
  @days_that_are("missed", appeal.solver, now).filter(date => appeal.dates.has(date))
}

pub fn Model.status(self, appeal: Appealed, now: Int) -> Text {
  appeal.verdict else if @still_missed(appeal, now).is_empty() { "moot" } else { "open" }
}

// Returns the reply's status.
pub fn Model.appeal(edit self, solver: Int, first: time.Date, last: time.Date, now: Int) -> Int {
  if last < first or midnight(last) - midnight(first) > 13 * 24 * hour { return 400 }
  dates = @days_that_are("missed", solver, now).filter(date => first <= date <= last)
  if dates.is_empty() or @appeals.any(it => it.solver == solver and @status(it, now) == "open") {
    return 409
  }

  @appeals.push(Appealed { solver, dates })
  201
}

// Returns the reply's status. The editor is a solver too, or none for one who isn't.
pub fn Model.decide(edit self, editor: Int?, index: Int, verdict: Str, now: Int) -> Int {
  if editor == @appeals[index].solver { return 403 }
  if @status(@appeals[index], now) != "open" { return 409 }
  if verdict == "granted" {
    for date in @still_missed(@appeals[index], now) {
      @pardons.push((@appeals[index].solver, date))
    }
  }

  @appeals[index].verdict = verdict
  200
}

pub data MissedDay { date: time.Date, was_started: Bool, finished_at: Moment? }
pub MissedDay is Json { writes_null = true }

// An entry's days, its streak, its streak if granted, and its days pardoned.
pub fn Model.entry(self, index: Int, now: Int) -> (List<MissedDay>, (Int, Int, Int)) {
  solver = @appeals[index].solver
  days = @still_missed(@appeals[index], now).map(date => MissedDay {
    date,
    was_started: not @actions(solver, date).is_empty(),
    finished_at: timed(@actions(solver, date), date).finished_at.map(ms => Moment.from_ms(ms)),
  })

  var granted = copy self
  _ = granted.decide(none, index, "granted", now)
  (streak, if_granted) = (@streak(solver, now).0, granted.streak(solver, now).0)
  (days, (streak.current, if_granted.current, @days_that_are("pardoned", solver, now).size))
}

pub fn Model.actions(self, solver: Int, date: time.Date) -> List<Action> {
  Set.of(@received.filter(it => it.solver == solver and it.date == date).map(it => it.action))
    .keys()
}

pub data Timed { finished_at: Int?, solving_ms: Int, hints: Int, is_complete: Bool }

// What's dated before the release has no part in the time, except to make it incomplete.
pub fn timed(sent: [Action], date: time.Date) -> Timed {
  early = Set.of(sent.filter(it => it.at < release(date))).keys()
  rest = timed_by_good_clocks(sent.filter(it => it.at >= release(date)))
  Timed {
    finished_at: rest.finished_at
      else early.filter(it => it.kind is :finish).map(it => it.at).min(),
    solving_ms: rest.solving_ms,
    hints: rest.hints + early.count(it => it.kind is :hint),
    is_complete: rest.is_complete and early.is_empty(),
  }
}

fn is_canceled_out(action: Action, sent: [Action]) -> Bool {
  (action.kind is :open and sent.has(Action { ..action, kind: :pause }))
    or (action.kind is :pause and sent.has(Action { ..action, kind: :open }))
}

// Cuts time at every event, and asks of each piece whether some device was in use.
fn timed_by_good_clocks(sent: [Action]) -> Timed {
  actions = Set.of(sent).keys().filter(it => not is_canceled_out(it, sent))
  finished_at = actions.filter(it => it.kind is :finish).map(it => it.at).min()
  end = finished_at else Int.max_value()
  cuts = Set.of(actions.map(it => it.at)).keys().sorted().filter(at => at <= end)
  devices =
    Set.of(actions.map(it => it.device)).keys().map(name => actions.filter(it => it.device == name))

  var solving_ms = 0
  for i in 1..max(cuts.size, 1) {
    if devices.any(own => is_open_after(own, cuts[i - 1]) and is_heard_from(own, cuts[i - 1])) {
      solving_ms += cuts[i] - cuts[i - 1]
    }
  }

  lacks_pause = devices.any(
    own => cuts.any(at => at < end and is_open_after(own, at) and not is_heard_from(own, at))
  )
  lacks_open = devices.any(own => {
    last_that_matters = own.map(it => it.at).filter(at => at >= end).min() else end
    own.any(it => it.at <= last_that_matters and is_missing_its_open(own, it))
  })

  Timed {
    finished_at,
    solving_ms,
    hints: actions.count(it => it.kind is :hint and it.at <= end),
    is_complete: finished_at is not none and not lacks_pause and not lacks_open,
  }
}

// The functions below take one device's actions.
fn has(own: [Action], kind: Kind, at: Int) -> Bool {
  own.any(it => it.kind == kind and it.at == at)
}

fn closes(own: [Action], at: Int) -> Bool {
  (has(own, :pause, at) or has(own, :finish, at)) and not has(own, :open, at)
}

fn is_open_after(own: [Action], at: Int) -> Bool {
  own.any(start => {
    start.at <= at
      and start.kind is :open
      and not own.any(it => start.at < it.at <= at and closes(own, it.at))
  })
}

fn is_missing_its_open(own: [Action], action: Action) -> Bool {
  just_paused = own.any(it => it.kind is :pause and 0 <= action.at - it.at <= 1000)
  not has(own, :open, action.at)
    and not is_open_after(own, action.at - 1)
    and not (action.kind is :finish and just_paused)
}

// Whether what it does next shows that it was in use until then, as a fresh open doesn't.
fn is_heard_from(own: [Action], after: Int) -> Bool {
  own.filter(it => it.at > after).map(it => it.at).min() is some(next) and not has(own, :open, next)
}

fn median(values: [Int]) -> Int? {
  var left = values.sorted()
  while left.size > 2 { left = copy left[1..left.size - 1] }
  if left.is_empty() { none } else { left.sum() / left.size }
}

fn Model.comparable_ms(self, solver: Int, date: time.Date) -> Int? {
  Timed { solving_ms, hints, is_complete, .. } = timed(@actions(solver, date), date)
  if is_complete and hints == 0 and solving_ms > 0 { solving_ms } else { none }
}

// Oldest first.
fn Model.times(self, solver: Int, is_wanted: fn(time.Date) -> Bool) -> List<Int> {
  dates =
    @puzzles.keys().sorted().filter(date => is_wanted(date) and not @puzzles[date].is_withdrawn)
  dates.filter_map(date => @comparable_ms(solver, date))
}

fn usual(times: [Int]) -> Int? {
  if times.size >= 3 { median(times.last_items(8)) } else { none }
}

pub fn Model.usual_ms(self, solver: Int, date: time.Date) -> Int? {
  usual(@times(solver, other => other < date and (date.day_number() - other.day_number()) % 7 == 0))
}

pub fn Model.percent_of_usual(self, solver: Int, date: time.Date) -> Int? {
  (ms, usual_ms) = (try @comparable_ms(solver, date), try @usual_ms(solver, date))
  (1000 * ms / usual_ms + 5) / 10
}

pub data Pace { weekday: Int, timed_solves: Int, best_ms: Int?, usual_ms: Int? }
pub Pace is Json { writes_null = true }

pub fn Model.pace(self, solver: Int, weekday: Int) -> Pace {
  times = @times(solver, date => date.weekday() == weekday)
  Pace { weekday, timed_solves: times.size, best_ms: times.min(), usual_ms: usual(times) }
}

pub data Difficulty {
  date: time.Date,
  started: Int,
  finished: Int,
  finished_with_hints: Int,
  compared: Int,
  percent_of_usual: Int?,
}

pub Difficulty is Json { writes_null = true }

pub fn Model.difficulty(self, date: time.Date) -> Difficulty {
  solvers = Set.of(@received.filter(it => it.date == date).map(it => it.solver)).keys()
  finishes =
    solvers.map(who => timed(@actions(who, date), date)).filter(it => it.finished_at is not none)
  percents = solvers.filter_map(who => @percent_of_usual(who, date))
  Difficulty {
    date,
    started: solvers.size,
    finished: finishes.size,
    finished_with_hints: finishes.count(it => it.hints > 0),
    compared: percents.size,
    percent_of_usual: if percents.size < 3 { none } else { median(percents) },
  }
}
