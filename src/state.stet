// The stored data, and the list of checks that every change to it has to pass. Those about puzzles,
// plays and appeals are written in checks/.
import time
import server/members
import server/private_rows { Private }
import server/saved_state { Tx }
import server/store
import ./access
import ./appeal { Appeal }
import ./checks/appeal_checks
import ./checks/play_checks
import ./checks/puzzle_checks
import ./play { Play }
import ./puzzle { Puzzle }

pub const solver_role = 0
pub const editor_role = 1
pub const chief_role = 2  // An editor who also appoints the others.

// Everyone else's writes wait for a change, and a full play takes about a millisecond to rewrite.
pub const max_plays_per_change = 25

// The solver, the weekday and the date, so that the plays behind a usual time are next to each
// other.
pub type PlayKey = (Text, Int, time.Date)

pub fn play_key(solver: Str, date: time.Date) -> PlayKey { (solver, date.weekday(), date) }

pub fn date_in(key: PlayKey) -> time.Date {
  (_, weekday, date) = key
  if weekday != date.weekday() { panic("a play is filed under its puzzle's weekday") }
  date
}

pub data PlayIndexes { date: store.Index<time.Date> }

pub PlayIndexes is store.Indexes<PlayKey, Private<Play>> {
  fn add_keys(edit self, key: PlayKey, _play: Private<Play>) { @date.add(key.2) }
}

// The solver and the appeal's id. Later ids sort after earlier ones.
pub type AppealKey = (Text, Text)

pub data AppealIndexes {
  id: store.Index<Text>,
  open_for: store.Index<Text>,  // The solver, of whose appeals only one can be saved as open.
  queue: store.Index<Text>,     // The id, if it's saved as open.
}

pub AppealIndexes is store.Indexes<AppealKey, Private<Appeal>> {
  fn add_keys(edit self, key: AppealKey, stored: Private<Appeal>) {
    @id.add_unique(key.1)
    if stored.read_for_index(@open_for).saved_status is :open {
      @open_for.add_unique(key.0)
      @queue.add(key.1)
    }
  }
}

pub type State {
  pub puzzles: store.Table<time.Date, Puzzle> = store.Table(),
  pub plays: store.Table<PlayKey, Private<Play>, store.OnDisk, PlayIndexes> = store.Table(),
  pub appeals: store.Table<AppealKey, Private<Appeal>, store.OnDisk, AppealIndexes> = store.Table(),

  // By solver and date, the id of the appeal that won the pardon.
  pub pardons: store.Table<(Text, time.Date), Text> = store.Table(),
}

pub State is store.Tables

pub const database = saved_state.Database<State>.new()

// Whether this date has a puzzle that solvers can see by `now`.
pub fn State.is_released(self, date: time.Date, now: Moment) -> Bool {
  claim result == @is_released_by_spec(date, now)

  @puzzles.has(date) and puzzle.release(date) <= now
}

// The same for claims, with the time of release worked out apart from the code.
pub spec fn State.is_released_by_spec(self, date: time.Date, now: Moment) -> Bool {
  @puzzles.row(date) is not none and date.start_of_day() - 14h <= now
}

// Deletes some of a removed member's rows, since years of them may not fit in one change. The
// library calls it as that member, for as long as it returns true.
pub fn State.remove_member(edit self, edit tx: Tx, _member_id: Str) -> Bool {
  // A new table won't compile until it's listed here.
  State { puzzles: _, plays: _, appeals: _, pardons: _ } = self
  if tx.members.get(tx.user_id) is not none { panic("only a removed member's rows are deleted") }
  not @appeals.remove_range(:under(tx.user_id), limit: 1000).is_empty()
    or not @pardons.remove_range(:under(tx.user_id), limit: 1000).is_empty()
    or not @plays.remove_range(:under(tx.user_id), limit: max_plays_per_change).is_empty()
}

// This goes through all of the members only if the change's own author isn't a chief any more.
pub fn has_chief(tx: Tx) -> Bool {
  (tx.members.get(tx.user_id) is some(author) and is_chief(author))
    or tx.members.list().items.any(member => is_chief(member))
}

fn is_chief(member: members.Member) -> Bool { member.role >= chief_role and not member.disabled }

pub State is saved_state.Stored {
  keeps_members = true

  // Each of these runs on every write, and one with a `proved require` is also proved of every
  // route and job.
  fn rules(before: State, after: State, edit tx: Tx) {
    // A new table won't compile until it's listed here.
    State { puzzles: _, plays: _, appeals: _, pardons: _ } = after

    by_editor = tx.keeps_rule(
      "only an editor changes a puzzle",
      puzzle_checks.only_editors_change(before, after, tx),
    )
    proved require by_editor

    stays_excused = tx.keeps_rule(
      "a puzzle's publication and withdrawal stay on record",
      puzzle_checks.records_stay(before, after),
    )
    proved require stays_excused

    not_backdated = tx.keeps_rule(
      "a puzzle is never backdated",
      puzzle_checks.none_is_backdated(before, after, tx),
    )
    proved require not_backdated

    only_own_plays = tx.keeps_rule(
      "a solver changes only their own plays",
      play_checks.only_owners_change(before, after, tx),
    )
    proved require only_own_plays

    plays_follow =
      tx.keeps_rule("a play follows from its events", play_checks.plays_follow(before, after, tx))
    proved require plays_follow

    appeals_follow = tx.keeps_rule(
      "an appeal is decided once, by another editor",
      appeal_checks.appeals_follow(before, after, tx),
    )
    proved require appeals_follow

    pardons_follow = tx.keeps_rule(
      "a pardon comes from a grant, and stays",
      appeal_checks.pardons_follow(before, after, tx),
    )
    proved require pardons_follow

    changed_plays = play_checks.count_changed(before, after)
    tx.guard_rule("a change alters only a few plays", changed_plays <= max_plays_per_change)

    // Only a chief's own change can cost the desk a chief, as package.stet lets no code override
    // the library's ranks.
    tx.guard_rule("the desk keeps a chief", tx.role < chief_role or has_chief(tx))
  }
}
