// The stored data, and the rules that every change to it has to pass.
import time
import server/members
import server/private_rows { Private, Reader }
import server/saved_state { Tx }
import server/store
import ./access
import ./appeal { Appeal }
import ./checks/appeal_checks
import ./play { Play }
import ./puzzle { Puzzle }

pub const solver_role = 0
pub const editor_role = 1
pub const chief_role = 2  // An editor who also appoints the others.

// Everyone else's writes wait for a change, and a full play takes about a millisecond to rewrite.
pub const max_plays_per_change = 25

// The solver, the weekday and the date, so that the plays behind a usual time are next to each
// other.
pub type PlayKey = (Text, Int, time.Date)

pub fn play_key(solver: Str, date: time.Date) -> PlayKey { (solver, date.weekday(), date) }

pub fn date_in(key: PlayKey) -> time.Date {
  (_, weekday, date) = key
  if weekday != date.weekday() { panic("a play is filed under its puzzle's weekday") }
  date
}

pub data PlayIndexes { date: store.Index<time.Date> }

pub PlayIndexes is store.Indexes<PlayKey, Private<Play>> {
  fn add_keys(edit self, key: PlayKey, _play: Private<Play>) { @date.add(key.2) }
}

// The solver and the appeal's id. Later ids sort after earlier ones.
pub type AppealKey = (Text, Text)

pub data AppealIndexes {
  id: store.Index<Text>,
  open_for: store.Index<Text>,  // The solver, of whose appeals only one can be saved as open.
  queue: store.Index<Text>,     // The id, if it's saved as open.
}

pub AppealIndexes is store.Indexes<AppealKey, Private<Appeal>> {
  fn add_keys(edit self, key: AppealKey, stored: Private<Appeal>) {
    @id.add_unique(key.1)
    if stored.read_for_index(@open_for).saved_status is :open {
      @open_for.add_unique(key.0)
      @queue.add(key.1)
    }
  }
}

pub type State {
  pub puzzles: store.Table<time.Date, Puzzle> = store.Table(),
  pub plays: store.Table<PlayKey, Private<Play>, store.OnDisk, PlayIndexes> = store.Table(),
  pub appeals: store.Table<AppealKey, Private<Appeal>, store.OnDisk, AppealIndexes> = store.Table(),

  // By solver and date, the id of the appeal that won the pardon.
  pub pardons: store.Table<(Text, time.Date), Text> = store.Table(),
}

pub State is store.Tables

pub const database = saved_state.Database<State>.new()

// Whether this date has a puzzle that solvers can see by `now`.
pub fn State.is_released(self, date: time.Date, now: Moment) -> Bool {
  claim result == @lists(date, now)

  @puzzles.has(date) and puzzle.release(date) <= now
}

// The same for claims, with the time of release worked out apart from the code.
pub spec fn State.lists(self, date: time.Date, now: Moment) -> Bool {
  @puzzles.row(date) is not none and date.start_of_day() - 14h <= now
}

// Deletes some of a removed member's rows, since years of them may not fit in one change. The
// library calls it as that member, for as long as it returns true.
pub fn State.remove_member(edit self, edit tx: Tx, _member_id: Str) -> Bool {
  // A new table won't compile until it's listed here.
  State { puzzles: _, plays: _, appeals: _, pardons: _ } = self
  if tx.members.get(tx.user_id) is not none { panic("only a removed member's rows are deleted") }
  not @appeals.remove_range(:under(tx.user_id), limit: 1000).is_empty()
    or not @pardons.remove_range(:under(tx.user_id), limit: 1000).is_empty()
    or not @plays.remove_range(:under(tx.user_id), limit: max_plays_per_change).is_empty()
}

// This goes through all of the members only if the change's own author isn't a chief any more.
pub fn has_chief(tx: Tx) -> Bool {
  (tx.members.get(tx.user_id) is some(author) and is_chief(author))
    or tx.members.list().items.any(member => is_chief(member))
}

fn is_chief(member: members.Member) -> Bool { member.role >= chief_role and not member.disabled }

fn opened(row: Private<Appeal>?, reader: Reader) -> Appeal? { (try row).read(reader) }

pub State is saved_state.Stored {
  keeps_members = true

  fn rules(before: State, after: State, edit tx: Tx) {
    // A new table won't compile until it's listed here.
    State { puzzles, plays, appeals, pardons } = after

    by_editor = puzzles.all_changes(before.puzzles, (_, _, _) => tx.role >= editor_role)
    kept_by_editor = tx.keeps_rule("only an editor changes a puzzle", by_editor)
    proved require kept_by_editor

    // Forgetting either of these would break the streaks of those who skipped the puzzle.
    stays_excused = puzzles.all_changes(before.puzzles, (_, old_puzzle, new_puzzle) => {
      earlier = old_puzzle else return true
      later = new_puzzle else return false
      later.published_at == earlier.published_at
        and (later.was_ever_withdrawn() or not earlier.was_ever_withdrawn())
    })

    kept_stays_excused =
      tx.keeps_rule("a puzzle's publication and withdrawal stay on record", stays_excused)
    proved require kept_stays_excused

    // With an earlier time, a puzzle for a past date would break everyone's streak.
    not_backdated = puzzles.all_changes(before.puzzles, (_, old_puzzle, new_puzzle) => {
      old_puzzle is not none or new_puzzle?.published_at == tx.now
    })

    kept_not_backdated = tx.keeps_rule("a puzzle is never backdated", not_backdated)
    proved require kept_not_backdated

    only_own_plays = plays.all_changes(before.plays, ((solver, _, _), _, new_play) => {
      solver == tx.user_id and (new_play is none or new_play?.owner == solver)
    })

    kept_only_own_plays = tx.keeps_rule("a solver changes only their own plays", only_own_plays)
    proved require kept_only_own_plays

    // A play is filed where streaks and usual times look for it. It loses nothing until its solver
    // has left, and it's on time just if a finish was. These share a walk, which decodes each row.
    writer = access.writer_for(tx)
    plays_follow = plays.all_changes(before.plays, ((_, weekday, date), old_play, new_play) => {
      later = new_play else return tx.members.get(tx.user_id) is none
      weekday == date.weekday()
        and puzzles.has(date)
        and writer.may_replace(old_play, later, date, tx.now)
    })

    kept_plays_follow = tx.keeps_rule("a play follows from its events", plays_follow)
    proved require kept_plays_follow

    // Only its solver makes an appeal, only another editor decides it, and a decision is final.
    appeals_follow = appeals.all_changes(before.appeals, ((solver, _), old_row, new_row) => {
      reader = private_rows.read_as(solver)
      (new_row is none or new_row?.owner == solver)
        and appeal_checks.may_follow(opened(old_row, reader), opened(new_row, reader), solver, tx)
    })

    kept_appeals_follow =
      tx.keeps_rule("an appeal is decided once, by another editor", appeals_follow)
    proved require kept_appeals_follow

    pardons_follow = pardons.all_changes(before.pardons, ((solver, date), _, new_pardon) => {
      id = new_pardon else return appeal_checks.has_left(solver, tx)
      key: AppealKey = (solver, id)
      reader = private_rows.read_as(solver)
      appeal_checks.grants(
        opened(before.appeals.get(key), reader),
        opened(appeals.get(key), reader),
        date,
      )
    })

    kept_pardons_follow = tx.keeps_rule("a pardon comes from a grant, and stays", pardons_follow)
    proved require kept_pardons_follow

    var changed_plays = 0
    _ = plays.all_changes(before.plays, (_, _, _) => {
      changed_plays += 1
      true
    })

    tx.guard_rule("a change alters only a few plays", changed_plays <= max_plays_per_change)

    // Only a chief's own change can cost the desk a chief, as package.stet lets no code override
    // the library's ranks.
    tx.guard_rule("the desk keeps a chief", tx.role < chief_role or has_chief(tx))
  }
}
