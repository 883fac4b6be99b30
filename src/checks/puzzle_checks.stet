// How the saved puzzles may change. `State.rules` runs these on every write.
import server/saved_state { Tx }
import ../state { editor_role, State }

pub fn only_editors_change(before: State, after: State, tx: Tx) -> Bool {
  after.puzzles.all_changes(before.puzzles, (_, _, _) => tx.role >= editor_role)
}

// Forgetting when a puzzle was published, or that it was withdrawn, would break the streaks of
// those who skipped it.
pub fn records_stay(before: State, after: State) -> Bool {
  after.puzzles.all_changes(before.puzzles, (_, old_puzzle, new_puzzle) => {
    earlier = old_puzzle else return true
    later = new_puzzle else return false
    later.published_at == earlier.published_at
      and (later.was_ever_withdrawn() or not earlier.was_ever_withdrawn())
  })
}

// With an earlier time, a puzzle for a past date would break everyone's streak.
pub fn none_is_backdated(before: State, after: State, tx: Tx) -> Bool {
  after.puzzles.all_changes(before.puzzles, (_, old_puzzle, new_puzzle) => {
    old_puzzle is not none or new_puzzle?.published_at == tx.now
  })
}
