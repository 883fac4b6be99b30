// How the saved appeals and pardons may change. `State.rules` runs these on every write.
import time
import server/private_rows { Private }
import server/saved_state { Tx }
import ../appeal { Appeal }
import ../state { AppealKey, editor_role, State }

// Only its solver makes an appeal, only another editor decides it, and a decision is final.
pub fn appeals_follow(before: State, after: State, tx: Tx) -> Bool {
  after.appeals.all_changes(before.appeals, ((solver, _), old_row, new_row) => {
    (new_row is none or new_row?.owner == solver)
      and may_follow(opened(old_row, solver), opened(new_row, solver), solver, tx)
  })
}

// A pardon is saved only with the grant of its appeal, and is deleted only once its solver has
// left.
pub fn pardons_follow(before: State, after: State, tx: Tx) -> Bool {
  after.pardons.all_changes(before.pardons, ((solver, date), _, new_pardon) => {
    id = new_pardon else return has_left(solver, tx)
    key: AppealKey = (solver, id)
    grants(opened(before.appeals.get(key), solver), opened(after.appeals.get(key), solver), date)
  })
}

fn opened(row: Private<Appeal>?, solver: Str) -> Appeal? {
  (try row).read(private_rows.read_as(solver))
}

// Whether this change may turn one of `solver`'s appeals from `before` into `after`.
pub fn may_follow(before: Appeal?, after: Appeal?, solver: Str, tx: Tx) -> Bool {
  later = after else return has_left(solver, tx)
  earlier = before
    else return solver == tx.user_id and later.made_at == tx.now and later.saved_status is :open
  earlier.saved_status is :open
    and (later.dates, later.note, later.made_at) == (earlier.dates, earlier.note, earlier.made_at)
    and match later.saved_status {
      :open => later == earlier
      :moot => solver == tx.user_id
      :granted | :declined =>
        tx.role >= editor_role and solver != tx.user_id and later.decided_at == tx.now
    }
}

// Whether a change that turns an appeal from `before` into `after` grants it for this date.
fn grants(before: Appeal?, after: Appeal?, date: time.Date) -> Bool {
  before is some(earlier)
    and earlier.saved_status is :open
    and earlier.dates.has(date)
    and after?.saved_status == :granted
}

fn has_left(solver: Str, tx: Tx) -> Bool {
  solver == tx.user_id and tx.members.get(tx.user_id) is none
}
