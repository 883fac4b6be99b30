// How a saved appeal or pardon may change. `State.rules` holds every change to this.
import time
import server/saved_state { Tx }
import ../appeal { Appeal }
import ../state { editor_role }

// Whether this change may turn one of `solver`'s appeals from `before` into `after`.
pub fn may_follow(before: Appeal?, after: Appeal?, solver: Str, tx: Tx) -> Bool {
  later = after else return has_left(solver, tx)
  earlier = before
    else return solver == tx.user_id and later.made_at == tx.now and later.saved_status is :open
  earlier.saved_status is :open
    and (later.dates, later.note, later.made_at) == (earlier.dates, earlier.note, earlier.made_at)
    and match later.saved_status {
      :open => later == earlier
      :moot => solver == tx.user_id
      :granted | :declined =>
        tx.role >= editor_role and solver != tx.user_id and later.decided_at == tx.now
    }
}

// Whether a change that turns an appeal from `before` into `after` grants it for this date.
pub fn grants(before: Appeal?, after: Appeal?, date: time.Date) -> Bool {
  before is some(earlier)
    and earlier.saved_status is :open
    and earlier.dates.has(date)
    and after?.saved_status == :granted
}

pub fn has_left(solver: Str, tx: Tx) -> Bool {
  solver == tx.user_id and tx.members.get(tx.user_id) is none
}
