// Rule 8 of NOTES.md: what a puzzle's deadline does to a streak.
part of streak

// The oldest pending puzzle falls due unsolved. The record stands, and if the solver was shown a
// grace day, then it's spent on that puzzle and the streak is as long as it was.
pub proof fn deadline_takes_nothing_back(before: [Outcome], after: [Outcome], day: Int) {
  require 0 <= day < before.size, falls_due_at(before, after, day)

  claim replay(after).streak.longest == replay(before).streak.longest
  claim if replay(before).streak.grace_days > 0 {
    replay(after).spent_grace[day]
      and replay(after).streak.current == replay(before).streak.current
      and replay(after).streak.grace_days == replay(before).streak.grace_days - 1
  }

  totals_at_deadline(before, after, day)
}

proof fn totals_at_deadline(before: [Outcome], after: [Outcome], day: Int) {
  require falls_due_at(before, after, day)

  claim sure_credit(after) == sure_credit(before) and sure_length(after) == sure_length(before)
  claim best_length(after) == best_length(before)
  claim if is_bridged(after, day) {
    is_at_risk(after) == is_at_risk(before)
      and credit(after) == credit(before) - 7
      and length(after) == length(before)
  } else {
    is_at_risk(before) and credit(before) < 7
  }

  spec last = before.size - 1
  if day < last {
    totals_at_deadline(before[..last], after[..last], day)
  } else {
    risk_free_is_sure(before[..last])
  }
}

// Puzzles fall due in the order of their dates, so no later one has been missed yet.
spec fn falls_due_at(before: [Outcome], after: [Outcome], day: Int) -> Bool {
  0 <= day < before.size
    and after.size == before.size
    and before[day] is :pending
    and after[day] is :missed
    and every i in 0..day { after[i] == before[i] and before[i] is not :pending }
    and every i in day + 1..before.size { after[i] == before[i] and before[i] is not :missed }
}
