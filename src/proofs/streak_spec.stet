// What a streak is, apart from the code that replays it, and the lemmas that follow from that.
part of streak

// If every pending puzzle were missed: the solves of the running streak that haven't paid for a
// miss. A grace day costs seven.
spec fn sure_credit(days: [Outcome]) -> Int {
  claim result >= 0

  last = days.last() else return 0
  earlier = sure_credit(days[..days.size - 1])
  if last is :solved {
    earlier + 1
  } else if last is :excused | :pardoned {
    earlier
  } else {
    max(earlier - 7, 0)
  }
}

// If every pending puzzle were missed: the solves since the last miss that no grace day bridged.
spec fn sure_length(days: [Outcome]) -> Int {
  claim result >= 0

  last = days.last() else return 0
  earlier = days[..days.size - 1]
  if last is :missed | :pending and sure_credit(earlier) < 7 { return 0 }
  sure_length(earlier) + if last is :solved { 1 } else { 0 }
}

// Some pending puzzle has no grace day to cover it.
spec fn is_at_risk(days: [Outcome]) -> Bool {
  last = days.last() else return false
  earlier = days[..days.size - 1]
  is_at_risk(earlier) or (last is :pending and sure_credit(earlier) < 7)
}

// The credit in hand. A pending puzzle costs none yet, but none is earned behind one that's a risk.
spec fn credit(days: [Outcome]) -> Int {
  claim result >= 0

  last = days.last() else return 0
  earlier = credit(days[..days.size - 1])
  if last is :solved and not is_at_risk(days) {
    earlier + 1
  } else if last is :missed {
    max(earlier - 7, 0)
  } else {
    earlier
  }
}

pub spec fn is_bridged(days: [Outcome], i: Int) -> Bool {
  0 <= i < days.size and days[i] is :missed and credit(days[..i]) >= 7
}

// The solves since the last miss that no grace day bridged. A pending puzzle that's a risk divides
// them, and then it's the longest of those runs.
pub spec fn length(days: [Outcome]) -> Int {
  claim result >= 0

  last = days.last() else return 0
  earlier = days[..days.size - 1]
  if last is :missed and credit(earlier) < 7 { return 0 }
  if last is not :solved { return length(earlier) }
  if is_at_risk(days) { max(length(earlier), sure_length(days)) } else { length(earlier) + 1 }
}

spec fn best_length(days: [Outcome]) -> Int {
  claim result >= sure_length(days)

  if days.size == 0 { 0 } else { max(best_length(days[..days.size - 1]), sure_length(days)) }
}

pub spec fn agrees_with(streak: Streak, days: [Outcome]) -> Bool {
  streak.current == length(days)
    and streak.longest == best_length(days)
    and streak.grace_days == credit(days) / 7
    and (is_at_risk(days) or streak.current % 7 == credit(days) % 7)
}

// Where `replay` stands after these days.
spec fn is_on_course(streak: Streak, sure: Streak, days: [Outcome]) -> Bool {
  agrees_with(Streak { ..streak, longest: sure.longest }, days)
    and sure.current == sure_length(days)
    and sure.grace_days == sure_credit(days) / 7
    and sure.current % 7 == sure_credit(days) % 7
}

pub spec fn is_no_worse(before: Outcome, after: Outcome) -> Bool {
  after == before or after is :solved or (after is :excused | :pardoned and before is not :solved)
}

pub spec fn has_no_worse_day(before: [Outcome], after: [Outcome]) -> Bool {
  before.size == after.size and every i in 0..before.size { is_no_worse(before[i], after[i]) }
}

pub spec fn has_no_worse_totals(before: [Outcome], after: [Outcome]) -> Bool {
  credit(after) >= credit(before)
    and length(after) >= length(before)
    and best_length(after) >= best_length(before)
}

// If no day gets worse, then neither do the streak, the record or the grace days in hand.
pub proof fn totals_never_fall(before: [Outcome], after: [Outcome]) {
  require has_no_worse_day(before, after)

  claim has_no_worse_totals(before, after)
  claim sure_credit(after) >= sure_credit(before) and sure_length(after) >= sure_length(before)
  claim is_at_risk(before) or not is_at_risk(after)

  if before.size > 0 {
    totals_never_fall(before[..before.size - 1], after[..after.size - 1])
    risk_free_is_sure(after)
  }
}

proof fn risk_free_is_sure(days: [Outcome]) {
  claim is_at_risk(days)
    or (credit(days) >= sure_credit(days) and length(days) >= sure_length(days))
  claim if every day in days { day is not :pending } {
    not is_at_risk(days) and credit(days) == sure_credit(days)
  }

  if days.size > 0 { risk_free_is_sure(days[..days.size - 1]) }
}

// The solve of a day that cost a grace day turns up. Unless the streak has broken since, the solver
// has at least one more grace day in hand.
pub proof fn credit_is_returned(before: [Outcome], after: [Outcome], day: Int) {
  claim if is_mended_at(before, after, day)
      and every i in day..before.size { before[i] is not :missed or is_bridged(before, i) } {
    credit(after) >= credit(before) + 7
  }

  if is_mended_at(before, after, day) {
    spec last = before.size - 1
    totals_never_fall(before[..last], after[..last])
    if day < last { credit_is_returned(before[..last], after[..last], day) }
  }
}

spec fn is_mended_at(before: [Outcome], after: [Outcome], day: Int) -> Bool {
  0 <= day < before.size
    and after.size == before.size
    and before[day] is :missed
    and after[day] is :solved
    and every i in 0..before.size { is_no_worse(before[i], after[i]) }
}
