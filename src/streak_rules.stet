// What a streak is, apart from the code that replays it, and the promises that follow from that.
part of streak

// The solves of the running streak that haven't paid for a miss. A grace day costs seven.
spec fn credit(days: [Outcome]) -> Int {
  claim result >= 0

  last = days.last() else return 0
  earlier = credit(days[..days.size - 1])
  if last is :solved {
    earlier + 1
  } else if last is :missed {
    max(earlier - 7, 0)
  } else {
    earlier
  }
}

pub spec fn is_bridged(days: [Outcome], i: Int) -> Bool {
  0 <= i < days.size and days[i] is :missed and credit(days[..i]) >= 7
}

// The solves since the last miss that no grace day bridged.
spec fn length(days: [Outcome]) -> Int {
  claim result >= 0

  last = days.last() else return 0
  earlier = days[..days.size - 1]
  if last is :missed and credit(earlier) < 7 { return 0 }
  length(earlier) + if last is :solved { 1 } else { 0 }
}

spec fn best_length(days: [Outcome]) -> Int {
  claim result >= length(days)

  if days.size == 0 { 0 } else { max(best_length(days[..days.size - 1]), length(days)) }
}

pub spec fn agrees_with(streak: Streak, days: [Outcome]) -> Bool {
  streak.current == length(days)
    and streak.longest == best_length(days)
    and streak.grace_days == credit(days) / 7
    and streak.solves_toward_grace == credit(days) % 7
}

pub spec fn is_no_worse(before: Outcome, after: Outcome) -> Bool {
  after is :solved or before is :missed or (before is not :solved and after is not :missed)
}

pub spec fn has_no_worse_day(before: [Outcome], after: [Outcome]) -> Bool {
  before.size == after.size and every i in 0..before.size { is_no_worse(before[i], after[i]) }
}

pub spec fn has_no_worse_totals(before: [Outcome], after: [Outcome]) -> Bool {
  credit(after) >= credit(before)
    and length(after) >= length(before)
    and best_length(after) >= best_length(before)
}

// An on-time finish or a withdrawal leaves its own day no worse for anyone.
pub proof fn uploads_and_withdrawals_only_help(
  date: time.Date,
  entry: Puzzle,
  is_on_time: Bool,
  now: Moment,
) {
  claim is_no_worse(outcome(date, entry, is_on_time, now), outcome(date, entry, true, now))
  claim is_no_worse(
    outcome(date, entry, is_on_time, now),
    outcome(date, Puzzle { ..entry, is_withdrawn: true }, is_on_time, now),
  )
}

// If no day gets worse, then neither do the streak, the record or the grace days in hand.
pub proof fn better_days_never_hurt(before: [Outcome], after: [Outcome]) {
  require before.size == after.size, every i in 0..before.size { is_no_worse(before[i], after[i]) }

  claim replay(after).streak.current >= replay(before).streak.current
  claim replay(after).streak.longest >= replay(before).streak.longest
  claim replay(after).streak.grace_days >= replay(before).streak.grace_days

  totals_never_fall(before, after)
}

pub proof fn totals_never_fall(before: [Outcome], after: [Outcome]) {
  require has_no_worse_day(before, after)

  claim has_no_worse_totals(before, after)

  if before.size > 0 {
    totals_never_fall(before[..before.size - 1], after[..after.size - 1])
  }
}

// The solve of a day that cost a grace day turns up. That day no longer costs one, and unless the
// streak has broken since, the solver has at least one more in hand.
pub proof fn grace_day_is_returned(before: [Outcome], after: [Outcome], day: Int) {
  require 0 <= day < before.size, is_mended_at(before, after, day)

  claim not replay(after).spent_grace[day]
  claim if every i in day..before.size {
    before[i] is not :missed or replay(before).spent_grace[i]
  } {
    replay(after).streak.grace_days > replay(before).streak.grace_days
  }
}

// The same, without calling `replay`, for proofs that only know what it claims.
pub proof fn credit_is_returned(before: [Outcome], after: [Outcome], day: Int) {
  claim if is_mended_at(before, after, day)
      and every i in day..before.size { before[i] is not :missed or is_bridged(before, i) } {
    credit(after) >= credit(before) + 7
  }
}

spec fn is_mended_at(before: [Outcome], after: [Outcome], day: Int) -> Bool {
  0 <= day < before.size
    and after.size == before.size
    and before[day] is :missed
    and after[day] is :solved
    and every i in 0..before.size { is_no_worse(before[i], after[i]) }
}

// The oldest pending puzzle falls due unsolved. The record stands, and if the solver was shown a
// grace day, then it's spent on that puzzle and the streak is as long as it was.
pub proof fn deadline_takes_nothing_back(before: [Outcome], after: [Outcome], day: Int) {
  require 0 <= day < before.size, falls_due_at(before, after, day)

  claim replay(after).streak.longest == replay(before).streak.longest
  claim if replay(before).streak.grace_days > 0 {
    replay(after).spent_grace[day]
      and replay(after).streak.current == replay(before).streak.current
      and replay(after).streak.grace_days == replay(before).streak.grace_days - 1
  }
}

// Puzzles fall due in the order of their dates, so no later one has been missed yet.
spec fn falls_due_at(before: [Outcome], after: [Outcome], day: Int) -> Bool {
  0 <= day < before.size
    and after.size == before.size
    and before[day] is :pending
    and after[day] is :missed
    and every i in 0..day { after[i] == before[i] and before[i] is not :pending }
    and every i in day + 1..before.size { after[i] == before[i] and before[i] is not :missed }
}
