// Streaks and grace days. Neither is stored: both are replayed from the first puzzle on each
// request, so a late upload or a withdrawal leaves nothing to be put right.
part proofs/streak_spec, proofs/deadline_promises

import time
import ./puzzle { Puzzle }

const solves_per_grace_day = 7

// What a puzzle means for one solver's streak. `solved` is always on time.
pub type Outcome = solved | missed | pending | excused | pardoned

// A solve still counts if its puzzle is withdrawn. Otherwise the withdrawal could take away a grace
// day that it had earned, and so break the streak on a later day.
pub fn outcome(
  date: time.Date,
  entry: Puzzle,
  is_on_time: Bool,
  has_pardon: Bool,
  now: Moment,
) -> Outcome {
  claim (result is :solved) == is_on_time
  claim if entry.is_withdrawn
      or entry.was_restored
      or has_pardon
      or now < date.start_of_day() + 36h {
    result is not :missed
  }

  if is_on_time { return :solved }
  if has_pardon and not entry.is_withdrawn { return :pardoned }
  if not entry.can_break_streak(date) { return :excused }
  if now < puzzle.deadline(date) { :pending } else { :missed }
}

pub data Streak { current: Int = 0, longest: Int = 0, grace_days: Int = 0 }

pub fn Streak.solves_until_grace(self) -> Int {
  solves_per_grace_day - @current % solves_per_grace_day
}

fn Streak.spends_grace(self, next: Outcome) -> Bool { next is :missed and @grace_days > 0 }

fn Streak.add(edit self, next: Outcome) {
  match next {
    :solved => {
      @current += 1
      @longest = max(@longest, @current)
      if @current % solves_per_grace_day == 0 { @grace_days += 1 }
    }
    :missed if @spends_grace(next) => @grace_days -= 1
    :missed => self = Streak { longest: @longest }
    :pending | :excused | :pardoned => {}
  }
}

// `spent_grace` says, for each outcome, whether a grace day was spent on it.
pub data Replay { streak: Streak, spent_grace: List<Bool> }

// The outcomes are in the order of their puzzles' dates.
pub fn replay(outcomes: [Outcome]) -> Replay {
  claim agrees_with(result.streak, outcomes)
  claim result.spent_grace.size == outcomes.size
  claim every i in 0..outcomes.size { result.spent_grace[i] == is_bridged(outcomes, i) }

  // `sure` is what would be left if every pending puzzle were missed. Once one of those would break
  // the streak, the solves after it make a run of their own, or its deadline would take them back.
  var streak = Streak {}, sure = Streak {}, could_break = false, spent_grace = List<Bool>()
  for done, next in outcomes {
    invariant is_on_course(streak, sure, outcomes[..done])
    invariant could_break == is_at_risk(outcomes[..done])

    spent_grace.push(streak.spends_grace(next))
    if next is :pending and sure.grace_days == 0 { could_break = true }
    sure.add(if next is :pending { :missed } else { next })
    if next is :solved and could_break {
      streak.current = max(streak.current, sure.current)
    } else {
      streak.add(next)
    }
  }

  Replay { streak: Streak { ..streak, longest: sure.longest }, spent_grace }
}
