// Each character is a puzzle: # solved, x missed, ? pending, - excused, p pardoned.
fn after(days: Str) -> Streak {
  outcomes: List<Outcome> = days.bytes.map(day => match day {
    '#' => :solved
    'x' => :missed
    '?' => :pending
    'p' => :pardoned
    else => :excused
  })

  replay(outcomes).streak
}

expect after("") == Streak {}
expect after("xx##?") == Streak { current: 2, longest: 2 }
expect after("#-#?").current == 2

test "the seventh solve earns a grace day, which bridges one miss and adds nothing" {
  expect after("######x#") == Streak { current: 1, longest: 6 }
  expect after("#######") == Streak { current: 7, longest: 7, grace_days: 1 }
  expect after("#######x#") == Streak { current: 8, longest: 8 }
  expect after("#######x#").solves_until_grace() == 6
  expect after("#######xx") == Streak { longest: 7 }
  expect after("#".repeat(700)).grace_days == 100
}

test "a miss keeps the progress toward a grace day only if the streak survives it" {
  expect after("##########x####").grace_days == 1
  expect after("###x####").grace_days == 0
}

test "a returned grace day covers a later miss" {
  expect after("#######xx#").current == 1
  expect after("########x#").current == 9
}

test "a pardoned day keeps a streak alive, and neither lengthens it nor earns or costs grace" {
  expect after("######p") == Streak { current: 6, longest: 6 }
  expect after("#######pp#") == Streak { current: 8, longest: 8, grace_days: 1 }
}

test "a pending puzzle joins two runs only if a grace day would cover it" {
  expect after("#-#?#") == Streak { current: 2, longest: 2 }
  expect after("#?##") == Streak { current: 2, longest: 2 }
  expect after("x?#?") == Streak { current: 1, longest: 1 }
  expect after("#######?#") == Streak { current: 8, longest: 8, grace_days: 1 }
  expect after("#######??#") == Streak { current: 7, longest: 7, grace_days: 1 }
  expect after("#############?#") == Streak { current: 14, longest: 14, grace_days: 2 }
}

test "a puzzle is pending until its deadline" {
  date = time.Date { year: 2027, month: 3, day: 1 }
  entry = Puzzle { title: "Crossword", published_at: date.start_of_day() }
  due = date.start_of_day() + 36h
  expect outcome(date, entry, false, false, due - 1ms) == :pending
  expect outcome(date, entry, false, false, due) == :missed
  expect outcome(date, Puzzle { ..entry, is_withdrawn: true }, false, each(false, true), due)
    == :excused
  expect outcome(date, Puzzle { ..entry, is_withdrawn: true }, true, each(false, true), due)
    == :solved
  expect outcome(date, entry, false, true, each(due - 1ms, due)) == :pardoned
}
