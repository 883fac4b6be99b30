fn minute(number: Int) -> Moment { Moment.epoch() + 1m * number }

const release = Moment.epoch()

fn due_at(deadline: Int) -> Window { Window { release, deadline: minute(deadline) } }

fn event(kind: Kind, at: Int) -> Event { Event { at: minute(at), kind, device: "phone" } }

fn is_on_time(finished: Int, uploaded: Int) -> Bool {
  var play = Play()
  _ = play.record(event(:finish, finished), due_at(100), arrived: minute(uploaded))
  play.is_on_time
}

expect is_on_time(finished: 99, uploaded: 9_000_000)
expect not is_on_time(finished: 100, uploaded: 100)
expect is_on_time(finished: 500, uploaded: 99)

test "the earliest finish counts, whichever arrives first" {
  var play = Play()
  for at in each([50, 150], [150, 50]) {
    expect play.record(event(:finish, at), due_at(100), arrived: minute(200))
  }

  expect play.shown_finish(release) == minute(50) and play.is_on_time
}

test "a full play still takes a repeat and a finish" {
  var play = Play()
  for at in 0..1000 {
    expect play.record(event(:hint, at), due_at(5000), arrived: minute(9000))
  }

  expect not play.record(event(:hint, 1000), due_at(5000), arrived: minute(9000))
  expect play.record(event(:hint, 7), due_at(5000), arrived: minute(9000))
  expect play.record(event(:finish, 1000), due_at(5000), arrived: minute(9000))
  expect play.is_on_time and play.events.size == 1000
}

fn full_play() -> Play {
  Play { events: List.filled_by(1000, at => event(:hint, at)) }
}

test "a finish from before the release gives way to any other, even in a full play" {
  var play = each(Play(), full_play())
  for at in each([-5, 200, 150, -9], [150, -9, 200, -5], [-9, -5, 150, 200]) {
    expect play.record(event(:finish, at), due_at(100), arrived: minute(9000))
  }

  expect play.shown_finish(release) == minute(150) and play.is_on_time
}

test "a row that has no kept end still ends at its earliest finish from the release on" {
  var listed = Play { events: [event(:finish, -5), event(:finish, 50)], first_finish: minute(-5) }
  var unlisted = Play { ..full_play(), first_finish: minute(50) }
  for at in [-9, 60] {
    expect listed.shown_finish(release) == minute(50)
      and unlisted.shown_finish(release) == minute(50)
    expect listed.record(event(:finish, at), due_at(100), arrived: minute(9000))
    expect unlisted.record(event(:finish, at), due_at(100), arrived: minute(9000))
  }

  expect listed.shown_finish(release) == minute(50) and unlisted.shown_finish(release) == minute(50)
}
