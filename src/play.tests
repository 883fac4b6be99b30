fn minute(number: Int) -> Moment { Moment.epoch() + 1m * number }

fn event(kind: Kind, at: Int) -> Event { Event { at: minute(at), kind, device: "phone" } }

fn is_on_time(finished: Int, uploaded: Int) -> Bool {
  var play = Play()
  _ = play.record(event(:finish, finished), deadline: minute(100), now: minute(uploaded))
  play.is_on_time
}

expect is_on_time(finished: 99, uploaded: 9_000_000)
expect not is_on_time(finished: 100, uploaded: 100)
expect is_on_time(finished: 500, uploaded: 99)

test "the earliest finish counts, whichever arrives first" {
  var play = Play()
  for at in each([50, 150], [150, 50]) {
    expect play.record(event(:finish, at), minute(100), minute(200))
  }

  expect play.finished_at == minute(50) and play.is_on_time
}

test "a full play still takes a repeat and a finish" {
  var play = Play()
  for at in 0..1000 {
    expect play.record(event(:hint, at), minute(5000), minute(9000))
  }

  expect not play.record(event(:hint, 1000), minute(5000), minute(9000))
  expect play.record(event(:hint, 7), minute(5000), minute(9000))
  expect play.record(event(:finish, 1000), minute(5000), minute(9000))
  expect play.is_on_time and play.events.size == 1000
}
