import random
import ./play { Kind }

// Each event is a device, a kind and a minute.
fn timed(events: [(Str, Kind, Int)]) -> Timing {
  var play = Play()
  for (device, kind, minute) in events {
    event = Event { at: Moment.epoch() + 1m * minute, kind, device }
    expect play.record(event, deadline: Moment.epoch(), now: Moment.epoch())
  }

  of(play)
}

fn exactly(minutes: Int, hints: Int = 0) -> Timing {
  Timing { solving_ms: minutes * 60_000, hints, is_complete: true }
}

fn at_least(minutes: Int, hints: Int = 0) -> Timing {
  Timing { ..exactly(minutes, hints), is_complete: false }
}

test "pauses aren't counted" {
  expect timed([("a", :open, 0), ("a", :pause, 4), ("a", :open, 60), ("a", :finish, 63)])
    == exactly(7)
}

test "time on two devices at once is counted once" {
  expect timed([("a", :open, 0), ("b", :open, 5), ("a", :pause, 10), ("b", :finish, 12)])
    == exactly(12)
  expect timed([("a", :open, 0), ("b", :open, 5), ("b", :pause, 7), ("a", :finish, 12)])
    == exactly(12)
}

test "nothing after the first finish counts" {
  solve: List<(Str, Kind, Int)> = [("a", :open, 5), ("a", :hint, 6), ("a", :finish, 10)]
  expect timed(solve + [("b", :open, 0), ("b", :finish, 90)]) == exactly(10, hints: 1)
  expect timed(solve + [("a", :open, 20), ("a", :hint, 21), ("b", :pause, 30)])
    == exactly(5, hints: 1)
}

test "a stretch with no open or no pause is left out, and marks the time as incomplete" {
  expect timed([("a", :finish, 9)]) == at_least(0)
  expect timed([("a", :open, 0), ("a", :hint, 2)]) == at_least(2, hints: 1)
  expect timed([("a", :open, 0), ("a", :pause, 2)]) == at_least(2)
  expect timed([("a", :open, 0), ("a", :open, 600), ("a", :finish, 603)]) == at_least(3)
  expect timed([("a", :open, 0), ("b", :open, 600), ("b", :finish, 603)]) == at_least(3)
}

test "an open and a pause at the same instant cancel out" {
  blink: List<(Str, Kind, Int)> = [("a", :pause, 5), ("a", :open, 5)]
  expect timed(blink + [("a", :open, 0), ("a", :finish, 9)]) == exactly(9)
  expect timed(blink + [("a", :open, 7), ("a", :finish, 9)]) == exactly(2)
}

type Minute = Int where 0 <= it <= 12

test "order and repeats make no difference" (drawn: List<(Bool, Kind, Minute)>, seed: u64) {
  events: List<(Str, Kind, Int)> = drawn.map(
    ((is_phone, kind, minute)) => (if is_phone { "phone" } else { "tablet" }, kind, Int(minute))
  )
  var again = events + events, rng = random.new(seed)
  rng.shuffle(edit again)
  expect timed(again) == timed(events)
}

// Each list says whether a device is in use during each minute. The phone finishes as its list
// ends.
test "the time is the minutes in which any device was in use" (
  phone: List<Bool>,
  tablet: List<Bool>,
) {
  var events: List<(Str, Kind, Int)> = [
    ("phone", :open, phone.size),
    ("phone", :finish, phone.size + 1),
  ]
  for (device, minutes) in [("phone", phone), ("tablet", tablet)] {
    for minute, is_used in minutes {
      if is_used {
        events.extend([(device, :open, minute), (device, :pause, minute + 1)])
      }
    }
  }

  var used = 1
  for minute, is_used in phone {
    if is_used or tablet.get(minute) == true { used += 1 }
  }

  expect timed(events) == exactly(used)
}
