import random
import time
import ./model { Action }
import ./play { Kind }

const monday = time.Date { year: 1969, month: 12, day: 29 }
const released = puzzle.release(monday)  // It's some days before time 0.

type Minute = Int where 0 <= it <= 12
type Gadget = phone | tablet | laptop

// `start` is the rest before it, and `hint` is counted from its open.
type Stretch { gadget: Gadget, start: Minute, hint: Minute?, length: Minute, is_finish: Bool }

fn play_of(actions: [Action]) -> Play {
  window = Window { release: released, deadline: Moment.epoch() }
  var play = Play()
  for action in actions {
    event = Event { at: Moment.from_ms(action.at), kind: action.kind, device: action.device }
    expect play.record(event, window, arrived: Moment.epoch())
  }

  play
}

// Each event is a device, a kind and a minute.
fn timed(events: [(Str, Kind, Int)]) -> Timing {
  actions = events.map(((device, kind, minute)) => Action { device, kind, at: minute * 60_000 })
  of(play_of(actions), monday)
}

fn exactly(minutes: Int, hints: Int = 0) -> Timing {
  Timing { solving_ms: minutes * 60_000, hints, is_complete: true }
}

fn at_least(minutes: Int, hints: Int = 0) -> Timing {
  Timing { ..exactly(minutes, hints), is_complete: false }
}

// It also stretches the times, so that the gaps between them fall on both sides of one second.
fn agrees_with_model(drawn: [Action]) -> Bool {
  [1, 500, 1001].all(scale => {
    actions = drawn.map(it => Action { ..it, at: it.at * scale })
    play = play_of(actions)
    model.Timed { finished_at, solving_ms, hints, is_complete } = model.timed(actions, monday)
    play.shown_finish(released)?.ms() == finished_at
      and of(play, monday) == Timing { solving_ms, hints, is_complete }
  })
}

// All that the devices would send for the first six stretches, from the time `first` on. Each rest
// and each stretch is longer by `padding`, and all of these are in units of `unit_ms`.
fn lay_out(stretches: [Stretch], first: Int, padding: Int, unit_ms: Int) -> List<Action> {
  var actions = List<Action>(), free_at = [first; 3]
  for stretch in stretches.first_items(6) {
    start = free_at[Int(stretch.gadget)] + padding + stretch.start
    end = start + padding + stretch.length
    var steps: List<(Kind, Int)> = [(:open, start)]
    if stretch.hint is some(after) { steps.push((:hint, min(start + after, end))) }
    steps.push((if stretch.is_finish { :finish } else { :pause }, end))
    for (kind, at) in steps {
      actions.push(Action { device: stretch.gadget.name, kind, at: at * unit_ms })
    }

    free_at[Int(stretch.gadget)] = end
  }

  actions
}

// Each rest and each stretch takes a minute or more, as in real play.
fn really_played(stretches: [Stretch]) -> List<Action> {
  lay_out(stretches, first: 0, padding: 1, unit_ms: 60_000)
}

test "pauses aren't counted" {
  expect timed([("a", :open, 0), ("a", :pause, 4), ("a", :open, 60), ("a", :finish, 63)])
    == exactly(7)
}

test "time on two devices at once is counted once" {
  expect timed([("a", :open, 0), ("b", :open, 5), ("a", :pause, 10), ("b", :finish, 12)])
    == exactly(12)
  expect timed([("a", :open, 0), ("b", :open, 5), ("b", :pause, 7), ("a", :finish, 12)])
    == exactly(12)
}

test "no time or hint after the first finish counts" {
  solve: List<(Str, Kind, Int)> = [("a", :open, 5), ("a", :hint, 6), ("a", :finish, 10)]
  expect timed(solve + [("b", :open, 0), ("b", :finish, 90)]) == exactly(10, hints: 1)
  expect timed(solve + [("a", :open, 20), ("a", :hint, 21)]) == exactly(5, hints: 1)
}

test "another device's pause after the finish leaves the time incomplete until it has an open" {
  solve: List<(Str, Kind, Int)> = [("a", :open, 5), ("a", :hint, 6), ("a", :finish, 10)]
  later: List<(Str, Kind, Int)> = [("a", :open, 20), ("a", :hint, 21), ("b", :pause, 30)]
  expect timed(solve + later) == at_least(5, hints: 1)
  expect timed(solve + later + [("b", :open, 25)]) == exactly(5, hints: 1)
}

test "a stretch with no open or no pause is left out, and marks the time as incomplete" {
  expect timed([("a", :finish, 9)]) == at_least(0)
  expect timed([("a", :open, 0), ("a", :hint, 2)]) == at_least(2, hints: 1)
  expect timed([("a", :open, 0), ("a", :pause, 2)]) == at_least(2)
  expect timed([("a", :open, 0), ("a", :open, 600), ("a", :finish, 603)]) == at_least(3)
  expect timed([("a", :open, 0), ("b", :open, 600), ("b", :finish, 603)]) == at_least(3)
}

test "an event from before the release starts and ends nothing, but a hint is still a hint" {
  early = -10_000
  solve: List<(Str, Kind, Int)> = [("a", :open, 5), ("a", :finish, 10)]
  expect timed(solve + [(each("a", "b"), each(Kind.open, :pause, :finish), early)]) == at_least(5)
  expect timed(solve + [("a", :hint, early)]) == at_least(5, hints: 1)
  expect timed([("a", :finish, early), ("a", :open, 0), ("a", :hint, 1), ("a", :pause, 2)])
    == at_least(2, hints: 1)
}

test "an open and a pause at the same instant cancel out" {
  blink: List<(Str, Kind, Int)> = [("a", :pause, 5), ("a", :open, 5)]
  expect timed(blink + [("a", :open, 0), ("a", :finish, 9)]) == exactly(9)
  expect timed(blink + [("a", :open, 7), ("a", :finish, 9)]) == exactly(2)
}

test "order and repeats make no difference" (drawn: List<(Bool, Kind, Minute)>, seed: u64) {
  events: List<(Str, Kind, Int)> = drawn.map(
    ((is_phone, kind, minute)) => (if is_phone { "phone" } else { "tablet" }, kind, Int(minute))
  )
  var again = events + events, rng = random.new(seed)
  rng.shuffle(edit again)
  expect timed(again) == timed(events)
}

// Each list says whether a device is in use during each minute. The phone finishes as its list
// ends.
test "the time is the minutes in which any device was in use" (
  phone: List<Bool>,
  tablet: List<Bool>,
) {
  var events: List<(Str, Kind, Int)> = [
    ("phone", :open, phone.size),
    ("phone", :finish, phone.size + 1),
  ]
  for (device, minutes) in [("phone", phone), ("tablet", tablet)] {
    for minute, is_used in minutes {
      if is_used {
        events.extend([(device, :open, minute), (device, :pause, minute + 1)])
      }
    }
  }

  var used = 1
  for minute, is_used in phone {
    if is_used or tablet.get(minute) == true { used += 1 }
  }

  expect timed(events) == exactly(used)
}

test "a complete time is the real one, whichever opens are lost" (stretches: List<Stretch>) {
  sent = really_played(stretches)
  real = of(play_of(sent), monday)
  expect real.is_complete == sent.any(it => it.kind is :finish)

  opens = sent.filter(it => it.kind is :open)
  for chosen in 0..1 << opens.size {
    arrived = sent.filter(it => not (opens.find(it) is some(bit) and ((chosen >> bit) & 1) == 1))
    found = of(play_of(arrived), monday)
    if found.is_complete { expect found == real }
  }
}

type Lag = Int where 1 <= it <= 2000  // in milliseconds

// An open in the same millisecond as the finish would add no time, and leave nothing missing.
test "an app that pauses up to a second before each finish gets its whole time" (
  stretches: List<Stretch>,
  lag: Lag,
) {
  var sent = List<Action>(), opens = List<Action>()
  for action in really_played(stretches) {
    if action.kind is :finish {
      sent.extend([Action { ..action, kind: :pause }, Action { ..action, at: action.at + lag }])
      opens.push(Action { ..action, kind: :open, at: action.at + lag })
    } else {
      sent.push(action)
    }
  }

  whole = of(play_of(sent + opens), monday)
  expect of(play_of(sent), monday)
    == Timing { ..whole, is_complete: not opens.is_empty() and lag <= 1000 }
}

test "an open and a pause in one millisecond change no time, wherever they fall" (
  drawn: List<(Gadget, Kind, Minute)>,
) {
  sent = drawn.first_items(10).map(((gadget, kind, at)) => Action { device: gadget.name, kind, at })
  without = of(play_of(sent), monday)
  for gadget in Gadget.all {
    for at in -1..=13 {
      pair = [Kind.open, :pause].map(kind => Action { device: gadget.name, kind, at })
      if pair.any(it => sent.has(it)) { continue }  // A repeat is no new event.
      expect of(play_of(sent + pair), monday) == without
    }
  }
}

test "a time agrees with the model on any events" (drawn: List<(Gadget, Kind, Minute)>) {
  expect agrees_with_model(drawn.map(((gadget, kind, at)) => Action {
    device: gadget.name,
    kind,
    at,
  }))
}

// Events that are drawn one by one seldom make a complete time, so these start from whole
// stretches.
test "a time agrees with the model, whichever events are lost" (
  stretches: List<Stretch>,
  lost: List<Minute>,
) {
  var actions = lay_out(stretches, first: -5, padding: 0, unit_ms: 1)
  expect agrees_with_model(actions)
  for index in lost {
    if index < actions.size { actions.remove(index) }
    expect agrees_with_model(actions)
  }
}

// This is where the ties are. Another device finishes before, among or after these events.
test "a time agrees with the model on all that one device can do in three milliseconds" {
  finished_at = each(0, 1, 3)
  for chosen in 0..4096 {
    var actions: List<Action> = [
      Action { device: "tablet", kind: :open, at: finished_at },
      Action { device: "tablet", kind: :finish, at: finished_at },
    ]
    for bit in 0..12 {
      if ((chosen >> bit) & 1) == 1 {
        actions.push(Action { device: "phone", kind: Kind.all[bit % 4], at: bit / 4 })
      }
    }

    expect agrees_with_model(actions)
  }
}
