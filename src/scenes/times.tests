// Solving times: several devices, wrong clocks, and missing or tied events.
import tasks
import server/scenarios { TestClient }
import ../main { with_server }
import ./helpers {
  date_of, event, event_on, log_in, publish_day, sign_up, solved_time, upload, wednesday,
}

// Publishes Monday's puzzle, and has Ann upload these one at a time, in order or in reverse.
fn play_monday(events: [Text]) -> TestClient {
  publish_day(log_in("chief"), 1)
  ann = sign_up("ann")
  for sent in each(copy events, events.reversed()) {
    expect upload(ann, [sent]).int_at("accepted") == 1
  }

  ann
}

test "two devices that upload at once are merged into one time" with scenarios {
  with_server(() => {
    publish_day(log_in("chief"), 1)
    devices = [sign_up("ann"), log_in("ann")]
    batches = [
      [event_on(1, "open", "08:00:00"), event_on(1, "pause", "08:10:00")],
      [
        event(1, "open", "2027-03-01T03:05:00-05:00", device: "tablet"),
        event(1, "finish", "2027-03-01T03:12:00-05:00", device: "tablet"),
      ],
    ]

    _ = simulate(only: [], () => tasks.map_index(2, i => upload(devices[i], batches[i])))
    play = devices[0].get("/me/puzzles/2027-03-01")
    expect play.int_at("solving_ms") == 720_000 and play.json_at("is_time_complete") == "true"
    expect play.text_at("finished_at") == "2027-03-01T08:12:00.000Z"
    expect sign_up("bo").get("/me/puzzles/2027-03-01").json_at("finished_at") == "null"
    expect devices[0].get("/me/puzzles/2027-02-28").status() == 404
  })
}

test "a finish from before the release is on time, but doesn't end the solve" with scenarios {
  with_server(() => {
    publish_day(log_in("chief"), wednesday)
    (ann, bo) = (sign_up("ann"), sign_up("bo"))
    phone: List<Text> = [
      event_on(wednesday, "open", "08:00:00"),
      event_on(wednesday, "finish", "08:05:00"),
    ]
    tablet: List<Text> = [event(wednesday, "finish", "1970-01-01T00:00:01Z", device: "tablet")]
    for batch in each([phone, tablet], [tablet, phone]) { _ = upload(ann, batch) }
    expect solved_time(ann, wednesday) == (300_000, false)
    expect ann.get("/me/puzzles/{date_of(wednesday)}").text_at("finished_at")
      == "2027-01-06T08:05:00.000Z"

    expect upload(bo, tablet).int_at("accepted") == 1
    expect solved_time(bo, wednesday) == (0, false)
    expect bo.get("/me/puzzles/{date_of(wednesday)}").text_at("finished_at")
      == "1970-01-01T00:00:01.000Z"
  })
}

test "an open from before the release starts no stretch" with scenarios {
  with_server(() => {
    publish_day(log_in("chief"), wednesday)
    (ann, bo, cy) = (sign_up("ann"), sign_up("bo"), sign_up("cy"))
    opened = event(wednesday, "open", "1971-02-05T00:00:00Z")
    _ = upload(ann, [opened, event_on(wednesday, "finish", "08:00:00")])
    expect solved_time(ann, wednesday) == (0, false)

    finished = event(wednesday, "finish", "2027-01-05T10:05:00Z")
    _ = upload(bo, [event(wednesday, "open", "2027-01-05T10:00:00.000Z"), finished])
    _ = upload(cy, [event(wednesday, "open", "2027-01-05T09:59:59.999Z"), finished])
    expect solved_time(bo, wednesday) == (300_000, true)
    expect solved_time(cy, wednesday) == (0, false)
  })
}

test "a time is incomplete while a stretch that outlasts the solve is missing its open"
    with scenarios {
  with_server(() => {
    ann = play_monday([
      event_on(1, "open", "08:29:00"),
      event_on(1, "finish", "08:30:00"),
      event_on(1, each("pause", "hint", "finish"), "08:31:00", "tablet"),
    ])
    expect solved_time(ann, 1) == (60_000, false)

    (opened, solving_ms) = each(("08:00:00", 1_800_000), ("08:30:30", 60_000))
    _ = upload(ann, [event_on(1, "open", opened, "tablet")])
    expect solved_time(ann, 1) == (solving_ms, true)
  })
}

test "only a device's first event from the end of the solve on can lack an open" with scenarios {
  with_server(() => {
    ann = play_monday([
      event_on(1, "open", "08:00:00"),
      event_on(1, "finish", "08:05:00"),
      event_on(1, "pause", "08:05:00.060"),
      event_on(1, "open", "09:00:00", "tablet"),
      event_on(1, "pause", "09:01:00", "tablet"),
      event_on(1, "pause", "09:02:00", "tablet"),
    ])
    expect solved_time(ann, 1) == (300_000, true)
  })
}

test "a stretch that's missing its pause doesn't count up to an open and a pause that tie"
    with scenarios {
  with_server(() => {
    tied_at = each("20:00:00.000", "18:00:00.000")
    ann = play_monday([
      event_on(1, "open", "08:00:00"),
      event_on(1, "open", "19:00:00", "tablet"),
      event_on(1, "finish", "19:05:00", "tablet"),
      event_on(1, "open", tied_at),
      event_on(1, "pause", tied_at),
    ])
    expect solved_time(ann, 1) == (300_000, false)

    _ = upload(ann, [event_on(1, "pause", "08:10:00")])
    expect solved_time(ann, 1) == (900_000, true)
  })
}

test "a stretch runs on through a pause and an open that tie" with scenarios {
  with_server(() => {
    ann = play_monday([
      event_on(1, "open", "08:00:00"),
      event_on(1, "pause", "08:03:00.000"),
      event_on(1, "open", "08:03:00.000"),
      event_on(1, "finish", "08:05:00"),
    ])
    expect solved_time(ann, 1) == (300_000, true)
  })
}

test "a finish within a second of its own device's pause needs no open" with scenarios {
  with_server(() => {
    (device, finished, is_complete) = each(
      ("phone", "08:05:00.060", true),
      ("phone", "08:05:01.000", true),
      ("phone", "08:05:01.001", false),
      ("tablet", "08:05:00.060", false),
    )
    ann = play_monday([
      event_on(1, "open", "08:00:00"),
      event_on(1, "pause", "08:05:00"),
      event_on(1, "finish", finished, device),
    ])
    expect solved_time(ann, 1) == (300_000, is_complete)
    expect ann.get("/me/puzzles/2027-03-01").text_at("finished_at") == "2027-03-01T{finished}Z"
    expect ann.get("/me/pace").json_at("weekdays.0.best_ms")
      == if is_complete { "300000" } else { "null" }
  })
}

test "a hint within a second of a pause still needs its open" with scenarios {
  with_server(() => {
    ann = play_monday([
      event_on(1, "open", "08:00:00"),
      event_on(1, "pause", "08:05:00"),
      event_on(1, "hint", "08:05:00.060"),
      event_on(1, "finish", "08:05:00.500"),
    ])
    expect solved_time(ann, 1) == (300_000, false)
    expect ann.get("/me/puzzles/2027-03-01").int_at("hints") == 1
  })
}

test "a pause that was canceled out doesn't excuse a finish just after it" with scenarios {
  with_server(() => {
    ann = play_monday([
      event_on(1, "open", "08:00:00"),
      event_on(1, "pause", "08:02:00"),
      event_on(1, "open", "08:05:00.000"),
      event_on(1, "pause", "08:05:00.000"),
      event_on(1, "finish", "08:05:00.060"),
    ])
    expect solved_time(ann, 1) == (120_000, false)
  })
}
