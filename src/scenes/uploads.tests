// Uploads of well-formed events: refusals, large batches, turns and faults.
import tasks
import server/scenarios { day, move_clock, set_disk_fault, wait }
import ../main { with_server }
import ./helpers {
  date_of, day_of, event, event_on, log_in, publish_day, publish_days, sign_up, solve, solved_time,
  standing, upload, wednesday,
}

test "an event for an unknown puzzle is refused, and the rest of its batch is kept" with scenarios {
  with_server(() => {
    (editor, ann) = (log_in("chief"), sign_up("ann"))
    publish_days(editor, 1, 2)
    events = [0, 1, 2].map(number => event(number, "finish", "2027-03-01T08:00:00Z"))
    receipt = upload(ann, events)
    expect receipt.int_at("accepted") == 1
    expect receipt.json_at("refused")
      == `[{"index":0,"reason":"unknown_puzzle"},{"index":2,"reason":"unknown_puzzle"}]`

    wait(1h)  // Tuesday's puzzle is released.
    expect upload(ann, events).int_at("accepted") == 2
  })
}

test "a full play refuses other events, but takes a finish" with scenarios {
  with_server(() => {
    publish_days(log_in("chief"), 1, 2)
    ann = sign_up("ann")
    move_clock(day * 3)
    hints = List.filled_by(1001, i => event_on(1, "hint", "08:00:00", device: "{i}"))
    for batch in hints[..1000].chunks(500) { expect upload(ann, batch).int_at("accepted") == 500 }

    unknown = event(0, "open", "2027-03-01T08:00:00Z")
    receipt = upload(ann, [hints[1000], unknown, hints[0], solve(1)[1]] + solve(2))
    expect receipt.body
      == `{"accepted":4,"refused":[{"index":0,"reason":"too_many_events"},`
        + `{"index":1,"reason":"unknown_puzzle"}]}`
    expect standing(ann) == (2, 2, 0)
    expect ann.get("/me/puzzles/2027-03-01").json_at("is_time_complete") == "false"
  })
}

test "a batch may span any number of puzzles" with scenarios {
  with_server(() => {
    publish_days(log_in("chief"), -118, 1)
    ann = sign_up("ann")

    // Days 2 and 3 have no puzzle.
    numbers = List.filled_by(120, i => 1 - i)
    receipt = upload(ann, solve(2)[..1] + numbers.flat_map(number => solve(number)) + solve(3)[..1])
    expect receipt.body
      == `{"accepted":240,"refused":[{"index":0,"reason":"unknown_puzzle"},`
        + `{"index":241,"reason":"unknown_puzzle"}]}`
    expect standing(ann) == (120, 120, 17)
  })
}

test "an upload ignores its idempotency key" with scenarios {
  with_server(() => {
    publish_day(log_in("chief"), 1)
    ann = sign_up("ann").with_header("idempotency-key", "k")
    for sent in solve(1) {
      expect upload(ann, [sent]).body == `{"accepted":1,"refused":[]}`
    }

    expect solved_time(ann, 1) == (300_000, true)
  })
}

test "all of a solver's devices can upload large batches at once" with scenarios {
  with_server(() => {
    publish_days(log_in("chief"), -18, 1)
    devices = [sign_up("ann")] + List.filled_by(19, _ => log_in("ann"))
    accepted = tasks.map_index(20, i => {
      midnight = date_of(1 - i).start_of_day()
      hints = List.filled_by(498, n => event(1 - i, "hint", "{midnight + 1s * n}"))
      upload(devices[i], hints + solve(1 - i)).int_at("accepted")
    })

    expect accepted == List.filled(20, 500) and standing(devices[0]) == (20, 20, 2)
  })
}

// The disk is slow, so each of the others holds the solver's turn for some seconds.
test "an upload that waits too long for its turn gets 429, and can be sent again" with scenarios {
  with_server(() => {
    publish_day(log_in("chief"), wednesday)
    (ann, finish) = (sign_up("ann"), event_on(wednesday, "finish", "08:05:00"))
    set_disk_fault(:slow(3s))
    (_, reply) = tasks.all(
      () => tasks.map_index(9, i => upload(ann, [event_on(wednesday, "hint", "07:0{i}:00")])),
      () => {
        wait(10ms)
        sent = Clock.monotonic()
        (upload(ann, [finish]), Clock.monotonic() - sent)
      },
    )

    set_disk_fault(:ok)
    expect reply.0.status() == 429 and 20s <= reply.1 < 25s
    expect ann.get("/me/puzzles/{date_of(wednesday)}").json_at("finished_at") == "null"
    expect upload(ann, [finish]).int_at("accepted") == 1 and day_of(ann, wednesday).0 == "solved"
  })
}

test "whatever fails, an acknowledged finish is kept and a retry counts once" with scenarios {
  set_time_limit(120s)
  with_server(() => {
    publish_day(log_in("chief"), 1)
    ann = sign_up("ann")
    events = [("open", "00"), ("hint", "03"), ("finish", "05")].map(
      ((kind, minute)) => event_on(1, kind, "08:{minute}:00")
    )
    reply = simulate(() => upload(ann, events))
    if reply.end is :status(200) {
      expect ann.get("/me/puzzles/2027-03-01").json_at("is_on_time") == "true"
    }

    expect upload(ann, events).int_at("accepted") == 3
    play = ann.get("/me/puzzles/2027-03-01")
    expect play.int_at("solving_ms") == 300_000 and play.int_at("hints") == 1
  })
}

// The opens come first, so each solve is saved in two pieces.
test "whatever fails partway through a large batch, a retry completes it" with scenarios {
  set_time_limit(120s)
  with_server(() => {
    publish_days(log_in("chief"), -24, 1)
    ann = sign_up("ann")
    events = [0, 1].flat_map(step => List.filled_by(26, i => solve(1 - i)[step]))
    reply = simulate(() => upload(ann, events))
    if reply.end is :status(200) { expect standing(ann) == (26, 26, 3) }

    expect upload(ann, events).int_at("accepted") == 52
    expect standing(ann) == (26, 26, 3)
    expect ann.get("/me/puzzles/2027-03-01").int_at("solving_ms") == 300_000
  })
}
