// Finishes that are dated after the deadline, and so are on time only by when they arrive.
import tasks
import server/scenarios { TestClient, kill, move_clock, set_disk_fault, start, wait }
import ../main { with_server }
import ./helpers {
  date_of, day_of, event, log_in, publish_day, publish_days, sign_up, solve, upload,
}

// Sets the clock to this long before the deadline of day 1, and slows each write to the disk.
fn near_deadline(lead: Duration, per_write: Duration) -> Moment {
  due = date_of(1).start_of_day() + 36h
  move_clock(due - lead - Clock.now())
  set_disk_fault(:slow(per_write))
  due
}

// A finish of day 1 from a phone whose clock is fast, which dates it after the deadline.
fn fast_finish() -> Text { event(1, "finish", "2027-03-02T12:02:00Z") }

// Sends this many uploads at once, of one hint each.
fn upload_hints(solver: TestClient, count: Int) {
  _ = tasks.map_index(count, i => {
    upload(solver, [event(1, "hint", "{date_of(1).start_of_day() + 1s * i}", "tablet")])
  })
}

test "a finish that arrives before the deadline is on time, though it waits for its turn"
    with scenarios {
  with_server(() => {
    publish_day(log_in("chief"), 1)
    (ann, bob) = (sign_up("ann"), sign_up("bob"))
    due = near_deadline(lead: 5s, per_write: 1s)
    _ = tasks.all(
      () => upload_hints(ann, 8),
      () => {
        wait(100ms)
        expect upload(ann, [fast_finish()]).int_at("accepted") == 1 and Clock.now() > due
      },
      () => {
        wait(5100ms)
        expect upload(bob, [fast_finish()]).int_at("accepted") == 1
      },
    )

    set_disk_fault(:ok)
    for _ in 0..2 {
      expect ann.get("/me/puzzles/2027-03-01").json_at("is_on_time") == "true"
      expect day_of(ann, 1).0 == "solved" and day_of(bob, 1).0 == "missed"
      kill()
      start([])
    }
  })
}

test "the finish at the end of a long batch arrives when the rest of it does" with scenarios {
  with_server(() => {
    publish_days(log_in("chief"), -58, 1)
    ann = sign_up("ann")
    _ = near_deadline(lead: 1s, per_write: 1s)
    finishes = List.filled_by(59, i => solve(i - 58)[1])
    expect upload(ann, finishes + [fast_finish()]).int_at("accepted") == 60
    expect day_of(ann, 1).0 == "solved"
  })
}

// By default, the server library runs 512 requests at once, and the rest wait to be read.
test "a finish arrives in time from behind a crowd of uploads" with scenarios {
  set_time_limit(120s)
  with_server(() => {
    publish_day(log_in("chief"), 1)
    ann = sign_up("ann")
    _ = near_deadline(lead: 500ms, per_write: 10ms)
    (_, receipt) = tasks.all(
      () => upload_hints(ann, 800),
      () => {
        wait(100ms)
        upload(ann, [fast_finish()])
      },
    )

    expect receipt.int_at("accepted") == 1 and day_of(ann, 1).0 == "solved"
  })
}

test "a finish that gets 429 has to arrive again, which may be too late" with scenarios {
  with_server(() => {
    publish_day(log_in("chief"), 1)
    ann = sign_up("ann")
    _ = near_deadline(lead: 5s, per_write: 3s)
    (_, reply) = tasks.all(
      () => upload_hints(ann, 9),
      () => {
        wait(10ms)
        upload(ann, [fast_finish()])
      },
    )

    expect reply.status() == 429
    expect upload(ann, [fast_finish()]).int_at("accepted") == 1 and day_of(ann, 1).0 == "missed"
  })
}

test "a finish is on time if the clock is set back to before the deadline while it waits"
    with scenarios {
  with_server(() => {
    publish_day(log_in("chief"), 1)
    ann = sign_up("ann")
    _ = near_deadline(lead: -1m, per_write: 1s)
    (_, receipt, _) = tasks.all(
      () => upload_hints(ann, 3),
      () => {
        wait(100ms)
        upload(ann, [fast_finish()])
      },
      () => {
        wait(200ms)
        move_clock(-1h)
      },
    )

    expect receipt.int_at("accepted") == 1 and day_of(ann, 1).0 == "solved"
  })
}

type Tenths = Int where 0 <= it <= 20  // of a second
type Ahead = Int where 0 <= it <= 4

// Each write takes up to 2 s. Ahead of the finish are Ann's uploads, Bob's, and the other pieces of
// its own batch. Its body ends `margin` and 50 ms before the deadline, or that long after it.
test "a finish is on time just if its body ends before the deadline, whatever it then waits for" (
  per_write: Tenths,
  own: Ahead,
  others: Ahead,
  pieces: Ahead,
  sending: Tenths,
  margin: Tenths,
  is_early: Bool,
) with scenarios {
  set_time_limit(120s)
  with_server(() => {
    publish_days(log_in("chief"), -24, 1)
    (ann, bob) = (sign_up("ann"), sign_up("bob"))
    batch = List.filled_by(25 * Int(pieces), i => solve(1 - i % 26)[0]) + [fast_finish()]
    lead = (50ms + 100ms * margin) * if is_early { 1 } else { -1 }
    _ = near_deadline(lead + 100ms * sending, 100ms * per_write)
    (_, _, receipt) = tasks.all(
      () => upload_hints(ann, own),
      () => upload_hints(bob, others),
      () => upload(ann.with_slow_body(100ms * sending), batch),
    )

    expect receipt.int_at("accepted") == batch.size
    expect ann.get("/me/puzzles/2027-03-01").json_at("is_on_time") == "{is_early}"
  })
}
