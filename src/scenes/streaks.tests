// Streaks and grace days.
import server/scenarios { day, kill, move_clock, start }
import ../main { with_server }
import ./helpers {
  event, log_in, publish_day, publish_days, sign_up, standing, upload, upload_solves, withdraw_day,
}

test "a late upload mends the streak and returns its grace day" with scenarios {
  with_server(() => {
    publish_days(log_in("chief"), 1, 12)
    ann = sign_up("ann")
    move_clock(day * 9)  // It's day 10. Day 8 is overdue, and day 9 has three hours left.
    upload_solves(ann, [1, 2, 3, 4, 5, 6, 7, 10])
    expect standing(ann) == (7, 7, 0)
    expect ann.get("/me/history?before=2027-03-10&limit=2").json_at("days")
      == `[{"date":"2027-03-09","outcome":"pending","spent_grace_day":false},`
        + `{"date":"2027-03-08","outcome":"missed","spent_grace_day":true}]`

    move_clock(3h)
    expect standing(ann) == (1, 7, 0)
    upload_solves(ann, [8])  // Its grace day moves on to day 9.
    expect standing(ann) == (9, 9, 0)
    upload_solves(ann, [9])
    kill()
    start([])
    expect standing(ann) == (10, 10, 1)
    expect ann.get("/me/streak").int_at("solves_until_grace_day") == 4
    expect not ann.get("/me/history").contains(`"spent_grace_day":true`)
  })
}

test "a finish counts years later, but only if it was before the deadline" with scenarios {
  with_server(() => {
    publish_day(log_in("chief"), 1)
    _ = (sign_up("ann"), sign_up("bo"))
    move_clock(day * 1000)
    (ann, bo) = (log_in("ann"), log_in("bo"))
    _ = upload(ann, [event(1, "finish", "2027-03-01T23:59:59.999-12:00")])
    _ = upload(bo, [event(1, "finish", "2027-03-02T12:00:00Z")])
    expect standing(ann) == (1, 1, 0) and standing(bo) == (0, 0, 0)
  })
}

test "a withdrawal mends a streak, and takes nothing from those who solved it" with scenarios {
  with_server(() => {
    (editor, ann, bo) = (log_in("chief"), sign_up("ann"), sign_up("bo"))
    publish_days(editor, 1, 9)
    move_clock(day * 10)
    upload_solves(ann, [1, 2, 4, 5, 6, 7, 8, 9])
    upload_solves(bo, [1, 2, 3, 4, 5, 6, 7, 9])  // Day 3 helped to earn the grace for day 8.
    expect standing(ann) == (6, 6, 0) and standing(bo) == (8, 8, 0)
    withdraw_day(editor, 3)
    expect standing(ann) == (8, 8, 1) and standing(bo) == (8, 8, 0)
  })
}

test "a date with no puzzle, or with one that was published afterward, breaks nothing"
    with scenarios {
  with_server(() => {
    (editor, ann) = (log_in("chief"), sign_up("ann"))
    for number in [1, 3] { publish_day(editor, number) }
    move_clock(day * 4)
    upload_solves(ann, [1, 3])
    expect standing(ann) == (2, 2, 0)
    publish_day(editor, 2)
    expect standing(ann) == (2, 2, 0)
  })
}

test "a solve after a skipped puzzle earns nothing that the deadline takes back" with scenarios {
  with_server(() => {
    publish_days(log_in("chief"), 1, 8)
    (ann, bo) = (sign_up("ann"), sign_up("bo"))
    move_clock(day * 7)  // It's day 8, and day 7 has three hours left.
    for solver in [ann, bo] { upload_solves(solver, [1, 2, 3, 4, 5, 6, 8]) }
    expect standing(ann) == (6, 6, 0)

    upload_solves(bo, [7])
    move_clock(3h)
    expect standing(ann) == (1, 6, 0) and standing(bo) == (8, 8, 1)
  })
}

type Skipped = Int where 2 <= it <= 17

// Ann plays at 11:00 each day, when three puzzles are open, and the oldest of them is due at noon.
test "no deadline takes back a record or a grace day" (skipped: List<Skipped>, plays_ahead: Bool)
    with scenarios {
  set_time_limit(120s)
  with_server(() => {
    publish_days(log_in("chief"), 1, 18)
    (ann, misses) = (sign_up("ann"), skipped.first_items(3).map(number => Int(number)))
    move_clock(day + 2h)
    upload_solves(ann, [1])
    for today in 2..=18 {
      wanted: List<Int> = if plays_ahead and today < 18 { [today, today + 1] } else { [today] }
      upload_solves(ann, wanted.filter(number => not misses.has(number)))
      (current, longest, grace_days) = standing(ann)
      expect current <= longest

      move_clock(2h)
      cost = if misses.has(today - 1) { 1 } else { 0 }
      expect standing(ann).1 == longest
      if cost <= grace_days {
        expect standing(ann).0 == current and standing(ann).2 >= grace_days - cost
      }

      move_clock(22h)
    }
  })
}
