// Restoring a withdrawn puzzle.
import tasks
import server/scenarios { TestClient, anonymous, kill, move_clock, start }
import ../main { with_server }
import ./helpers {
  appeal_days, appealed, date_of, day_of, decide, is_conflict, listed, log_in, missing,
  monday_solver, new_editor, no_appeals, publish_days, restore_day, set_up_march, set_up_mondays,
  sign_up, solve, stakes, standing, upload, upload_solves, withdraw_day,
}

// Ann, Bob and Cat, who have each solved all four Mondays. Returns Ann.
fn add_regulars() -> TestClient {
  ann = monday_solver("ann", [10, 6, 14, 12])
  _ = monday_solver("bob", [20, 20, 20, 30])
  _ = monday_solver("cat", [10, 30, 20, 10])
  ann
}

// The number of timed solves, the best time and the usual one.
fn monday_pace(solver: TestClient) -> (Int, Int, Int) {
  pace = solver.get("/me/pace")
  (
    pace.int_at("weekdays.0.timed_solves"),
    pace.int_at("weekdays.0.best_ms"),
    pace.int_at("weekdays.0.usual_ms"),
  )
}

test "a restoration needs an editor and a puzzle, and a new title isn't one" with scenarios {
  with_server(() => {
    (editor, ann) = (set_up_mondays(today: 24), add_regulars())
    withdraw_day(editor, 8)
    expect anonymous().post("/puzzles/2027-03-08/restore", "").status() == 401
    expect ann.post("/puzzles/2027-03-08/restore", "").status() == 403
    for date in ["2027-03-09", "2027-02-30"] {
      expect editor.post("/puzzles/{date}/restore", "").status() == 404
    }

    expect editor.put("/puzzles/2027-03-08", `{"title":"Mini"}`).status() == 200
    expect ann.get("/puzzles").json_at("puzzles.2.is_withdrawn") == "true"
  })
}

test "restoring a puzzle that isn't withdrawn changes nothing" with scenarios {
  with_server(() => {
    (editor, ann, idler) = (set_up_mondays(today: 24), add_regulars(), sign_up("idler"))
    paths = ["/puzzles", "/me/pace", "/me/history", "/me/streak"]
    before = paths.map(path => ann.get(path).body)
    expect restore_day(editor, 15).json_at("can_break_streak") == "true"
    expect paths.map(path => ann.get(path).body) == before
    expect day_of(idler, 15).0 == "missed"
  })
}

test "a restoration outlasts a restart, and may be repeated or undone" with scenarios {
  with_server(() => {
    (editor, ann) = (set_up_mondays(today: 24), add_regulars())
    withdraw_day(editor, 8)
    restored = restore_day(editor, 8).body
    expect restore_day(editor, 8).body == restored

    kill()
    start([])
    expect ann.get("/puzzles").json_at("puzzles.2") == restored and monday_pace(ann).1 == 360_000
    withdraw_day(editor, 8)
    expect monday_pace(ann).1 == 600_000
    expect restore_day(editor, 8).body == restored and monday_pace(ann).1 == 360_000
  })
}

test "a restored puzzle's solves count toward a pace again, and its plays are unchanged"
    with scenarios {
  with_server(() => {
    (editor, ann) = (set_up_mondays(today: 24), add_regulars())
    play = ann.get("/me/puzzles/2027-03-08")
    expect play.int_at("solving_ms") == 360_000 and play.json_at("is_on_time") == "true"
    expect standing(ann).0 == 4

    withdraw_day(editor, 8)
    expect monday_pace(ann) == (3, 600_000, 720_000)
    expect ann.get("/me/puzzles/2027-03-08").body == play.body and standing(ann).0 == 4

    expect restore_day(new_editor(editor, sign_up("ed")), 8).body
      == `{"date":"2027-03-08","title":"Crossword","released_at":"2027-03-07T10:00:00.000Z",`
        + `"due_at":"2027-03-09T12:00:00.000Z","is_withdrawn":false,"can_break_streak":false}`
    expect monday_pace(ann) == (4, 360_000, 660_000)
    expect ann.get("/me/puzzles/2027-03-08").body == play.body and standing(ann).0 == 4
  })
}

test "a restored puzzle counts toward later percentages and difficulty" with scenarios {
  with_server(() => {
    (editor, ann) = (set_up_mondays(today: 24), add_regulars())
    (play, difficulty) = ("/me/puzzles/2027-03-22", "/puzzles/2027-03-22/difficulty")
    withdraw_day(editor, 8)
    expect ann.get(play).json_at("usual_ms") == "null"
    expect editor.get(difficulty).int_at("compared") == 0
    expect editor.get(difficulty).json_at("percent_of_usual") == "null"

    _ = restore_day(editor, 8)
    expect ann.get(play).int_at("usual_ms") == 600_000
    expect ann.get(play).int_at("percent_of_usual") == 120
    expect editor.get(difficulty).int_at("compared") == 3
    expect editor.get(difficulty).int_at("percent_of_usual") == 120
  })
}

test "a solve that was uploaded during a withdrawal counts once it's undone" with scenarios {
  with_server(() => {
    (editor, _) = (set_up_mondays(today: 24), add_regulars())
    withdraw_day(editor, 8)
    dan = monday_solver("dan", [9, 4, 8, 6])
    expect monday_pace(dan).1 == 360_000

    _ = restore_day(editor, 8)
    expect monday_pace(dan).1 == 240_000
    expect dan.get("/me/puzzles/2027-03-22").int_at("percent_of_usual") == 75
    expect editor.get("/puzzles/2027-03-22/difficulty").int_at("compared") == 4
  })
}

test "a restoration costs those who skipped the puzzle no streak and no grace day" with scenarios {
  with_server(() => {
    editor = set_up_march()
    (ann, bob) = (missing("ann", [5]), missing("bob", [9]))
    expect standing(ann) == (7, 7, 1) and standing(bob) == (11, 11, 0)
    for number in [5, 9] {
      withdraw_day(editor, number)
      _ = restore_day(editor, number)
      expect editor.put("/puzzles/{date_of(number)}", `{"title":"Mini"}`).status() == 200
    }

    kill()
    start([])
    expect standing(ann) == (11, 11, 1) and day_of(ann, 5) == ("excused", false)
    expect standing(bob) == (11, 11, 1) and day_of(bob, 9) == ("excused", false)
  })
}

// Day 3 is released 25 hours after the start, and is due 50 hours later.
test "a puzzle that's restored before its deadline is excused, and can be solved" with scenarios {
  with_server(() => {
    (editor, ann, bob) = (log_in("chief"), sign_up("ann"), sign_up("bob"))
    publish_days(editor, 1, 4)
    withdraw_day(editor, 3)
    hours = each(0, 26, 74)
    move_clock(1h * hours)
    _ = restore_day(editor, 3)
    move_clock(1h * (74 - hours))
    upload_solves(ann, [1, 2, 4])
    upload_solves(bob, [1, 2, 3, 4])
    for _ in 0..2 {
      expect standing(ann) == (3, 3, 0) and day_of(ann, 3).0 == "excused"
      expect standing(bob) == (4, 4, 0)
      move_clock(2h)
    }
  })
}

test "a restoration reopens no moot appeal" with scenarios {
  with_server(() => {
    (editor, dan) = (set_up_march(), missing("dan", [5]))
    id = appealed(dan, 5, 5)
    withdraw_day(editor, 5)
    _ = restore_day(editor, 5)
    expect listed(dan.get("/me/appeals"), "status") == ["moot"]
    expect editor.get("/appeals").body == no_appeals
    expect is_conflict(decide(editor, id, "grant"), "not_open")
    expect is_conflict(appeal_days(dan, 5, 5), "nothing_missed")
  })
}

test "a pardon shows again once its puzzle is restored" with scenarios {
  with_server(() => {
    (editor, cat) = (set_up_march(), missing("cat", [5, 12]))
    _ = decide(editor, appealed(cat, 5, 5), "grant")
    _ = appealed(cat, 12, 12)
    withdraw_day(editor, 5)
    expect day_of(cat, 5).0 == "excused" and stakes(editor) == (10, 10, 0)
    _ = restore_day(editor, 5)
    expect day_of(cat, 5) == ("pardoned", false) and stakes(editor) == (10, 10, 1)
  })
}

test "a grant doesn't pardon a withdrawn day, even once its puzzle is restored" with scenarios {
  with_server(() => {
    (editor, cat) = (set_up_march(), missing("cat", [4, 5]))
    id = appealed(cat, 4, 5)
    withdraw_day(editor, 4)
    expect decide(editor, id, "grant").status() == 200
    _ = restore_day(editor, 4)
    expect day_of(cat, 4).0 == "excused" and day_of(cat, 5).0 == "pardoned"
    expect standing(cat).0 == 10
  })
}

test "whatever fails, an acknowledged restoration is kept, and its day stays excused"
    with scenarios {
  set_time_limit(120s)
  with_server(() => {
    (editor, ann) = (set_up_march(), missing("ann", [5]))
    withdraw_day(editor, 5)
    reply = simulate(() => editor.post("/puzzles/2027-03-05/restore", ""))
    if reply.end is :status(200) {
      expect ann.get("/puzzles").json_at("puzzles.8") == reply.body
    }

    expect standing(ann) == (11, 11, 1)
    _ = restore_day(editor, 5)
    expect standing(ann) == (11, 11, 1)
  })
}

test "two restorations, a new title and an upload at once all take effect" with scenarios {
  set_time_limit(120s)
  with_server(() => {
    (chief, _, dan) = (set_up_mondays(today: 24), add_regulars(), sign_up("dan"))
    editors = [chief, new_editor(chief, sign_up("ed"))]
    withdraw_day(chief, 8)
    statuses = simulate(only: [], () => tasks.map_index(4, i => match i {
      0 | 1 => restore_day(editors[i], 8).status()
      2 => chief.put("/puzzles/2027-03-08", `{"title":"Mini"}`).status()
      else => upload(dan, solve(8, minutes: 4)).status()
    }))

    expect statuses == [200, 200, 200, 200]
    expect dan.get("/puzzles").text_at("puzzles.2.title") == "Mini"
    expect dan.get("/me/pace").int_at("weekdays.0.best_ms") == 240_000
  })
}
