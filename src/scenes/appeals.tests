// Making and deciding appeals, and what a pardon does.
import json
import tasks
import time
import server/scenarios { day, kill, move_clock, start, wait }
import ../main { with_server }
import ./helpers {
  appeal_days, appealed, day_of, decide, is_conflict, listed, log_in, missing, new_editor,
  no_appeals, set_up_march, sign_up, stakes, standing, upload_solves, withdraw_day,
}

test "an appeal covers the missed days in its range, and outlasts a restart" with scenarios {
  with_server(() => {
    withdraw_day(set_up_march(), 11)
    ann = missing("ann", [8, 10, 11, 12])  // Day 8 cost a grace day.
    sent_at = Clock.now()
    made = appeal_days(ann, 1, 14)
    expect made.status() == 201
    expect made.body
      == `{"id":"ID","status":"open","dates":["2027-03-08","2027-03-10","2027-03-12"],`.replace(
        "ID",
        made.text_at("id"),
      )
        + `"note":"I was in hospital.","made_at":`
        + made.json_at("made_at")
        + `,"answer":null,"decided_at":null}`
    expect time.parse(made.text_at("made_at")) is some(at) and sent_at - 1ms <= at <= Clock.now()

    kill()
    start([])
    move_clock(day)  // Day 13 is missed too, but it wasn't at the time.
    expect ann.get("/me/appeals").body == `{"appeals":[` + made.body + `],"next":null}`
    expect sign_up("bo").get("/me/appeals").body == no_appeals
  })
}

test "an appeal needs 1 to 14 days, a note, and a missed day" with scenarios {
  with_server(() => {
    _ = set_up_march()
    eve = missing("eve", [5])
    for (first, last) in [(1, 15), (6, 5)] { expect appeal_days(eve, first, last).status() == 400 }
    for note in ["", "é".repeat(501)] { expect appeal_days(eve, 5, 5, note).status() == 400 }
    for body in [
      `{"first":"0000-01-01","last":"9999-12-31","note":"x"}`,
      `{"first":"2027-02-30","last":"2027-03-05","note":"x"}`,
      `{"first":"2027-03-05","note":"x"}`,
      `{"first":"2027-03-05","last":"2027-03-05"}`,
    ] {
      expect eve.post("/me/appeals", body).status() == 400
    }

    expect is_conflict(appeal_days(eve, 12, 14), "nothing_missed")
    for date in ["0000-01-01", "9999-12-31"] {
      body = `{"first":"DATE","last":"DATE","note":"x"}`.replace("DATE", date)
      expect is_conflict(eve.post("/me/appeals", body), "nothing_missed")
    }

    expect appeal_days(eve, 5, 5, "é".repeat(500)).status() == 201
    expect appeal_days(eve, 6, 5).status() == 400
    expect is_conflict(appeal_days(eve, 12, 14), "appeal_open")
  })
}

test "an appeal is moot once none of its days is missed, and another may follow" with scenarios {
  with_server(() => {
    (editor, dan) = (set_up_march(), missing("dan", [4, 5, 9]))
    expect appeal_days(dan, 4, 5).status() == 201
    upload_solves(dan, [4])
    expect is_conflict(appeal_days(dan, 9, 9), "appeal_open")
    withdraw_day(editor, 5)
    expect listed(dan.get("/me/appeals"), "status") == ["moot"]
    expect is_conflict(appeal_days(dan, 4, 5), "nothing_missed")
    expect appeal_days(dan, 4, 9).json_at("dates") == `["2027-03-09"]`

    newest = dan.get("/me/appeals?limit=1")
    oldest = dan.get("/me/appeals?from={newest.text_at("next")}")
    expect listed(newest, "status") == ["open"] and listed(oldest, "status") == ["moot"]
    expect oldest.json_at("appeals.0.dates") == `["2027-03-04","2027-03-05"]`
    for field in ["appeals.0.answer", "appeals.0.decided_at", "next"] {
      expect oldest.json_at(field) == "null"
    }
  })
}

test "of two appeals that a solver sends at once, one is taken" with scenarios {
  with_server(() => {
    _ = set_up_march()
    devices = [missing("ann", [4, 5]), log_in("ann")]
    replies =
      simulate(only: [], () => tasks.map_index(2, i => appeal_days(devices[i], 4 + i, 4 + i)))
    expect replies.count(reply => reply.status() == 201) == 1
    expect replies.count(reply => is_conflict(reply, "appeal_open")) == 1
    expect listed(devices[0].get("/me/appeals"), "status") == ["open"]
  })
}

test "a decision needs an answer and is final, but a declined day may be appealed again"
    with scenarios {
  with_server(() => {
    (editor, eve) = (set_up_march(), missing("eve", [5]))
    id = appealed(eve, 5, 5)
    for verdict in ["grant", "decline"] {
      for body in [`{}`, `{"answer":""}`, json.object().put("answer", "é".repeat(501)).finish()] {
        expect editor.post("/appeals/{id}/{verdict}", body).status() == 400
      }

      for unknown in ["0", "f".repeat(32), "f".repeat(4000)] {  // A path has 4,096 bytes at most.
        expect decide(editor, unknown, verdict).status() == 404
      }
    }

    longest = json.object().put("answer", "é".repeat(500)).finish()
    expect editor.post("/appeals/{id}/decline", longest).text_at("status") == "declined"
    for verdict in ["grant", "decline"] {
      expect is_conflict(decide(editor, id, verdict), "not_open")
    }

    expect standing(eve).0 == 7
    expect appeal_days(eve, 5, 5).status() == 201
    expect listed(eve.get("/me/appeals"), "status") == ["open", "declined"]
  })
}

test "only another editor decides an appeal, and of two who try at once, one does" with scenarios {
  set_time_limit(120s)
  with_server(() => {
    chief = set_up_march()
    (fay, gil) = (new_editor(chief, missing("fay", [5])), sign_up("gil"))
    (id, chiefs_own, verdicts) = (appealed(fay, 5, 5), appealed(chief, 5, 5), ["grant", "decline"])
    for verdict in verdicts {
      expect decide(fay, id, verdict).status() == 403 and decide(gil, id, verdict).status() == 403
      expect decide(chief, chiefs_own, verdict).status() == 403
    }

    expect gil.get("/appeals").status() == 403
    expect listed(fay.get("/appeals"), "solver") == ["fay", "chief"]
    expect listed(gil.get("/me/appeals"), "id").is_empty()
    editors = [chief, new_editor(chief, gil)]
    replies = simulate(only: [], () => tasks.map_index(2, i => decide(editors[i], id, verdicts[i])))
    winner = if replies[0].status() == 200 { 0 } else { 1 }
    expect replies[winner].status() == 200 and is_conflict(replies[1 - winner], "not_open")
    expect day_of(fay, 5).0 == ["pardoned", "missed"][winner]
    expect decide(fay, id, "grant").status() == 403  // It's still her own.
  })
}

test "whatever fails, a grant and its pardons are saved together" with scenarios {
  set_time_limit(120s)
  with_server(() => {
    (editor, ann) = (set_up_march(), missing("ann", [4, 5]))
    id = appealed(ann, 4, 5)
    reply = simulate(() => decide(editor, id, "grant"))
    is_granted = listed(ann.get("/me/appeals"), "status") == ["granted"]
    if reply.end is :status(200) { expect is_granted }
    expect standing(ann).0 == if is_granted { 10 } else { 7 }
    expect decide(editor, id, "grant").status() == if is_granted { 409 } else { 200 }
    expect standing(ann).0 == 10
  })
}

test "a pardon mends one solver's streak, until a finish or a withdrawal replaces it"
    with scenarios {
  with_server(() => {
    (editor, cat, dan) = (set_up_march(), missing("cat", [4, 5]), missing("dan", [4, 5]))
    id = appealed(cat, 4, 5)
    wait(1m)
    granted = decide(editor, id, "grant")
    expect granted.status() == 200 and granted.text_at("status") == "granted"
    expect granted.text_at("answer") == "Get well soon."
    expect granted.text_at("decided_at").starts_with("2027-03-13T13:01:")
    expect standing(cat).0 == 10 and standing(dan).0 == 7
    expect day_of(cat, 4) == ("pardoned", false) and day_of(dan, 4) == ("missed", false)

    upload_solves(cat, [4])
    expect day_of(cat, 4).0 == "solved" and standing(cat).0 == 11
    withdraw_day(editor, 5)
    expect day_of(cat, 5).0 == "excused" and standing(cat).0 == 11
    expect cat.get("/me/appeals").json_at("appeals.0") == granted.body
    expect granted.json_at("dates") == `["2027-03-04","2027-03-05"]`
  })
}

test "a pardon returns its day's grace day, which goes to the next miss" with scenarios {
  with_server(() => {
    (editor, bob) = (set_up_march(), missing("bob", [8, 9]))
    expect day_of(bob, 8) == ("missed", true) and standing(bob).0 == 3
    id = appealed(bob, 8, 8)
    expect editor.get("/appeals").json_at("appeals.0.days")
      == `[{"date":"2027-03-08","was_started":false,"finished_at":null}]`
    expect stakes(editor) == (3, 10, 0)
    _ = decide(editor, id, "grant")
    expect day_of(bob, 8) == ("pardoned", false) and day_of(bob, 9) == ("missed", true)
    expect standing(bob) == (10, 10, 0)

    again = appeal_days(bob, 8, 9)
    expect again.json_at("dates") == `["2027-03-09"]` and stakes(editor) == (10, 10, 1)
    _ = decide(editor, again.text_at("id"), "grant")
    expect standing(bob) == (10, 10, 1)
  })
}

test "setting the clock back neither settles an appeal nor undoes a pardon" with scenarios {
  with_server(() => {
    (editor, ann) = (set_up_march(), missing("ann", [12]))
    id = appealed(ann, 12, 12)
    move_clock(-2h)
    expect day_of(ann, 12).0 == "pending" and listed(editor.get("/appeals"), "id") == [id]
    expect decide(editor, id, "grant").status() == 200 and day_of(ann, 12).0 == "pardoned"
  })
}
