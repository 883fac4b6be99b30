// The editors' queue of open appeals.
import json
import server/scenarios { kill, start, wait }
import ../main { with_server }
import ./helpers {
  appeal_days, appealed, ask_to_leave, day_of, decide, event, is_conflict, listed, missing,
  new_editor, no_appeals, set_up_march, sign_up, solve, stakes, standing, upload, upload_solves,
  withdraw_day,
}

test "an editor sees a late finish and pardons it, which changes no play" with scenarios {
  with_server(() => {
    (editor, ann) = (set_up_march(), missing("ann", [5]))
    _ = upload(ann, [solve(5)[0], event(5, "finish", "2027-03-06T12:20:00Z")])
    reads = [
      (ann, "/me/puzzles/2027-03-05"),
      (ann, "/me/pace"),
      (editor, "/puzzles/2027-03-05/difficulty"),
    ]
    before = reads.map(((client, path)) => client.get(path).body)
    made = appeal_days(ann, 1, 14)
    expect made.status() == 201 and made.json_at("dates") == `["2027-03-05"]`
    expect editor.get("/appeals").json_at("appeals")
      == `[{"id":`
        + made.json_at("id")
        + `,"solver":"ann","note":"I was in hospital.","made_at":`
        + made.json_at("made_at")
        + `,"days":[{"date":"2027-03-05","was_started":true,`
        + `"finished_at":"2027-03-06T12:20:00.000Z"}],`
        + `"streak":7,"streak_if_granted":11,"days_pardoned":0}]`

    expect decide(editor, made.text_at("id"), "grant").status() == 200
    expect day_of(ann, 5).0 == "pardoned" and standing(ann) == (11, 11, 1)
    expect ann.get("/me/streak").int_at("solves_until_grace_day") == 3
    expect listed(ann.get("/me/appeals"), "answer") == ["Get well soon."]
    expect editor.get("/appeals").body == no_appeals
    expect ann.get("/me/puzzles/2027-03-05").json_at("is_on_time") == "false"
    expect reads.map(((client, path)) => client.get(path).body) == before
  })
}

test "an entry has only the days that are still missed, and goes with the last" with scenarios {
  with_server(() => {
    (editor, dan) = (set_up_march(), missing("dan", [4, 5]))
    id = appealed(dan, 4, 5)
    expect is_conflict(appeal_days(dan, 4, 5), "appeal_open")
    upload_solves(dan, [4])
    _ = upload(dan, solve(5)[..1])
    expect editor.get("/appeals").json_at("appeals.0.days")
      == `[{"date":"2027-03-05","was_started":true,"finished_at":null}]`
    expect stakes(editor) == (7, 11, 0)

    withdraw_day(editor, 5)
    expect listed(dan.get("/me/appeals"), "status") == ["moot"] and standing(dan).0 == 11
    expect editor.get("/appeals").body == no_appeals
    expect is_conflict(decide(editor, id, "grant"), "not_open")
    expect is_conflict(appeal_days(dan, 4, 5), "nothing_missed")
  })
}

test "the queue's pages skip nobody, and a decision outlasts its editor" with scenarios {
  with_server(() => {
    chief = set_up_march()
    editor = new_editor(chief, sign_up("ed"))
    solvers = ["cat", "bob", "ann"].map(name => missing(name, [5])).reversed()
    ids = solvers.map(solver => appealed(solver, 5, 5))
    first = editor.get("/appeals?limit=2")
    expect listed(first, "solver") == ["ann", "bob"]
    expect decide(editor, ids[0], "grant").status() == 200
    rest = editor.get("/appeals?limit=2&from={first.text_at("next")}")
    expect listed(rest, "solver") == ["cat"] and rest.json_at("next") == "null"

    if each(false, true) { expect chief.delete("/editors/ed").status() == 204 }
    expect ask_to_leave(editor).status() == 204
    wait(1m)
    kill()
    start([])
    expect day_of(solvers[0], 5).0 == "pardoned"
    expect listed(chief.get("/appeals"), "solver") == ["bob", "cat"]
    for limit in [0, 401] { expect chief.get("/appeals?limit={limit}").status() == 400 }
  })
}

test "a moot appeal takes no place on a page of the queue" with scenarios {
  with_server(() => {
    editor = set_up_march()
    for (name, missed) in [("ann", 4), ("bob", 5), ("cat", 4), ("dan", 5), ("eve", 4)] {
      _ = appealed(missing(name, [missed]), 4, 5)
    }

    withdraw_day(editor, 4)
    page = editor.get("/appeals?limit=2")
    expect listed(page, "solver") == ["bob", "dan"] and page.json_at("next") == "null"
  })
}

// The built server can't be given a missed day without a wait of hours, so no script tries these.
test "a page has all 400 entries, however long their notes and answers" with scenarios {
  set_time_limit(120s)
  with_server(() => {
    (editor, ann, longest) = (set_up_march(), sign_up("ann"), "🧩".repeat(500))
    answer = json.object().put("answer", longest).finish()
    for i in 0..400 {
      id = appeal_days(ann, 1, 14, longest).text_at("id")
      expect editor.post("/appeals/{id}/decline", answer).status() == 200
      expect appeal_days(sign_up("solver{i}"), 1, 14, longest).status() == 201
    }

    for page in [ann.get("/me/appeals?limit=400"), editor.get("/appeals?limit=400")] {
      expect page.int_at("appeals.size") == 400 and page.json_at("next") == "null"
    }
  })
}
