// Roles, sessions and leaving.
import tasks
import server/scenarios { Reply, TestClient, becomes_true, day, start, wait }
import ../main { with_server }
import ./helpers {
  appealed, ask_to_leave, date_of, decide, log_in, missing, no_appeals, publish_day, publish_days,
  set_up_march, sign_up, solve, standing, titled, upload, upload_solves,
}

// Restarts the server with a new chief's name and password.
fn add_chief(name: Str) -> TestClient {
  start(["EDITOR_NAME={name}", "EDITOR_PASSWORD={name} password"])
  log_in(name)
}

fn is_bad_password(reply: Reply) -> Bool {
  reply.status() == 403 and reply.text_at("error") == "bad_password"
}

test "only the chief appoints and dismisses editors" with scenarios {
  with_server(() => {
    (chief, ann, _) = (log_in("chief"), sign_up("ann"), sign_up("bo"))
    expect ann.put("/editors/ann", "").status() == 403
    expect chief.put("/editors/nobody", "").status() == 404
    expect chief.put("/editors/ann", "").status() == 204
    expect ann.put("/puzzles/2027-03-01", titled).status() == 201
    expect ann.put("/editors/bo", "").status() == 403
    expect chief.delete("/editors/chief").status() == 403
    expect chief.delete("/editors/ann").status() == 204
    expect ann.put("/puzzles/2027-03-02", titled).status() == 403
  })
}

test "logging out ends only that session" with scenarios {
  with_server(() => {
    (first, second) = (sign_up("ann"), log_in("ann"))
    expect first.post("/logout", "").status() == 204
    expect first.get("/me/streak").status() == 401 and second.get("/me/streak").status() == 200
  })
}

test "an old session needs the password to delete the account" with scenarios {
  with_server(() => {
    ann = sign_up("ann")
    wait(day)
    expect ann.delete("/me").status() == 403
    expect ann.call("DELETE", "/me", `{"password":"ann password"}`).status() == 204
  })
}

test "a new session needs the password too" with scenarios {
  with_server(() => {
    publish_day(log_in("chief"), 1)
    ann = sign_up("ann")
    upload_solves(ann, [1])
    expect is_bad_password(ann.call("DELETE", "/me", `{"password":"not my password"}`))
    expect is_bad_password(ann.delete("/me"))
    expect standing(ann) == (1, 1, 0)
    expect ask_to_leave(ann).status() == 204 and ann.get("/me/streak").status() == 401
  })
}

test "a chief can leave only while there's another" with scenarios {
  with_server(() => {
    (first, ann) = (log_in("chief"), sign_up("ann"))
    expect ask_to_leave(first).status() == 403
    expect first.put("/editors/ann", "").status() == 204
    expect ask_to_leave(first).status() == 403  // An editor is no chief.

    second = add_chief("deputy")
    expect ask_to_leave(first).status() == 204 and first.get("/puzzles").status() == 401
    expect ask_to_leave(second).status() == 403
    expect ask_to_leave(ann).status() == 204
  })
}

test "if two chiefs ask to leave at once, exactly one does" with scenarios {
  set_time_limit(120s)
  with_server(() => {
    (chiefs, _) = ([log_in("chief"), add_chief("deputy")], sign_up("ann"))
    statuses = simulate(only: [], () => tasks.map_index(2, i => ask_to_leave(chiefs[i]).status()))
    expect statuses.sorted() == [204, 403]
    for i, chief in chiefs {
      expect chief.put("/editors/ann", "").status() == if statuses[i] == 403 { 204 } else { 401 }
    }
  })
}

test "a leaver's plays all go, though they don't fit in one change" with scenarios {
  with_server(() => {
    (editor, ann, numbers) = (log_in("chief"), sign_up("ann"), List.filled_by(120, i => 1 - i))
    publish_days(editor, -118, 1)
    upload_solves(ann, numbers)
    expect standing(ann) == (120, 120, 17)

    expect ask_to_leave(ann).status() == 204
    expect becomes_true(1m, () => numbers.all(number => {
      editor.get("/puzzles/{date_of(number)}/difficulty").int_at("started") == 0
    }))
  })
}

test "someone who takes a leaver's name doesn't get their play" with scenarios {
  with_server(() => {
    publish_day(log_in("chief"), 1)
    leaver = sign_up("ann")
    upload_solves(leaver, [1])
    expect ask_to_leave(leaver).status() == 204
    expect upload(leaver, solve(1)).status() == 401
    expect standing(sign_up("ann")) == (0, 0, 0)
  })
}

test "a leaver's appeals are gone at once, and nobody inherits them" with scenarios {
  with_server(() => {
    (editor, gus) = (set_up_march(), missing("gus", [4, 5]))
    granted = decide(editor, appealed(gus, 4, 4), "grant").text_at("id")
    ids = [granted, appealed(gus, 5, 5)]
    expect ask_to_leave(gus).status() == 204
    expect editor.get("/appeals").body == no_appeals
    for id in ids { expect decide(editor, id, "grant").status() == 404 }
    namesake = sign_up("gus")
    expect namesake.get("/me/appeals").body == no_appeals
    expect not namesake.get("/me/history").contains("pardoned")
  })
}

test "a repeated decision gets its first reply, unless the solver has left" with scenarios {
  with_server(() => {
    (editor, ann) = (set_up_march().with_header("idempotency-key", "k"), missing("ann", [5]))
    id = appealed(ann, 5, 5)
    first = decide(editor, id, "grant")
    expect first.status() == 200 and decide(editor, id, "grant").body == first.body
    expect ask_to_leave(ann).status() == 204
    expect decide(editor, id, "grant").status() == 404
  })
}
