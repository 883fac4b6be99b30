// Publishing, listing and withdrawing puzzles.
import json
import server/scenarios { anonymous, kill, start, wait }
import ../main { with_server }
import ./helpers { log_in, publish_days, sign_up, titled }

test "an editor publishes a puzzle, which lasts while its date does anywhere" with scenarios {
  with_server(() => {
    editor = log_in("chief")
    published = editor.put("/puzzles/2027-03-01", titled)
    expect published.status() == 201
    expect published.text_at("released_at") == "2027-02-28T10:00:00.000Z"
    expect published.text_at("due_at") == "2027-03-02T12:00:00.000Z"

    kill()
    start([])
    renamed = editor.put("/puzzles/2027-03-01", `{"title":"Mini"}`)
    expect renamed.status() == 200 and renamed.text_at("title") == "Mini"
  })
}

test "a puzzle needs an editor, a real date and a title" with scenarios {
  with_server(() => {
    editor = log_in("chief")
    expect anonymous().put("/puzzles/2027-03-01", titled).status() == 401
    expect sign_up("ann").put("/puzzles/2027-03-01", titled).status() == 403
    expect editor.put("/puzzles/2027-03-01", `{"title":""}`).status() == 400
    for date in ["2027-02-30", "0000-01-01", "9999-12-31"] {
      expect editor.put("/puzzles/{date}", titled).status() == 404
    }

    for date in ["0001-01-01", "9998-12-31"] {
      expect editor.put("/puzzles/{date}", titled).status() == 201
    }
  })
}

test "a title has up to 200 characters, however many bytes they take" with scenarios {
  with_server(() => {
    editor = log_in("chief")
    too_long = json.object().put("title", "é".repeat(201)).finish()
    longest = json.object().put("title", "é".repeat(200)).finish()
    expect editor.put("/puzzles/2027-03-01", too_long).status() == 400
    expect editor.get("/puzzles").int_at("puzzles.size") == 0
    expect editor.put("/puzzles/2027-03-01", longest).status() == 201
  })
}

test "a withdrawal is for editors, and outlasts a new title" with scenarios {
  with_server(() => {
    editor = log_in("chief")
    expect editor.post("/puzzles/2027-03-01/withdraw", "").status() == 404
    expect editor.put("/puzzles/2027-03-01", titled).json_at("can_break_streak") == "true"
    expect sign_up("ann").post("/puzzles/2027-03-01/withdraw", "").status() == 403
    for _ in 0..2 {
      expect editor.post("/puzzles/2027-03-01/withdraw", "").status() == 200
    }

    renamed = editor.put("/puzzles/2027-03-01", titled)
    expect renamed.json_at("is_withdrawn") == "true"
    expect renamed.json_at("can_break_streak") == "false"
  })
}

test "solvers see a puzzle once it's released, and editors at once" with scenarios {
  with_server(() => {
    (editor, ann) = (log_in("chief"), sign_up("ann"))
    publish_days(editor, 0, 2)
    expect editor.get("/puzzles").int_at("puzzles.size") == 3

    first = ann.get("/puzzles?limit=1")
    expect first.text_at("puzzles.0.date") == "2027-03-01"
    rest = ann.get("/puzzles?from={first.text_at("next")}")
    expect rest.int_at("puzzles.size") == 1 and rest.json_at("next") == "null"
    expect rest.json_at("puzzles.0.can_break_streak") == "false"  // It was published too late.

    wait(59m)
    expect ann.get("/puzzles").int_at("puzzles.size") == 2
    wait(1m)
    expect ann.get("/puzzles").int_at("puzzles.size") == 3
  })
}
