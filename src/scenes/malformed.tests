// Uploads whose body, or some of whose events, are malformed.
import json
import server/scenarios { anonymous }
import ../main { with_server }
import ./helpers {
  date_of, event, event_on, log_in, missing, publish_day, publish_days, sign_up, solve, solved_time,
  standing, upload, wednesday,
}

type Field = puzzle | device | kind | at
type Junk = null | number | list | object | deep | empty | overlong | half_a_pair

// JSON that's neither an event nor any field of one.
fn Junk.json(self) -> Text {
  match self {
    :null => "null"
    :number => "1e999"
    :list => `["finish"]`
    :object => `{"open":1,"open":2}`
    :deep => "[".repeat(300) + "]".repeat(300)
    :empty => `""`
    :overlong => json.quote("é".repeat(33))
    :half_a_pair => `"\ud83d"`
  }
}

type Flaw = wrong(Field, Junk) | missing(Field) | repeated(Field) | extra(Junk) | no_event(Junk)

// A finish of this day's puzzle, but for the flaw.
fn spoiled(number: Int, flaw: Flaw) -> Text {
  values: List<Text> = ["{date_of(number)}", "phone", "finish", "{date_of(number)}T08:05:00Z"]
  var members = Field.all.map(field => "\"{field.name}\":\"{values[Int(field)]}\"")
  match flaw {
    :wrong(field, junk) => members[Int(field)] = "\"{field.name}\":{junk.json()}"
    :missing(field) => _ = members.remove(Int(field))
    :repeated(field) => members.push(copy members[Int(field)])
    :extra(junk) => members.push("\"note\":{junk.json()}")
    :no_event(junk) => return junk.json()
  }

  "\{" + members.join(",") + "}"
}

test "a body that isn't just a list of at most 500 events is refused whole" with scenarios {
  with_server(() => {
    publish_day(log_in("chief"), 1)
    (ann, good) = (sign_up("ann"), solve(1)[1])
    for body in [
      "",
      "[GOOD]",
      `{}`,
      `{"events":null}`,
      `{"events":GOOD}`,
      `{"events":[GOOD],"more":1}`,
      `{"events":[GOOD],"events":[GOOD]}`,
      `{"events":[GOOD,{]}`,
    ] {
      expect ann.post("/events", body.replace("GOOD", good)).status() == 400
    }

    expect ann.post("/events", `{"events":[],"more":1}`).text_at("error") == "unknown_name"
    expect upload(ann, List.filled(501, good)).status() == 400
    expect upload(ann, [good, json.quote("x".repeat(256 << 10))]).status() == 413
    expect upload(anonymous(), [good]).status() == 401
    expect standing(ann) == (0, 0, 0)
    expect upload(ann, List.filled(500, good)).int_at("accepted") == 500
  })
}

test "a malformed event's refusal says what's wrong with it" with scenarios {
  with_server(() => {
    (ann, good) = (sign_up("ann"), event_on(1, "open", "08:00:00"))
    for (sent, message) in [
      (good.replace("open", "peek"), "kind: must be open, hint, pause or finish"),
      (
        good.replace("08:00:00Z", "8am"),
        "at: must be a date and time, such as 2026-01-02T03:04:05Z",
      ),
      (good.replace("phone", ""), "device: must have 1 to 64 bytes"),
    ] {
      expect upload(ann, [sent]).text_at("refused.0.message") == "events[0].{message}"
    }
  })
}

test "a malformed event is refused by itself, and the rest of its batch is kept" with scenarios {
  with_server(() => {
    publish_day(log_in("chief"), wednesday)
    ann = sign_up("ann")
    receipt = upload(ann, [
      event_on(wednesday, "open", "08:00:00"),
      event_on(wednesday, "resume", "08:02:00"),
      event_on(wednesday, "finish", "08:05:00"),
      event_on(wednesday + 1, "finish", "08:05:00"),
      "5",
    ])
    expect receipt.status() == 200
    expect receipt.body
      == `{"accepted":2,"refused":[`
        + `{"index":1,"reason":"malformed",`
        + `"message":"events[1].kind: must be open, hint, pause or finish"},`
        + `{"index":3,"reason":"unknown_puzzle"},`
        + `{"index":4,"reason":"malformed","message":"events[4]: must be an object"}]}`
    expect solved_time(ann, wednesday) == (300_000, true)
  })
}

test "a malformed event holds up no piece of a large batch, but counts toward its size"
    with scenarios {
  with_server(() => {
    publish_days(log_in("chief"), wednesday - 59, wednesday)
    (ann, bo) = (sign_up("ann"), sign_up("bo"))
    finishes = List.filled_by(60, i => solve(wednesday - i)[1])
    nameless = event_on(wednesday, "open", "08:00:00", device: "")
    expect upload(ann, finishes[..40] + [nameless] + finishes[40..]).body
      == `{"accepted":60,"refused":[`
        + `{"index":40,"reason":"malformed",`
        + `"message":"events[40].device: must have 1 to 64 bytes"}]}`
    expect standing(ann) == (60, 60, 8)

    expect upload(bo, List.filled_by(500, i => finishes[i % 60]) + [nameless]).status() == 400
    expect standing(bo) == (0, 0, 0)
  })
}

test "a device's name has up to 64 bytes, however few characters they make" with scenarios {
  with_server(() => {
    publish_day(log_in("chief"), 1)
    (ann, longest) = (sign_up("ann"), "é".repeat(32))
    receipt = upload(ann, [
      event_on(1, "open", "08:00:00", longest),
      event_on(1, "hint", "08:01:00", "{longest}x"),
      event_on(1, "finish", "08:05:00", longest),
    ])
    expect receipt.int_at("accepted") == 2 and receipt.int_at("refused.size") == 1
    expect receipt.int_at("refused.0.index") == 1
    expect receipt.text_at("refused.0.reason") == "malformed"
    expect solved_time(ann, 1) == (300_000, true)
    expect ann.get("/me/puzzles/2027-03-01").int_at("hints") == 0
  })
}

test "a device's clock can be anywhere in the calendar" with scenarios {
  with_server(() => {
    publish_day(log_in("chief"), 1)
    ann = sign_up("ann")
    at = each(
      "0000-01-01T00:00:00Z",
      "9999-12-31T23:59:59.999Z",
      "0000-01-01T00:00:00+23:00",
      "9999-12-31T23:59:59-23:00",
    )
    receipt = upload(ann, [event(1, "finish", at)])
    expect receipt.body
      == if at.ends_with("Z") {
        `{"accepted":1,"refused":[]}`
      } else {
        `{"accepted":0,"refused":[`
          + `{"index":0,"reason":"malformed",`
          + `"message":"events[0].at: must be in the years 0 to 9999"}]}`
      }

    expect ann.get("/me/puzzles/2027-03-01").status() == 200
  })
}

type Intruder = flawed(Flaw) | unknown_puzzle
type Place = Int where 0 <= it <= 30

// Thirty finishes take two pieces. The flawed events are for day 1, which must stay unsolved.
test "each finish counts and each refusal is in its place, whatever shares the batch" (
  intruders: List<(Place, Intruder)>,
) with scenarios {
  set_time_limit(120s)
  with_server(() => {
    publish_days(log_in("chief"), -29, 1)
    var events = List<Text>(), expected = List<(Int, Text)>()
    for place in 0..=30 {
      for (_, intruder) in intruders.first_items(40).filter(it => it.0 == place) {
        (sent, reason) = match intruder {
          :flawed(flaw) => (spoiled(1, flaw), "malformed")
          :unknown_puzzle => (solve(2)[1], "unknown_puzzle")
        }

        expected.push((events.size, reason))
        events.push(sent)
      }

      if place < 30 { events.push(solve(-place)[1]) }
    }

    ann = sign_up("ann")
    receipt = upload(ann, events)
    expect receipt.status() == 200 and standing(ann) == (30, 30, 4)
    expect receipt.int_at("accepted") == 30 and receipt.int_at("refused.size") == expected.size
    for i, (index, reason) in expected {
      expect receipt.int_at("refused.{i}.index") == index
      expect receipt.text_at("refused.{i}.reason") == reason
      if reason == "malformed" { expect not receipt.text_at("refused.{i}.message").is_blank() }
    }
  })
}
