// Ann travels step-free from Zurich to Thun, on the real server. She asks after each step.
import json
import server/scenarios { Reply, TestClient }
import ./sample { stamp }
import ./scenes {
  arrive, ask, board, break_lift, cancel, expect_arrival, expect_no_route, hear, invite, look, move,
  pace_of, reach, repair_lift, sign_up, wait_until, with_server,
}
import ./station { Station }

with scenarios

// Gives the scene the admin and Ann, who is in Zurich from `ready_at`.
fn in_zurich(ready_at: Str = "09:00:00", scene: fn(TestClient, TestClient)) {
  with_server(() => {
    (admin, ann) = (scenes.supply(sample.with_lifts()), sign_up("ann"))
    expect ann.patch("/profile", `{"step_free":true}`).json_at("step_free") == "true"
    scenes.start_journey(ann, "zurich", "thun", ready_at)
    scene(admin, ann)
  })
}

// She boarded at 09:30, and it's now 09:40.
fn on_ic10(scene: fn(TestClient, TestClient)) {
  in_zurich((admin, ann) => {
    expect_arrival(ann, "11:02")
    wait_until("09:30")
    expect board(ann, "IC10", "A", "zurich").status() == 200
    expect_arrival(ann, "11:02")
    wait_until("09:40")
    scene(admin, ann)
  })
}

// She got off on platform 4 at 10:30, and is on her way to S1.
fn in_bern(scene: fn(TestClient, TestClient)) {
  on_ic10((admin, ann) => {
    wait_until("10:30")
    expect arrive(ann, "bern").status() == 200
    expect rides(ask(ann)) == "B4 B9 S1"
    scene(admin, ann)
  })
}

// Each train follows the lifts on the walk to it, as in "Z IC10, B4 B9 S1".
fn rides(advice: Reply, path: Str = "plan") -> Text {
  each_ride = List.filled_by(advice.int_at("{path}.size"), at => {
    var words = json.decode<List<Text>>(advice.json_at("{path}.{at}.lifts"))
    words.push(advice.text_at("{path}.{at}.train"))
    words.join(" ")
  })

  each_ride.join(", ")
}

// Her plan has one change.
fn expect_plan(ann: TestClient, plan: Str, required_minutes: Int, arrival: Str) {
  advice = ask(ann)
  expect rides(advice) == plan
  expect advice.int_at("plan.1.change.required_minutes") == required_minutes
  expect advice.text_at("expected_arrival") == stamp(arrival)
  expect advice.json_at("arrival_with_stairs") == "null"
}

fn expect_only_stairs(ann: TestClient, arrival: Str) {
  // Asking again changes nothing.
  for _ in 0..2 {
    expect expect_no_route(ann).text_at("arrival_with_stairs") == stamp(arrival)
  }
}

fn allow_stairs(ann: TestClient) {
  expect ann.patch("/profile", `{"step_free":false}`).status() == 200
}

test "her walks leave time for the lifts" {
  in_zurich(each("09:00:00", "09:27:00"), (_, ann) => {
    expect_plan(ann, "Z IC10, B4 B9 S1", 7, "11:02")
    expect rides(ask(ann), "plan.1.fallback.rides") == "S2"
  })
}

test "she isn't sent from the hall with a second too little for the lift" {
  in_zurich("09:27:01", (_, ann) => expect_only_stairs(ann, arrival: "10:55"))
}

test "broken lifts are nothing to someone who takes the stairs" {
  in_zurich((admin, ann) => {
    allow_stairs(ann)
    lifts = [("zurich", "Z"), ("olten", "O"), ("bern", "B4"), ("bern", "B9"), ("thun", "T1")]
    for (station, lift) in lifts { break_lift(admin, station, lift) }

    expect_plan(ann, "IC10, RE10", 5, "10:55")
  })
}

test "a broken lift sends her by the ramp, and after a repair her threshold applies" {
  threshold = each(5, 7)
  on_ic10((admin, ann) => {
    expect ann.patch("/profile", "\{\"threshold_minutes\":{threshold}\}").status() == 200
    break_lift(admin, "bern", "B9")
    expect_plan(ann, "IC10, B4 S2", 10, "11:09")

    wait_until("09:45")
    repair_lift(admin, "bern", "B9")
    if threshold == 5 {
      expect_plan(ann, "IC10, B4 B9 S1", 7, "11:02")
    } else {
      expect_plan(ann, "IC10, B4 B9 S2", 7, "11:09")
    }
  })
}

test "she gets off early for a change that needs no lift" {
  on_ic10((admin, ann) => {
    break_lift(admin, "olten", "O")
    expect_plan(ann, "IC10, B4 B9 S1", 7, "11:02")
    break_lift(admin, "bern", "B4")
    expect look(invite(ann)).text_at("expected_arrival") == stamp("11:20")
    expect_plan(ann, "IC10, IR", 2, "11:20")
    expect hear(ann) == "Your plan has changed. Get off early, at Olten, at 11:00."
  })
}

test "past that change she has no route, until she allows stairs" {
  on_ic10((admin, ann) => {
    wait_until("10:10")
    break_lift(admin, "bern", "B4")
    expect_only_stairs(ann, arrival: "10:55")
    expect hear(ann)
      == "No step-free way to Thun is known from here. Please ask the staff. Get off at Bern, at 11:30."

    wait_until("10:11")
    allow_stairs(ann)
    expect_plan(ann, "IC10, RE10", 5, "10:55")
  })
}

test "her last platform needs a way to the hall" {
  on_ic10((admin, ann) => {
    break_lift(admin, "thun", "T1")
    expect_plan(ann, "IC10, B4 B9 S2", 7, "11:09")
    wait_until("09:45")
    move(admin, "S2", "thun", "1")
    expect_plan(ann, "IC10, IR", 2, "11:20")
  })
}

test "she rides past her destination and comes back, but never changes there" {
  in_bern((admin, ann) => {
    wait_until("10:37")
    expect board(ann, "S1", "A", "bern").status() == 200
    expect_arrival(ann, "11:02")

    wait_until("10:40")
    break_lift(admin, "thun", "T1")
    expect_plan(ann, "S1, R2", 2, "11:25")
    expect hear(ann) == "Stay aboard until Spiez, at 12:12."

    wait_until("10:45")
    cancel(admin, "S1", "spiez")
    expect_only_stairs(ann, arrival: "11:02")
  })
}

test "a walk that's under way counts from when it began, at its present length" {
  in_bern((admin, ann) => {
    wait_until(each("10:32", "10:37"))
    break_lift(admin, "bern", "B9")
    expect rides(ask(ann)) == "B4 S2"
  })
}

test "she has no route from a platform that she may still be on, until she confirms another" {
  in_bern((admin, ann) => {
    wait_until("10:32")
    break_lift(admin, "bern", "B4")

    // She has been told to go nowhere, so by the stairs she'd set off now, too late for RE10.
    expect_only_stairs(ann, arrival: "11:02")

    wait_until("10:37:42")
    expect reach(ann, "bern", "9").status() == 200
    expect hear(ann) == "Board section A of S1 on platform 9. It leaves at 11:38."
    expect rides(ask(ann)) == "S1"
    expect pace_of(ann) == 100
  })
}

test "the platform that she was heading for needs a way too, if she's sent to another" {
  in_bern((admin, ann) => {
    move(admin, "S1", "bern", "4")
    move(admin, "S2", "bern", "4")
    no_ramp = sample.accesses_of("4 60 B4, 9 60 B9")
    bern = Station { ..sample.with_lifts().station("bern"), accesses: no_ramp }
    expect admin.put("/stations/bern", json.encode(bern)).status() == 204
    break_lift(admin, "bern", "B9")
    expect_only_stairs(ann, arrival: "10:55")

    expect reach(ann, "bern", "4").status() == 200
    expect rides(ask(ann)) == "S1"
  })
}

// She doesn't ask after a lift has broken, so she's still on her way to S1.
test "her walk is timed against its present length, and teaches nothing if it has no way" {
  (broken, pace) = each(("", 105), ("B9", 95), ("B4", 100))
  in_bern((admin, ann) => {
    if not broken.is_empty() { break_lift(admin, "bern", broken) }
    wait_until("10:37:42")
    expect reach(ann, "bern", "9").status() == 200
    expect pace_of(ann) == pace
  })
}

test "a missed change slows her only if it had a way, and time for the lifts" {
  (broken, pace) = each(("", 125), ("B9", 100), ("B4", 100))
  in_bern((admin, ann) => {
    if not broken.is_empty() { break_lift(admin, "bern", broken) }
    wait_until("10:44")
    expect board(ann, "S2", "A", "bern").status() == 200
    expect pace_of(ann) == pace
  })
}

test "a fallback lists its lifts, from the platform of the train that she missed" {
  on_ic10((admin, ann) => {
    move(admin, "S2", "bern", "4")
    scenes.delay(admin, "S2", "bern", 1)
    expect rides(ask(ann), "plan.1.fallback.rides") == "B9 B4 S2"
  })
}

test "once she has a route again, her lifts are those from where she was last known to be" {
  in_bern((admin, ann) => {
    break_lift(admin, "bern", "B4")
    expect_only_stairs(ann, arrival: "10:55")
    repair_lift(admin, "bern", "B4")
    expect rides(ask(ann)) == "B4 B9 S1"
  })
}

test "if stairs wouldn't help, or she has arrived, nothing is said of them" {
  on_ic10((admin, ann) => {
    cancel(admin, "IC10", "olten")
    expect ask(ann).json_at("arrival_with_stairs") == "null"
    expect hear(ann) == "No train to Thun is known from here. Please ask the staff."

    _ = arrive(ann, "thun")
    expect ask(ann).json_at("arrival_with_stairs") == "null"
  })
}

test "a language without a text for stairs uses its own for no route" {
  on_ic10((admin, ann) => {
    expect admin.put("/templates/de", scenes.german).status() == 204
    expect ann.patch("/profile", `{"language":"de"}`).status() == 200
    wait_until("10:10")
    break_lift(admin, "bern", "B4")
    expect hear(ann) == "Keine Verbindung nach Thun. Steigen Sie um 11:30 in Bern aus."

    german = `{"needs_stairs":"Kein stufenloser Weg nach {station}.",` + scenes.german[1..]
    expect admin.put("/templates/de", german).status() == 204
    expect hear(ann) == "Kein stufenloser Weg nach Thun. Steigen Sie um 11:30 in Bern aus."
    wrong = german.replace("stufenloser", `{platform}`)
    expect admin.put("/templates/de", wrong).status() == 400
  })
}
