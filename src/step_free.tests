// Ann travels step-free from Zurich to Thun, on the real server. She asks after each step.
import json
import server/scenarios { Reply, TestClient }
import ./sample { stamp }
import ./scenes {
  arrive, ask, board, break_lift, by_lifts, cancel, expect_arrival, expect_no_route,
  get_off_in_bern, hear, in_zurich, invite, look, move, on_railway, pace_of, reach, repair_lift,
  step_free, under_way, wait_until,
}
import ./station { Station }

with scenarios

// She got off on platform 4 in Bern at 10:30, and is on her way to S1.
fn walking_to_s1(scene: fn(TestClient, TestClient)) {
  under_way(by_lifts(), (admin, ann) => {
    get_off_in_bern(ann)
    expect rides(ask(ann)) == "B4 B9 S1"
    scene(admin, ann)
  })
}

// Each train follows the lifts on the walk to it, as in "Z IC10, B4 B9 S1".
fn rides(advice: Reply, path: Str = "plan") -> Text {
  each_ride = List.filled_by(advice.int_at("{path}.size"), at => {
    var words = json.decode<List<Text>>(advice.json_at("{path}.{at}.lifts"))
    words.push(advice.text_at("{path}.{at}.train"))
    words.join(" ")
  })

  each_ride.join(", ")
}

// Her plan has one change.
fn expect_plan(ann: TestClient, plan: Str, required_minutes: Int, arrival: Str) {
  advice = ask(ann)
  expect rides(advice) == plan
  expect advice.int_at("plan.1.change.required_minutes") == required_minutes
  expect advice.text_at("expected_arrival") == stamp(arrival)
  expect advice.json_at("arrival_with_stairs") == "null"
}

fn expect_only_stairs(ann: TestClient, arrival: Str) {
  // Asking again changes nothing.
  for _ in 0..2 {
    expect expect_no_route(ann).text_at("arrival_with_stairs") == stamp(arrival)
  }
}

fn allow_stairs(ann: TestClient) {
  expect ann.patch("/profile", `{"step_free":false}`).status() == 200
}

test "her profile shows that she travels step-free" {
  on_railway(sample.with_lifts(), (_, ann) => {
    expect ann.patch("/profile", step_free).json_at("step_free") == "true"
  })
}

test "her walks leave time for the lifts" {
  ready_at = each("09:00:00", "09:27:00")
  in_zurich(sample.with_lifts(), "thun", step_free, ready_at, (_, ann) => {
    expect_plan(ann, "Z IC10, B4 B9 S1", 7, "11:02")
    expect rides(ask(ann), "plan.1.fallback.rides") == "S2"
  })
}

test "she isn't sent from the hall with a second too little for the lift" {
  in_zurich(sample.with_lifts(), profile: step_free, ready_at: "09:27:01", (_, ann) => {
    expect_only_stairs(ann, arrival: "10:55")
  })
}

test "broken lifts are nothing to someone who takes the stairs" {
  in_zurich(sample.with_lifts(), profile: step_free, (admin, ann) => {
    allow_stairs(ann)
    lifts = [("zurich", "Z"), ("olten", "O"), ("bern", "B4"), ("bern", "B9"), ("thun", "T1")]
    for (station, lift) in lifts { break_lift(admin, station, lift) }

    expect_plan(ann, "IC10, RE10", 5, "10:55")
  })
}

test "a broken lift sends her by the ramp, and after a repair her threshold applies" {
  threshold = each(5, 7)
  under_way(by_lifts(), (admin, ann) => {
    expect ann.patch("/profile", "\{\"threshold_minutes\":{threshold}\}").status() == 200
    break_lift(admin, "bern", "B9")
    expect_plan(ann, "IC10, B4 S2", 10, "11:09")

    wait_until("09:45")
    repair_lift(admin, "bern", "B9")
    if threshold == 5 {
      expect_plan(ann, "IC10, B4 B9 S1", 7, "11:02")
    } else {
      expect_plan(ann, "IC10, B4 B9 S2", 7, "11:09")
    }
  })
}

test "she gets off early for a change that needs no lift" {
  under_way(by_lifts(), (admin, ann) => {
    break_lift(admin, "olten", "O")
    expect_plan(ann, "IC10, B4 B9 S1", 7, "11:02")
    break_lift(admin, "bern", "B4")
    expect look(invite(ann)).text_at("expected_arrival") == stamp("11:20")
    expect_plan(ann, "IC10, IR", 2, "11:20")
    expect hear(ann) == "Your plan has changed. Get off early, at Olten, at 11:00."
  })
}

test "past that change she has no route, until she allows stairs" {
  under_way(by_lifts(), (admin, ann) => {
    wait_until("10:10")
    break_lift(admin, "bern", "B4")
    expect_only_stairs(ann, arrival: "10:55")
    expect hear(ann)
      == "No step-free way to Thun is known from here. Please ask the staff. Get off at Bern, at 11:30."

    wait_until("10:11")
    allow_stairs(ann)
    expect_plan(ann, "IC10, RE10", 5, "10:55")
  })
}

test "her last platform needs a way to the hall" {
  under_way(by_lifts(), (admin, ann) => {
    break_lift(admin, "thun", "T1")
    expect_plan(ann, "IC10, B4 B9 S2", 7, "11:09")
    wait_until("09:45")
    move(admin, "S2", "thun", "1")
    expect_plan(ann, "IC10, IR", 2, "11:20")
  })
}

test "she rides past her destination and comes back, but never changes there" {
  walking_to_s1((admin, ann) => {
    wait_until("10:37")
    expect board(ann, "S1", "A", "bern").status() == 200
    expect_arrival(ann, "11:02")

    wait_until("10:40")
    break_lift(admin, "thun", "T1")
    expect_plan(ann, "S1, R2", 2, "11:25")
    expect hear(ann) == "Stay aboard until Spiez, at 12:12."

    wait_until("10:45")
    cancel(admin, "S1", "spiez")
    expect_only_stairs(ann, arrival: "11:02")
  })
}

test "a walk that's under way counts from when it began, at its present length" {
  walking_to_s1((admin, ann) => {
    wait_until(each("10:32", "10:37"))
    break_lift(admin, "bern", "B9")
    expect rides(ask(ann)) == "B4 S2"
  })
}

test "she has no route from a platform that she may still be on, until she confirms another" {
  walking_to_s1((admin, ann) => {
    wait_until("10:32")
    break_lift(admin, "bern", "B4")

    // She has been told to go nowhere, so by the stairs she'd set off now, too late for RE10.
    expect_only_stairs(ann, arrival: "11:02")

    wait_until("10:37:42")
    expect reach(ann, "bern", "9").status() == 200
    expect hear(ann) == "Board section A of S1 on platform 9. It leaves at 11:38."
    expect rides(ask(ann)) == "S1"
    expect pace_of(ann) == 100
  })
}

test "the platform that she was heading for needs a way too, if she's sent to another" {
  walking_to_s1((admin, ann) => {
    move(admin, "S1", "bern", "4")
    move(admin, "S2", "bern", "4")
    no_ramp = sample.accesses_of("4 60 B4, 9 60 B9")
    bern = Station { ..sample.with_lifts().station("bern"), accesses: no_ramp }
    expect admin.put("/stations/bern", json.encode(bern)).status() == 204
    break_lift(admin, "bern", "B9")
    expect_only_stairs(ann, arrival: "10:55")

    expect reach(ann, "bern", "4").status() == 200
    expect rides(ask(ann)) == "S1"
  })
}

// She doesn't ask after a lift has broken, so she's still on her way to S1.
test "her walk is timed against its present length, and teaches nothing if it has no way" {
  (broken, pace) = each(("", 105), ("B9", 95), ("B4", 100))
  walking_to_s1((admin, ann) => {
    if not broken.is_empty() { break_lift(admin, "bern", broken) }
    wait_until("10:37:42")
    expect reach(ann, "bern", "9").status() == 200
    expect pace_of(ann) == pace
  })
}

test "a missed change slows her only if it had a way, and time for the lifts" {
  (broken, pace) = each(("", 125), ("B9", 100), ("B4", 100))
  walking_to_s1((admin, ann) => {
    if not broken.is_empty() { break_lift(admin, "bern", broken) }
    wait_until("10:44")
    expect board(ann, "S2", "A", "bern").status() == 200
    expect pace_of(ann) == pace
  })
}

test "a fallback lists its lifts, from the platform of the train that she missed" {
  under_way(by_lifts(), (admin, ann) => {
    move(admin, "S2", "bern", "4")
    scenes.delay(admin, "S2", "bern", 1)
    expect rides(ask(ann), "plan.1.fallback.rides") == "B9 B4 S2"
  })
}

test "once she has a route again, her lifts are those from where she was last known to be" {
  walking_to_s1((admin, ann) => {
    break_lift(admin, "bern", "B4")
    expect_only_stairs(ann, arrival: "10:55")
    repair_lift(admin, "bern", "B4")
    expect rides(ask(ann)) == "B4 B9 S1"
  })
}

test "if stairs wouldn't help, or she has arrived, nothing is said of them" {
  under_way(by_lifts(), (admin, ann) => {
    cancel(admin, "IC10", "olten")
    expect ask(ann).json_at("arrival_with_stairs") == "null"
    expect hear(ann) == "No train to Thun is known from here. Please ask the staff."

    _ = arrive(ann, "thun")
    expect ask(ann).json_at("arrival_with_stairs") == "null"
  })
}

test "a language without a text for stairs uses its own for no route" {
  under_way(by_lifts(), (admin, ann) => {
    expect admin.put("/templates/de", scenes.german).status() == 204
    expect ann.patch("/profile", `{"language":"de"}`).status() == 200
    wait_until("10:10")
    break_lift(admin, "bern", "B4")
    expect hear(ann) == "Keine Verbindung nach Thun. Steigen Sie um 11:30 in Bern aus."

    german = `{"needs_stairs":"Kein stufenloser Weg nach {station}.",` + scenes.german[1..]
    expect admin.put("/templates/de", german).status() == 204
    expect hear(ann) == "Kein stufenloser Weg nach Thun. Steigen Sie um 11:30 in Bern aus."
    wrong = german.replace("stufenloser", `{platform}`)
    expect admin.put("/templates/de", wrong).status() == 400
  })
}
