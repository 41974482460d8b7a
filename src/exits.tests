// Ann has no route from the train that she's on, on the real server. The timetable is in UTC, so
// her texts are an hour ahead of it.
import json
import server/scenarios { TestClient, kill, start }
import ./sample { stamp }
import ./scenes {
  arrive, ask, board, break_lift, cancel, delay, expect_arrival, expect_no_route, hear, move,
  sign_up, wait_until, with_server,
}
import ./station { Station }
import ./train { Stop }
import ./wording { Templates }

with scenarios

fn railway() -> Timetable {
  var timetable = sample.with_trains([
    ("IC", "A=zurich 31 09:30, olten 7 10:00 10:02, bern 4 10:30 10:34, fribourg 2 10:56"),
    ("RE", "A=bern 9 10:40, thun 1 10:59"),
  ])
  timetable.stations.put("fribourg", Station { name: "Fribourg", walk_seconds: 120 })
  for (id, listed) in [("zurich", "31 0"), ("bern", "4 0, 9 0 B9"), ("thun", "1 0")] {
    accesses = sample.accesses_of(listed)
    timetable.stations.put(id, Station { ..timetable.station(id), walks: [], accesses })
  }

  timetable
}

// Gives the scene the admin and Ann, who is in Zurich, going to Thun, and hasn't asked yet.
fn in_zurich(profile: Str = `{}`, scene: fn(TestClient, TestClient)) {
  with_server(() => {
    (admin, ann) = (scenes.supply(railway()), sign_up("ann"))
    expect ann.patch("/profile", profile).status() == 200
    expect ann.put("/journey", `{"from":"zurich","to":"thun"}`).status() == 200
    scene(admin, ann)
  })
}

// She boarded at 09:30 with a plan, and it's now 09:40.
fn on_ic(profile: Str = `{}`, scene: fn(TestClient, TestClient)) {
  in_zurich(profile, (admin, ann) => {
    expect_plan(ann)
    wait_until("09:30")
    expect board(ann, "IC", "A", "zurich").status() == 200
    expect_plan(ann)
    wait_until("09:40")
    scene(admin, ann)
  })
}

// RE has just been canceled, and she has heard that.
fn without_re(scene: fn(TestClient, TestClient)) {
  on_ic((admin, ann) => {
    cancel(admin, "RE", "bern")
    expect_exit(ann, "bern", "4", "10:30")
    scene(admin, ann)
  })
}

fn expect_plan(ann: TestClient) {
  expect_arrival(ann, "10:59")
  advice = ask(ann)
  expect (advice.text_at("plan.0.train"), advice.text_at("plan.1.train")) == ("IC", "RE")
  expect advice.int_at("plan_number") == 1 and advice.json_at("exit") == "null"
}

fn expect_exit(ann: TestClient, station: Str, platform: Str, clock: Str) {
  exit = json.object().put("station", station).put("platform", platform).put("time", stamp(clock))
  expect expect_no_route(ann).json_at("exit") == exit.finish()
}

const no_train = "No train to Thun is known from here. Please ask the staff."

fn expect_no_exit(ann: TestClient) {
  expect expect_no_route(ann).json_at("exit") == "null"
  expect hear(ann) == no_train
}

test "her exit is where her plan had her get off, even after a restart" {
  without_re((_, ann) => {
    expect hear(ann) == "{no_train} Stay aboard until Bern, at 11:30."
    expect ask(ann).int_at("plan_number") == 1

    kill()
    start([])
    wait_until("10:10")
    expect_exit(ann, "bern", "4", "10:30")
    expect hear(ann) == "{no_train} Get off at Bern, at 11:30."
  })
}

test "she stays aboard while the doors could still open at an earlier stop" {
  without_re((admin, ann) => {
    wait_until("10:02:59")
    expect hear(ann) == "{no_train} Stay aboard until Bern, at 11:30."
    wait_until("10:03")
    expect hear(ann) == "{no_train} Get off at Bern, at 11:30."

    delay(admin, "IC", "olten", 6)
    expect hear(ann) == "{no_train} Stay aboard until Bern, at 11:36."
    expect admin.post("/trains/IC/cancellations", `{"station":"olten"}`).status() == 204
    expect hear(ann) == "{no_train} Get off at Bern, at 11:36."
  })
}

test "she's told of her exit in her language" {
  on_ic(`{"language":"de"}`, (admin, ann) => {
    german = json.encode(Templates {
      ..json.decode<Templates>(scenes.german),
      no_route: `Kein Zug nach {station}.`,
      stay_aboard: `Bleiben Sie bis {station} in {train}, Gleis {platform}, {time}.`,
    })

    expect admin.put("/templates/de", german).status() == 204
    cancel(admin, "RE", "bern")
    expect hear(ann) == "Kein Zug nach Thun. Bleiben Sie bis Bern in IC, Gleis 4, 11:30."
  })
}

test "her exit follows the staff's reports" {
  without_re((admin, ann) => {
    wait_until("09:45")
    delay(admin, "IC", "olten", 6)
    move(admin, "IC", "bern", "5")
    expect_exit(ann, "bern", "5", "10:36")
  })
}

test "once her connection is restored, she has her old plan and no exit" {
  without_re((admin, ann) => {
    wait_until("09:50")
    cancel(admin, "RE", "bern", is_canceled: false)
    expect_plan(ann)
    expect hear(ann) == "Stay aboard until Bern, at 11:30."
  })
}

test "she has no exit once she has got off" {
  without_re((_, ann) => {
    wait_until("10:30")
    expect arrive(ann, "bern").status() == 200
    expect_no_exit(ann)
  })
}

test "if she never had a plan, her exit is her section's last stop" {
  in_zurich((admin, ann) => {
    cancel(admin, "RE", "bern")
    expect_no_exit(ann)
    wait_until("09:30")
    expect board(ann, "IC", "A", "zurich").status() == 200
    expect_exit(ann, "fribourg", "2", "10:56")
    expect hear(ann) == "{no_train} Stay aboard until Fribourg, at 11:56."
  })
}

test "she has an exit if there's only a way with stairs" {
  on_ic(`{"step_free":true}`, (admin, ann) => {
    break_lift(admin, "bern", "B9")
    expect_exit(ann, "bern", "4", "10:30")
    expect ask(ann).text_at("arrival_with_stairs") == stamp("10:59")
    expect hear(ann)
      == "No step-free way to Thun is known from here. Please ask the staff. Stay aboard until Bern, at 11:30."
  })
}

test "once her train has left the planned stop, her exit is the last one" {
  without_re((_, ann) => {
    wait_until("10:34:59")
    expect_exit(ann, "bern", "4", "10:34")
    wait_until("10:35")
    expect_exit(ann, "fribourg", "2", "10:56")
  })
}

test "her exit is never a canceled stop" {
  without_re((admin, ann) => {
    expect admin.post("/trains/IC/cancellations", `{"station":"bern"}`).status() == 204
    expect_exit(ann, "fribourg", "2", "10:56")
    cancel(admin, "IC", "fribourg")
    expect_exit(ann, "olten", "7", "10:00")
    expect hear(ann) == "{no_train} Get off at Olten, at 11:00."

    // Her train is held there.
    wait_until("10:20")
    expect_exit(ann, "olten", "7", "10:20")
  })
}

test "she has no exit if her train had left its last stop, or staff remove it" {
  is_removed = each(false, true)
  without_re((admin, ann) => {
    wait_until("10:03")
    if is_removed {
      expect admin.delete("/trains/IC").status() == 204
    } else {
      cancel(admin, "IC", "bern")
    }

    expect_no_exit(ann)
  })
}

const step_free = `{"step_free":true}`

test "a step-free exit is onto a platform that she can leave, if there is one" {
  has_ramp = each(false, true)
  var timetable = sample.through_bern()
  if has_ramp {
    accesses = sample.accesses_of("2 0")
    timetable.stations.put("fribourg", Station { ..timetable.station("fribourg"), accesses })
  }

  with_server(() => {
    (admin, ann) = scenes.set_off_on_ic(timetable, step_free)
    wait_until("09:40")
    break_lift(admin, "bern", "B4")
    if has_ramp {
      expect_exit(ann, "fribourg", "2", "10:56")
      wait_until("10:10")
      return expect_exit(ann, "fribourg", "2", "10:56")
    }

    expect_exit(ann, "olten", "7", "10:00")
    expect hear(ann)
      == "No step-free way to Thun is known from here. Please ask the staff. Get off at Olten, at 11:00."
    wait_until("10:10")
    expect_exit(ann, "bern", "4", "10:30")
  })
}

test "if she can leave no platform, her exit is her destination" {
  with_server(() => {
    (admin, ann) = (scenes.supply(sample.through_bern()), sign_up("ann"))
    break_lift(admin, "bern", "B4")
    expect ann.patch("/profile", step_free).status() == 200
    expect ann.put("/journey", `{"from":"zurich","to":"bern"}`).status() == 200
    expect ask(ann).text_at("instruction.kind") == "no_route"
    wait_until("09:30")
    expect board(ann, "IC", "A", "zurich").status() == 200

    for (clock, station) in [("09:40", "olten"), ("10:10", "bern"), ("10:31", "fribourg")] {
      wait_until(clock)
      expect ask(ann).text_at("exit.station") == station
    }
  })
}

// Her exit's station, if she boarded in Bern with this plan.
fn exit_from(timetable: Timetable, train: Str, section: Str, plan: Str, now: Str) -> Text? {
  position = sample.aboard(train, section, "bern")
  trip = Journey { destination: "olten", position, plan: sample.legs(plan) }
  find(timetable, trip, Profile {}, sample.at(now))?.ride.end().station
}

test "her exit is in the section that she's in, and only a plan for her own train counts" {
  timetable = sample.railway()
  expect exit_from(timetable, "RE1", "rear", "RE1 rear bern brig", "10:40") == "zweisimmen"
  expect exit_from(timetable, "RE2", "front", "RE1 front bern thun", "11:40") == "brig"
}

test "stepping out to change coaches is leaving her train" {
  timetable = sample.railway()
  plan = "RE1 rear bern thun, RE1 front thun spiez"
  expect exit_from(timetable, "RE1", "rear", plan, "10:40") == "thun"
  expect exit_from(timetable, "RE1", "rear", plan, "10:57") == "spiez"
}

test "her exit lets people off, or is where she boarded" {
  var timetable = sample.railway(), run = sample.train_of("Night", "A=bern 1 10:00, thun 1 10:20")
  run.sections[0].stops = run.sections[0].stops.map(stop => Stop { ..stop, may_alight: false })
  timetable.trains.put("Night", run)
  expect exit_from(timetable, "Night", "A", "Night A bern thun", "10:00:59") == "bern"
  expect exit_from(timetable, "Night", "A", "Night A bern thun", "10:01") is none
}
