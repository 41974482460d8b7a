// Ann has no route from the train that she's on, on the real server. The timetable is in UTC, so
// her texts are an hour ahead of it.
import json
import server/scenarios { TestClient, kill, start }
import ./journey { Journey }
import ./sample { stamp }
import ./scenes {
  Route, ask, board, break_lift, by_ic, cancel, delay, expect_first_plan, expect_no_route,
  get_off_in_bern, hear, in_zurich, move, step_free, under_way, wait_until,
}
import ./train { Stop }
import ./traveler { Profile }
import ./wording { Templates }

with scenarios

// Here IC stands in Bern until 10:34, RE is the last train from there, and its platform needs the
// lift B9.
fn last_train(profile: Str = `{}`) -> Route {
  var route = by_ic(profile)
  calls = "A=zurich 31 09:30, olten 7 10:00 10:02, bern 4 10:30 10:34, fribourg 2 10:56"
  sample.put_train(edit route.railway, "IC", calls)
  route.railway.trains.remove("RE2")
  sample.set_accesses(edit route.railway, "bern", "4 0, 9 0 B9")
  route
}

// RE has just been canceled, and she has heard that.
fn without_re(scene: fn(TestClient, TestClient)) {
  under_way(last_train(), (admin, ann) => {
    cancel(admin, "RE", "bern")
    expect_exit(ann, "bern", "4", "10:30")
    scene(admin, ann)
  })
}

fn expect_exit(ann: TestClient, station: Str, platform: Str, clock: Str) {
  exit = json.object().put("station", station).put("platform", platform).put("time", stamp(clock))
  expect expect_no_route(ann).json_at("exit") == exit.finish()
}

const no_train = "No train to Thun is known from here. Please ask the staff."

fn expect_no_exit(ann: TestClient) {
  expect expect_no_route(ann).json_at("exit") == "null"
  expect hear(ann) == no_train
}

test "her exit is where her plan had her get off, even after a restart" {
  without_re((_, ann) => {
    expect hear(ann) == "{no_train} Stay aboard until Bern, at 11:30."
    expect ask(ann).int_at("plan_number") == 1

    kill()
    start([])
    wait_until("10:10")
    expect_exit(ann, "bern", "4", "10:30")
    expect hear(ann) == "{no_train} Get off at Bern, at 11:30."
  })
}

test "she stays aboard while the doors could still open at an earlier stop" {
  without_re((admin, ann) => {
    wait_until("10:02:59")
    expect hear(ann) == "{no_train} Stay aboard until Bern, at 11:30."
    wait_until("10:03")
    expect hear(ann) == "{no_train} Get off at Bern, at 11:30."

    delay(admin, "IC", "olten", 6)
    expect hear(ann) == "{no_train} Stay aboard until Bern, at 11:36."
    expect admin.post("/trains/IC/cancellations", `{"station":"olten"}`).status() == 204
    expect hear(ann) == "{no_train} Get off at Bern, at 11:36."
  })
}

test "she's told of her exit in her language" {
  under_way(last_train(`{"language":"de"}`), (admin, ann) => {
    german = json.encode(Templates {
      ..json.decode<Templates>(scenes.german),
      no_route: `Kein Zug nach {station}.`,
      stay_aboard: `Bleiben Sie bis {station} in {train}, Gleis {platform}, {time}.`,
    })

    expect admin.put("/templates/de", german).status() == 204
    cancel(admin, "RE", "bern")
    expect hear(ann) == "Kein Zug nach Thun. Bleiben Sie bis Bern in IC, Gleis 4, 11:30."
  })
}

test "her exit follows the staff's reports" {
  without_re((admin, ann) => {
    wait_until("09:45")
    delay(admin, "IC", "olten", 6)
    move(admin, "IC", "bern", "5")
    expect_exit(ann, "bern", "5", "10:36")
  })
}

test "once her connection is restored, she has her old plan and no exit" {
  without_re((admin, ann) => {
    wait_until("09:50")
    cancel(admin, "RE", "bern", is_canceled: false)
    expect_first_plan(ann, last_train())
    expect hear(ann) == "Stay aboard until Bern, at 11:30."
  })
}

test "she has no exit once she has got off" {
  without_re((_, ann) => {
    get_off_in_bern(ann)
    expect_no_exit(ann)
  })
}

test "if she never had a plan, her exit is her section's last stop" {
  in_zurich(last_train().railway, (admin, ann) => {
    cancel(admin, "RE", "bern")
    expect_no_exit(ann)
    wait_until("09:30")
    expect board(ann, "IC", "A", "zurich").status() == 200
    expect_exit(ann, "fribourg", "2", "10:56")
    expect hear(ann) == "{no_train} Stay aboard until Fribourg, at 11:56."
  })
}

test "she has an exit if there's only a way with stairs" {
  under_way(last_train(step_free), (admin, ann) => {
    break_lift(admin, "bern", "B9")
    expect_exit(ann, "bern", "4", "10:30")
    expect ask(ann).text_at("arrival_with_stairs") == stamp("10:59")
    expect hear(ann)
      == "No step-free way to Thun is known from here. Please ask the staff. Stay aboard until Bern, at 11:30."
  })
}

test "once her train has left the planned stop, her exit is the last one" {
  without_re((_, ann) => {
    wait_until("10:34:59")
    expect_exit(ann, "bern", "4", "10:34")
    wait_until("10:35")
    expect_exit(ann, "fribourg", "2", "10:56")
  })
}

test "her exit is never a canceled stop" {
  without_re((admin, ann) => {
    expect admin.post("/trains/IC/cancellations", `{"station":"bern"}`).status() == 204
    expect_exit(ann, "fribourg", "2", "10:56")
    cancel(admin, "IC", "fribourg")
    expect_exit(ann, "olten", "7", "10:00")
    expect hear(ann) == "{no_train} Get off at Olten, at 11:00."

    // Her train is held there.
    wait_until("10:20")
    expect_exit(ann, "olten", "7", "10:20")
  })
}

test "she can get off a train that's cut short where it stands, unless that stop is canceled too" {
  canceled_from = each("olten", "bern")
  under_way(by_ic(), (admin, ann) => {
    wait_until("10:01")
    cancel(admin, "IC", canceled_from)
    if canceled_from == "olten" { return expect_no_exit(ann) }
    expect_exit(ann, "olten", "7", "10:01")
    expect hear(ann) == "{no_train} Get off at Olten, at 11:01."
  })
}

test "she has no exit if her train had left its last stop, or staff remove it" {
  is_removed = each(false, true)
  without_re((admin, ann) => {
    wait_until("10:03")
    if is_removed {
      expect admin.delete("/trains/IC").status() == 204
    } else {
      cancel(admin, "IC", "bern")
    }

    expect_no_exit(ann)
  })
}

test "a step-free exit is onto a platform that she can leave, if there is one" {
  has_ramp = each(false, true)
  var route = by_ic(step_free)
  if has_ramp { sample.set_accesses(edit route.railway, "fribourg", "2 0") }
  under_way(route, (admin, ann) => {
    break_lift(admin, "bern", "B4")
    if has_ramp {
      expect_exit(ann, "fribourg", "2", "10:56")
      wait_until("10:10")
      return expect_exit(ann, "fribourg", "2", "10:56")
    }

    expect_exit(ann, "olten", "7", "10:00")
    expect hear(ann)
      == "No step-free way to Thun is known from here. Please ask the staff. Get off at Olten, at 11:00."
    wait_until("10:10")
    expect_exit(ann, "bern", "4", "10:30")
  })
}

test "if she can leave no platform, her exit is her destination" {
  in_zurich(sample.through_bern(), "bern", step_free, (admin, ann) => {
    break_lift(admin, "bern", "B4")
    expect ask(ann).text_at("instruction.kind") == "no_route"
    wait_until("09:30")
    expect board(ann, "IC", "A", "zurich").status() == 200

    for (clock, station) in [("09:40", "olten"), ("10:10", "bern"), ("10:31", "fribourg")] {
      wait_until(clock)
      expect ask(ann).text_at("exit.station") == station
    }
  })
}

// Her exit's station, if she boarded in Bern with this plan.
fn exit_from(timetable: Timetable, train: Str, section: Str, plan: Str, now: Str) -> Text? {
  position = sample.aboard(train, section, "bern")
  trip = Journey { destination: "olten", position, plan: sample.legs(plan) }
  find(timetable, trip.following(timetable, Profile {}, sample.at(now)))?.ride.end().station
}

test "her exit is in the section that she's in, and only a plan for her own train counts" {
  timetable = sample.railway()
  expect exit_from(timetable, "RE1", "rear", "RE1 rear bern brig", "10:40") == "zweisimmen"
  expect exit_from(timetable, "RE2", "front", "RE1 front bern thun", "11:40") == "brig"
}

test "stepping out to change coaches is leaving her train" {
  timetable = sample.railway()
  plan = "RE1 rear bern thun, RE1 front thun spiez"
  expect exit_from(timetable, "RE1", "rear", plan, "10:40") == "thun"
  expect exit_from(timetable, "RE1", "rear", plan, "10:57") == "spiez"
}

test "her exit lets people off, or is where she boarded" {
  var timetable = sample.railway(), run = sample.train_of("Night", "A=bern 1 10:00, thun 1 10:20")
  run.sections[0].stops = run.sections[0].stops.map(stop => Stop { ..stop, may_alight: false })
  timetable.trains.put("Night", run)
  expect exit_from(timetable, "Night", "A", "Night A bern thun", "10:00:59") == "bern"
  expect exit_from(timetable, "Night", "A", "Night A bern thun", "10:01") is none
}
