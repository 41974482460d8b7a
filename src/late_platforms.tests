// Staff report IC's platform in Bern after Ann has got off there. These run on the real server.
import json
import random
import server/scenarios { TestClient, kill, start, wait }
import ./drawn
import ./sample { stamp }
import ./scenes {
  arrive, ask, board, by_ic, expect_no_route, expect_trains, get_off_in_bern, invite, look, move,
  pace_of, reach, step_free, under_way, wait_until,
}
import ./station { Station }

with scenarios

// She got off in Bern at 10:30, and has been sent to RE.
fn walking_to_re(profile: Str = `{}`, scene: fn(TestClient, TestClient)) {
  under_way(by_ic(profile), (admin, ann) => {
    get_off_in_bern(ann)
    expect_trains(ann, "RE", "10:59")
    scene(admin, ann)
  })
}

fn move_ic(admin: TestClient, platform: Str, clock: Str) {
  wait_until(clock)
  move(admin, "IC", "bern", platform)
}

test "her walk and her pace count from the platform that staff report after she gets off" {
  walking_to_re((admin, ann) => {
    move_ic(admin, "12", "10:30:05")
    expect_trains(ann, "RE2", "11:59")
    kill()
    start([])
    expect_trains(ann, "RE2", "11:59")

    wait_until("10:38")
    expect reach(ann, "bern", "9").status() == 200
    expect pace_of(ann) == 100
  })
}

test "she has no step-free way from a reported platform that has only stairs" {
  walking_to_re(step_free, (admin, ann) => {
    move_ic(admin, "12", "10:30:05")
    expect expect_no_route(ann).text_at("arrival_with_stairs") == stamp("11:59")
  })
}

test "she gets her train back if staff take the report back" {
  walking_to_re((admin, ann) => {
    move_ic(admin, "12", "10:30:05")
    expect_trains(ann, "RE2", "11:59")
    move_ic(admin, "4", "10:31")
    _ = ask(ann)
    expect_trains(ann, "RE", "10:59")
  })
}

test "a platform that she confirms outranks the report" {
  walking_to_re((admin, ann) => {
    wait_until("10:30:02")
    expect reach(ann, "bern", "4").status() == 200
    expect_trains(ann, "RE", "10:59")
    move_ic(admin, "12", "10:30:05")
    expect_trains(ann, "RE", "10:59")
  })
}

// What her relative and she are told, and her pace after the walk. She gets off at 10:30:20,
// between two reports or after both.
fn outcome(seed: u64, is_reported_late: Bool) -> (Text, Text, Int) {
  var rng = random.new(seed), told: (Text, Text, Int) = ("", "", 0)
  profile = json.object()
    .put("step_free", rng.chance(0.3))
    .put("min_change_minutes", rng.choice([0, 2, 5]) else 0)
  under_way(by_ic(profile.finish()), (admin, ann) => {
    platforms: List<Text> = ["4", "5", "9", "12"]
    move_ic(admin, drawn.pick(edit rng, platforms), "10:30:10")
    last = drawn.pick(edit rng, platforms)
    if not is_reported_late { move_ic(admin, last, "10:30:15") }
    wait_until("10:30:20")
    expect arrive(ann, "bern").status() == 200
    if is_reported_late { move_ic(admin, last, "10:30:25") }

    wait_until("10:30:30")
    (shown, advice) = (look(invite(ann)).body, ask(ann).body)
    wait(1m * rng.between(1, 12))
    _ = if rng.chance(0.5) { reach(ann, "bern", "9") } else { board(ann, "RE2", "A", "bern") }
    told = (shown, advice, pace_of(ann))
  })

  told
}

test "it makes no difference whether a platform is reported before or after she gets off" (
  seed: u64,
) {
  set_time_limit(120s)
  expect outcome(seed, is_reported_late: true) == outcome(seed, is_reported_late: false)
}

test "her lifts are those from the reported platform" {
  walking_to_re(step_free, (admin, ann) => {
    bern = Station {
      name: "Bern",
      walk_seconds: 120,
      accesses: sample.accesses_of("4 0 B4, 5 0 B5, 9 0"),
    }

    expect admin.put("/stations/bern", json.encode(bern)).status() == 204
    expect ask(ann).json_at("plan.0.lifts") == `["B4"]`
    move_ic(admin, "5", "10:30:05")
    expect ask(ann).json_at("plan.0.lifts") == `["B5"]`
  })
}

test "if staff remove her train, she stays where they last had it" {
  walking_to_re((admin, ann) => {
    move_ic(admin, "12", "10:30:05")
    expect_trains(ann, "RE2", "11:59")
    expect admin.delete("/trains/IC").status() == 204
    expect_trains(ann, "RE2", "11:59")
  })
}

test "if they remove it before she has asked again, she stays where she last heard of it" {
  walking_to_re((admin, ann) => {
    move_ic(admin, "12", "10:30:05")
    wait_until("10:30:10")
    expect admin.delete("/trains/IC").status() == 204
    wait_until("10:30:15")
    expect_trains(ann, "RE", "10:59")
  })
}

test "a miss goes by the reported platform, or by the one that she got off on if her train is gone" {
  (is_removed, pace) = each((false, 100), (true, 125))
  walking_to_re((admin, ann) => {
    move_ic(admin, "12", "10:37")
    expect_trains(ann, "RE2", "11:59")
    if is_removed {
      wait_until("10:40")
      expect admin.delete("/trains/IC").status() == 204
      expect_trains(ann, "RE2", "11:59")
    }

    wait_until("11:35")
    expect board(ann, "RE2", "A", "bern").status() == 200
    expect pace_of(ann) == pace
  })
}

test "she may be at the end of a walk that she gave up, even after a restart and a report" {
  walking_to_re((admin, ann) => {
    wait_until("10:30:10")
    move(admin, "RE", "bern", "10")
    expect_trains(ann, "RE", "10:59")
    kill()
    start([])

    move_ic(admin, "5", "10:30:20")
    expect_trains(ann, "RE", "10:59")
    wait_until("10:30:30")
    move(admin, "RE", "bern", "12")
    expect_trains(ann, "RE2", "11:59")
  })
}
