// Staff report IC's platform in Bern after Ann has got off there. These run on the real server.
import server/scenarios { TestClient, kill, start }
import ./main
import ./sample
import ./scenes { arrive, ask, expect_trains, invite, look, move, reach, wait_until }

with scenarios

// Gives the scene the admin and Ann, who got off at 10:30 and has been sent to RE.
fn in_bern(profile: Str = `{}`, scene: fn(TestClient, TestClient)) {
  scenarios.run(main.main, settings: scenes.settings, () => {
    (admin, ann) = scenes.set_off_on_ic(sample.through_bern(), profile)
    wait_until("10:30")
    expect arrive(ann, "bern").status() == 200
    expect_trains(ann, "RE", "10:59")
    scene(admin, ann)
  })
}

fn move_ic(admin: TestClient, platform: Str, clock: Str) {
  wait_until(clock)
  move(admin, "IC", "bern", platform)
}

test "her walk and her pace count from the platform that staff report after she gets off" {
  in_bern((admin, ann) => {
    move_ic(admin, "12", "10:30:05")
    expect_trains(ann, "RE2", "11:59")
    kill()
    start([])
    expect_trains(ann, "RE2", "11:59")

    wait_until("10:38")
    expect reach(ann, "bern", "9").status() == 200
    expect ann.get("/profile").int_at("pace_percent") == 100
  })
}

test "she has no step-free way from a reported platform that has only stairs" {
  in_bern(`{"step_free":true}`, (admin, ann) => {
    move_ic(admin, "12", "10:30:05")
    expect look(invite(ann)).json_at("expected_arrival") == "null"
    advice = ask(ann)
    expect advice.text_at("instruction.kind") == "no_route"
    expect advice.text_at("arrival_with_stairs") == "2027-03-01T11:59:00.000Z"
  })
}

test "she gets her train back if staff take the report back" {
  in_bern((admin, ann) => {
    move_ic(admin, "12", "10:30:05")
    expect_trains(ann, "RE2", "11:59")
    move_ic(admin, "4", "10:31")
    _ = ask(ann)
    expect_trains(ann, "RE", "10:59")
  })
}

test "a platform that she confirms outranks the report" {
  in_bern((admin, ann) => {
    wait_until("10:30:02")
    expect reach(ann, "bern", "4").status() == 200
    expect_trains(ann, "RE", "10:59")
    move_ic(admin, "12", "10:30:05")
    expect_trains(ann, "RE", "10:59")
  })
}
