// Staff describe a station's accesses, on the real server.
import json
import server/scenarios { TestClient }
import ./main
import ./sample
import ./scenes { sign_up }

with scenarios

// Gives the scene the admin and Ann.
fn with_lifts(scene: fn(TestClient, TestClient)) {
  scenarios.run(main.main, settings: scenes.settings, () => {
    scene(scenes.supply(sample.with_lifts()), sign_up("ann"))
  })
}

fn send_bern(admin: TestClient, accesses: Str) -> Int {
  body = `{"name":"Bern","walk_seconds":120,"accesses":` + accesses + `}`
  admin.put("/stations/bern", body).status()
}

test "a station shows its accesses" {
  with_lifts((_, ann) => {
    expect ann.get("/stations/thun").body
      == `{"name":"Thun","walk_seconds":120,"walks":[],"accesses":[`
        + `{"platforms":["1"],"extra_seconds":30,"lift":"T1"},{"platforms":["2"],"extra_seconds":0}]}`
  })
}

test "an access that's outside the limits is refused" {
  with_lifts((admin, _) => {
    for wrong in [
      `[{"platforms":[],"extra_seconds":60}]`,
      `[{"platforms":["4"],"extra_seconds":3601}]`,
      `[{"platforms":["4"],"extra_seconds":-1}]`,
      `[{"platforms":["4"],"extra_seconds":60,"lift":"B 4"}]`,
    ] {
      expect send_bern(admin, wrong) == 400
    }

    for (platforms, count, status) in [(32, 200, 204), (33, 1, 400), (1, 201, 400)] {
      names = List.filled_by(platforms, number => "{number}")
      access = json.object().put("platforms", names).put("extra_seconds", 3_600).finish()
      expect send_bern(admin, "[{List.filled(count, access).join(",")}]") == status
    }
  })
}
