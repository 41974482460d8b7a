// Staff describe a station's accesses and report on its lifts, on the real server.
import json { Json }
import tasks
import server/scenarios { Reply, TestClient, kill, start }
import ./sample { with_lifts }
import ./scenes { break_lift, on_railway, repair_lift, report_lift }

with scenarios

fn send_bern(admin: TestClient, accesses: Str) -> Int {
  body = `{"name":"Bern","walk_seconds":120,"accesses":` + accesses + `}`
  admin.put("/stations/bern", body).status()
}

test "a station shows its accesses" {
  on_railway(with_lifts(), (_, ann) => {
    expect ann.get("/stations/thun").body
      == `{"name":"Thun","walk_seconds":120,"walks":[],"accesses":[`
        + `{"platforms":["1"],"extra_seconds":30,"lift":"T1"},{"platforms":["2"],"extra_seconds":0}]}`
  })
}

test "an access that's outside the limits is refused" {
  on_railway(with_lifts(), (admin, _) => {
    for wrong in [
      `[{"platforms":[],"extra_seconds":60}]`,
      `[{"platforms":["4"],"extra_seconds":3601}]`,
      `[{"platforms":["4"],"extra_seconds":-1}]`,
      `[{"platforms":["4"],"extra_seconds":60,"lift":"B 4"}]`,
    ] {
      expect send_bern(admin, wrong) == 400
    }

    for (platforms, count, status) in [(32, 200, 204), (33, 1, 400), (1, 201, 400)] {
      names = List.filled_by(platforms, number => "{number}")
      access = json.object().put("platforms", names).put("extra_seconds", 3_600).finish()
      expect send_bern(admin, "[{List.filled(count, access).join(",")}]") == status
    }
  })
}

// Sends Bern with accesses such as "4 60 B4, 9 240".
fn resend_bern(admin: TestClient, accesses: Str) -> Reply {
  bern = Station { name: "Bern", walk_seconds: 120, accesses: sample.accesses_of(accesses) }
  admin.put("/stations/bern", json.encode(bern))
}

data Listed is Json { lifts: List<Lift> }

fn broken_in_bern(ann: TestClient) -> List<Text> {
  listed = json.decode<Listed>(ann.get("/stations/bern/lifts").body)
  listed.lifts.filter(lift => not lift.is_working).map(lift => lift.id)
}

test "a station lists each lift once, by id, and a new one works" {
  on_railway(with_lifts(), (admin, ann) => {
    break_lift(admin, "bern", "B9")
    expect resend_bern(admin, "9 60 B9, 1 0, 4 60 T1, 10 60 B9, 2 5 A").status() == 204
    break_lift(admin, "thun", "T1")
    expect ann.get("/stations/bern/lifts").body
      == `{"lifts":[{"id":"A","is_working":true},{"id":"B9","is_working":false},`
        + `{"id":"T1","is_working":true}]}`
    expect ann.get("/stations/spiez/lifts").body == `{"lifts":[]}`
    expect ann.get("/stations/paris/lifts").status() == 404
  })
}

test "a broken lift stays broken until staff say that it works" {
  on_railway(with_lifts(), (admin, ann) => {
    for _ in 0..2 { break_lift(admin, "bern", "B9") }
    expect resend_bern(admin, "4 60 B4, 9 90 B9, 9 240").status() == 204
    expect broken_in_bern(ann) == ["B9"]
    kill()
    start([])
    expect broken_in_bern(ann) == ["B9"]

    before = ann.get("/stations/bern")
    expect before.int_at("accesses.1.extra_seconds") == 90
    refused = resend_bern(admin, "4 60 B4, 9 240")
    expect refused.status() == 409 and refused.text_at("error") == "has_reports"
    expect ann.get("/stations/bern").body == before.body and broken_in_bern(ann) == ["B9"]

    repair_lift(admin, "bern", "B9")
    expect broken_in_bern(ann) == []
    expect resend_bern(admin, "4 60 B4, 9 240").status() == 204
  })
}

test "only staff report on a lift, and only on one that exists" {
  on_railway(with_lifts(), (admin, ann) => {
    expect report_lift(admin, "bern", "B5", false).status() == 404
    expect report_lift(admin, "paris", "B4", false).status() == 404
    expect report_lift(ann, "bern", "B4", false).status() == 403
    expect admin.put("/stations/bern/lifts/B4", `{}`).status() == 400
    expect send_bern(admin, `[],"broken_lifts":["B4"]`) == 400
    expect broken_in_bern(ann) == []
  })
}

test "a lift that breaks as its station is sent without it is either kept or unknown" {
  on_railway(with_lifts(), (admin, ann) => {
    statuses = simulate(only: [], () => tasks.map_index(3, i => match i {
      0 => report_lift(admin, "bern", "B4", false).status()
      1 => report_lift(admin, "bern", "B9", false).status()
      else => resend_bern(admin, "4 60 B4, 9 240").status()
    }))

    is_kept = statuses[1] == 204
    expect statuses == if is_kept { [204, 204, 409] } else { [204, 404, 204] }
    expect broken_in_bern(ann).join(" ") == if is_kept { "B4 B9" } else { "B4" }
  })
}
