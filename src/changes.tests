// Ann is bound for Luzern, and IR comes back from Bern through Olten. These run on the real server.
import server/scenarios { Reply, TestClient }
import ./main
import ./sample
import ./scenes { ask, sign_up, wait_until }
import ./station { Station }

with scenarios

fn in_zurich(scene: fn(TestClient, TestClient)) {
  var railway = sample.through_bern()
  railway.stations.put("luzern", Station { name: "Luzern", walk_seconds: 120 })
  for (id, calls) in [
    ("IR", "A=bern 9 10:32, olten 8 11:00 11:02, luzern 1 11:40"),
    ("IC3", "A=zurich 31 11:30, olten 7 12:00 12:02, bern 4 12:30, fribourg 2 12:56"),
    ("IR3", "A=bern 9 12:32, olten 8 13:00 13:02, luzern 1 13:40"),
  ] {
    railway.trains.put(id, sample.train_of(id, calls))
  }

  scenarios.run(main.main, settings: scenes.settings, () => {
    (admin, ann) = (scenes.supply(railway), sign_up("ann"))
    expect ann.put("/journey", `{"from":"zurich","to":"luzern"}`).status() == 200
    scene(admin, ann)
  })
}

// The two trains of the rides at `path`, and the station between them.
fn change_in(advice: Reply, path: Str) -> Text {
  expect advice.int_at("{path}.size") == 2
  ["0.train", "0.to.station", "1.train"].map(field => advice.text_at("{path}.{field}")).join(" ")
}

test "she changes where she has the most time, in her plan and in its fallback" {
  in_zurich((_, ann) => {
    advice = ask(ann)
    expect change_in(advice, "plan") == "IC olten IR"
    expect advice.int_at("plan.1.change.minutes") == 62
    expect advice.text_at("expected_arrival") == "2027-03-01T11:40:00.000Z"
    expect change_in(advice, "plan.0.fallback.rides") == "IC3 olten IR3"
    expect advice.text_at("plan.0.fallback.expected_arrival") == "2027-03-01T13:40:00.000Z"
  })
}

test "a plan that she's following isn't altered for an easier change" {
  in_zurich((admin, ann) => {
    expect admin.post("/trains/IR/cancellations", `{"station":"olten"}`).status() == 204
    expect change_in(ask(ann), "plan") == "IC bern IR"

    wait_until("09:10")
    scenes.cancel(admin, "IR", "olten", is_canceled: false)
    advice = ask(ann)
    expect change_in(advice, "plan") == "IC bern IR" and advice.int_at("plan_number") == 1
  })
}
