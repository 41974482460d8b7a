// These tests run the real server on a simulated network, disk and clock.
import json
import tasks
import server/access_test { Customer }
import server/request_search
import server/scenarios { anonymous, day, kill, start, wait }
import server/two_worlds
import ./sample { stamp }
import ./scenes { log_in, on_railway, sign_up, supply_railway, with_server }
import ./timetable { Timetable }

fn set_up_customer(name: Str) -> Customer {
  (owner, spare) = (sign_up(name), log_in(name))
  expect owner.patch("/profile", `{"language":"de","step_free":false}`).status() == 200
  admin = supply_railway()
  reports = [
    ("delays", `{"station":"thun","section":"rear","minutes":1,"departure_only":true}`),
    ("platforms", `{"station":"thun","section":"rear","platform":"5"}`),
    ("cancellations", `{"station":"thun","section":"rear","onward":true,"is_canceled":false}`),
  ]
  for (kind, body) in reports {
    expect admin.post("/trains/RE2/{kind}", body).status() == 204
  }

  interlaken = `{"name":"Interlaken","walk_seconds":60,`
    + `"accesses":[{"platforms":["1"],"extra_seconds":30,"lift":"I1"}]}`
  expect admin.put("/stations/interlaken", interlaken).status() == 204
  scenes.break_lift(admin, "interlaken", "I1")

  expect admin.put("/templates/de", scenes.german).status() == 204
  for clears in [`{"clear_reports":false,`, `{"clear_reports":true,`] {
    expect admin.put("/trains/night", clears + scenes.night_train()[1..]).status() == 204
  }

  scenes.start_journey(owner, "zurich", "brig", ready_at: "09:10")
  expect owner.post("/journey/instruction", "").status() == 200
  steps = [
    ("platform", `{"station":"zurich","platform":"31"}`),
    ("boarding", `{"train":"IC1","section":"A","station":"zurich"}`),
    ("arrival", `{"station":"olten"}`),
  ]
  for (step, body) in steps { expect owner.post("/journey/{step}", body).status() == 200 }

  invited = owner.post("/journey/invitations", json.object().put("name", "{name}'s aunt").finish())
  expect owner.get("/arrivals/{invited.text_at("token")}").status() == 200
  Customer {
    people: [owner],
    leavers: [(spare, spare.new_request("POST", "/logout", ""))],
    staff: [admin],
    staff_only: [
      "PUT /staff/:name",
      "PUT /stations/:id",
      "PUT /stations/:id/lifts/:lift",
      "PUT /templates/:language",
      "POST PUT DELETE /trains/*",
    ],
  }
}

test "each route keeps travelers apart" with scenarios {
  set_time_limit(5m)
  access_test.run(with_server, set_up_customer, [
    :shared("GET /stations/*"),
    :shared("GET /trains/:id"),
    :shared_input("GET /arrivals/:token", "token"),
    :outlives_removal("GET /arrivals/:token"),
    :shared("GET /templates/:language"),
  ])
}

test "no sequence of requests breaks a rule" (seed: request_search.Seed) with scenarios {
  request_search.run(with_server, seed, set_up_customer)
}

test "nobody else can tell that Ann is on a journey" with scenarios {
  two_worlds.run(with_server, worlds => {
    (admin, ann, bo) = (supply_railway(), sign_up("ann"), sign_up("bo"))
    _ = worlds.secretly(
      owner: ann,
      outsiders: [bo, admin, anonymous()],
      () => ann.put("/journey", `{"from":"zurich","to":"brig"}`),
    )
    for outsider in [bo, admin, anonymous()] {
      _ = outsider.put("/staff/ann", `{"is_staff":false}`)
    }
  })
}

// Both sections of RE1 reach Spiez at 11:05.
test "a relative can't tell where Ann is, if she'd arrive at the same time" with scenarios {
  two_worlds.run(with_server, worlds => {
    (admin, ann, mum) = (supply_railway(), sign_up("ann"), sign_up("mum"))
    expect ann.put("/journey", `{"from":"zurich","to":"spiez"}`).status() == 200
    token = ann.post("/journey/invitations", `{"name":"Mum"}`).text_at("token")
    _ = worlds.secretly_either(
      owner: ann,
      outsiders: [mum, admin, anonymous()],
      () => ann.post("/journey/boarding", `{"train":"IC1","section":"A","station":"zurich"}`),
      () => ann.post("/journey/boarding", `{"train":"RE1","section":"rear","station":"bern"}`),
    )
    expect mum.get("/arrivals/{token}").text_at("expected_arrival") == stamp("11:05")
    for outsider in [mum, admin, anonymous()] {
      _ = outsider.post("/journey/platform", `{"station":"bern","platform":"9"}`)
      _ = outsider.put("/staff/ann", `{"is_staff":false}`)
    }
  })
}

test "an old session needs the password to delete the account" with scenarios {
  with_server(() => {
    ann = sign_up("ann")
    wait(day)
    expect ann.delete("/me").status() == 403
    expect ann.call("DELETE", "/me", `{"password":"ann password"}`).status() == 204
  })
}

test "a profile keeps the fields that a change leaves out, and survives a crash" with scenarios {
  with_server(() => {
    ann = sign_up("ann")
    expect ann.patch("/profile", `{"pace_percent":150}`).status() == 200
    expect ann.patch("/profile", `{"language":"fr"}`).status() == 200
    expect ann.patch("/profile", `{"pace_percent":0}`).status() == 400
    expect ann.patch("/profile", `{"threshold_minutes":-1}`).status() == 400

    kill()
    start([])
    expect ann.get("/profile").body
      == `{"language":"fr","pace_percent":150,"min_change_minutes":2,"threshold_minutes":5,`
        + `"step_free":false}`
  })
}

test "a member may save a station only while the admin has made them staff" with scenarios {
  with_server(() => {
    (admin, sam) = (log_in("admin"), sign_up("sam"))
    bern = `{"name":"Bern","walk_seconds":120,"walks":[{"from":"1","to":"9","seconds":300}]}`
    expect sam.put("/stations/BN", bern).status() == 403

    expect admin.put("/staff/sam", `{"is_staff":true}`).status() == 204
    expect sam.put("/stations/BN", bern).status() == 204
    expect sam.put("/stations/BN", `{"name":"Bern","walk_seconds":0}`).status() == 400
    expect sam.put("/staff/sam", `{"is_staff":true}`).status() == 403

    expect admin.put("/staff/admin", `{"is_staff":false}`).status() == 409
    expect admin.put("/staff/sam", `{"is_staff":false}`).status() == 204
    expect sam.put("/stations/BN", bern).status() == 403
    expect sam.get("/stations/BN").body == bern.replace("]\}", `],"accesses":[]}`)
    expect sam.get("/stations").body == `{"stations":[{"id":"BN","name":"Bern"}]}`
  })
}

test "a station lists each section that leaves within the hour" with scenarios {
  with_server(() => {
    (admin, ann) = (supply_railway(), sign_up("ann"))
    expect ann.get("/stations/bern/departures").int_at("departures.size") == 0

    wait(1h)
    board = ann.get("/stations/bern/departures")
    expect board.int_at("departures.size") == 2
    expect board.text_at("departures.0.to") == "brig"
    expect board.text_at("departures.1.to") == "zweisimmen"

    expect admin.post("/trains/RE1/cancellations", `{"station":"brig"}`).status() == 204
    expect ann.get("/stations/bern/departures").text_at("departures.0.to") == "spiez"

    expect admin.delete("/trains/RE1").status() == 204
    expect ann.get("/trains/RE1").status() == 404
    expect ann.get("/stations/bern/departures").int_at("departures.size") == 0
  })
}

test "a station's departures have the reported times and platforms" with scenarios {
  on_railway(sample.through_bern(), (admin, ann) => {
    scenes.wait_until("10:00")
    scenes.delay(admin, "RE", "bern", 5)
    scenes.move(admin, "RE", "bern", "10")

    board = ann.get("/stations/bern/departures")
    listed = List.filled_by(board.int_at("departures.size"), at => {
      ["train", "platform", "time", "to"].map(field => board.text_at("departures.{at}.{field}"))
    })

    expect listed.map(fields => fields.join(" "))
      == ["IC 4 {stamp("10:30")} fribourg", "RE 10 {stamp("10:40")} thun"]
  })
}

test "stations are listed in order, 200 at a time" with scenarios {
  var railway = Timetable {}
  for number in 0..=200 { sample.add_station(edit railway, "S{number.zero_pad(3)}") }

  on_railway(railway, (_, ann) => {
    first = ann.get("/stations")
    expect first.int_at("stations.size") == 200
    for at in 0..200 {
      expect first.text_at("stations.{at}.id") == "s{at.zero_pad(3)}"
    }

    expect ann.get("/stations?from={first.text_at("next")}").body
      == `{"stations":[{"id":"s200","name":"S200"}]}`
  })
}

test "a delay doesn't reach a section that joins the train later" with scenarios {
  var railway = sample.through_bern()
  sample.add_station(edit railway, "Luzern")
  joined = "olten 1 10:10, luzern 1 10:50"
  sample.put_train(edit railway, "J", "A=zurich 1 09:40, {joined}; B=fribourg 1 09:20, {joined}")
  on_railway(railway, (admin, ann) => {
    scenes.delay(admin, "J", "zurich", 20)
    run = ann.get("/trains/J")
    expect run.text_at("sections.0.stops.2.arrival") == stamp("11:10")
    expect run.text_at("sections.1.stops.2.arrival") == stamp("10:50")
  })
}

test "a train that couldn't run is refused" with scenarios {
  with_server(() => {
    admin = supply_railway()
    valid = scenes.train_json(
      sample.train_of("S2", "A=bern 1 10:00, thun 1 10:20; B=bern 1 10:00, spiez 1 10:30")
    )
    mistakes = [
      ("thun", "paris"),
      ("thun", "bern"),
      ("10:20:00", "09:20:00"),
      ("10:20:00", "10:20:30"),
      (sample.date, "9999-01-01"),
      (`"B"`, `"A"`),
    ]
    for (right, wrong) in mistakes {
      expect admin.put("/trains/S2", valid.replace(right, wrong)).status() == 400
    }

    expect admin.put("/trains/S2", valid).status() == 204
  })
}

test "reports that are sent at the same time all take effect" with scenarios {
  with_server(() => {
    admin = supply_railway()
    reports = [
      ("delays", `{"station":"olten","minutes":5}`),
      ("platforms", `{"station":"bern","platform":"8"}`),
      ("cancellations", `{"station":"olten"}`),
    ]
    statuses = simulate(only: [], () => {
      tasks.map(reports, ((kind, body)) => admin.post("/trains/IC1/{kind}", body).status())
    })

    expect statuses == [204, 204, 204]

    _ = supply_railway()  // Sending the timetable again loses none of them.
    run = admin.get("/trains/IC1")
    expect run.text_at("sections.0.stops.2.arrival") == stamp("10:35")
    expect run.text_at("sections.0.stops.2.platform") == "8"
    expect run.json_at("sections.0.stops.1.is_canceled") == "true"
    expect admin.post("/trains/IC1/delays", `{"station":"brig","minutes":5}`).status() == 409
  })
}

test "nobody is sent to get on or off where the timetable forbids it" with scenarios {
  with_server(() => {
    (admin, ann) = (supply_railway(), sign_up("ann"))
    expect admin.put("/trains/night", scenes.night_train()).status() == 204
    wait(12h)
    for (from, to, rides) in [
      ("zurich", "olten", 1),
      ("olten", "brig", 0),
      ("zurich", "bern", 0),
      ("bern", "brig", 1),
    ] {
      _ = ann.put("/journey", json.object().put("from", from).put("to", to).finish())
      expect ann.post("/journey/instruction", "").int_at("plan.size") == rides
    }
  })
}
