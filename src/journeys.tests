// Whole journeys on the real server.
import json
import tasks
import server/scenarios { becomes_true, kill, start }
import ./sample { railway, stamp }
import ./scenes {
  arrive, ask, board, delay, expect_arrival, hear, in_zurich, invite, look, pace_of, reach,
  start_journey, wait_until,
}
import ./wording { Templates }

with scenarios

test "a plan shows each change, with the minutes that she has and needs, and its fallback" {
  in_zurich(railway(), "brig", (_, ann) => {
    advice = ask(ann)
    expect advice.text_at("expected_arrival") == stamp("12:00")
    expect advice.text_at("plan.1.section") == "front"
    expect advice.json_at("plan.1.change") == `{"minutes":6,"required_minutes":5}`
    expect advice.text_at("plan.1.fallback.rides.0.train") == "RE2"
    expect advice.text_at("plan.1.fallback.expected_arrival") == stamp("13:00")

    expect ann.patch("/profile", `{"pace_percent":130}`).status() == 200
    expect_arrival(ann, "13:00")
  })
}

test "the plan that she was told of is the one to beat, even after a crash" {
  in_zurich(railway(), "zweisimmen", (admin, ann) => {
    delay(admin, "RE1", "thun", 20)
    expect ask(ann).text_at("plan.1.train") == "S1"

    kill()
    start([])
    delay(admin, "RE1", "thun", 5)
    expect ask(ann).text_at("plan.1.train") == "S1" and ask(ann).int_at("plan_number") == 1
    delay(admin, "RE1", "thun", 4)
    expect ask(ann).text_at("plan.1.train") == "RE1" and ask(ann).int_at("plan_number") == 2
  })
}

test "asking for an instruction doesn't undo a change that she makes at the same time" {
  in_zurich(railway(), "brig", (_, ann) => {
    statuses = simulate(only: [], () => tasks.map_index(3, i => match i {
      0 => ask(ann).status()
      1 => ann.put("/journey", `{"from":"zurich","to":"olten"}`).status()
      else => ann.patch("/profile", `{"language":"fr"}`).status()
    }))

    expect statuses == [200, 200, 200]
    expect ask(ann).text_at("plan.0.to.station") == "olten"
    expect ann.get("/profile").text_at("language") == "fr"
  })
}

test "a platform that moves as she asks is in her next instruction, and her plan stays" {
  in_zurich(railway(), "brig", (admin, ann) => {
    moved = `{"station":"zurich","platform":"32"}`
    statuses = simulate(only: [], () => tasks.map_index(3, i => {
      if i == 0 { admin.post("/trains/IC1/platforms", moved).status() } else { ask(ann).status() }
    }))

    expect statuses == [204, 200, 200]
    advice = ask(ann)
    expect advice.text_at("instruction.details.platform") == "32"
    expect advice.int_at("plan_number") == 1
  })
}

test "a journey needs two known stations, and can be removed" {
  in_zurich(railway(), "brig", (_, ann) => {
    expect ann.put("/journey", `{"from":"zurich","to":"paris"}`).status() == 400
    expect ann.put("/journey", `{"from":"zurich","to":"zurich"}`).status() == 400
    expect ann.get("/journey").text_at("destination") == "brig"

    later = `{"from":"zurich","to":"brig","ready_at":"` + sample.date + `T10:45:00+01:00"}`
    expect ann.put("/journey", later).status() == 200
    expect ask(ann).json_at("expected_arrival") == "null"

    expect ann.delete("/journey").status() == 204
    expect ask(ann).status() == 404
  })
}

test "if she comes to her first station late, she isn't sent to a train that she can't reach" {
  in_zurich(railway(), "brig", (_, ann) => {
    start_journey(ann, "bern", "brig", ready_at: "10:15")
    expect ask(ann).text_at("plan.0.train") == "RE1"

    // The walk to platform 9 may take five minutes, and RE1 leaves at 10:36.
    wait_until("10:35:30")
    _ = arrive(ann, "bern")
    expect ask(ann).text_at("plan.0.train") == "RE2"
  })
}

test "if she comes there early, she's offered the trains that she can now catch" {
  in_zurich(railway(), "brig", (_, ann) => {
    start_journey(ann, "bern", "brig", ready_at: "11:15")
    expect ask(ann).text_at("plan.0.train") == "RE2"

    wait_until("10:30")
    _ = arrive(ann, "bern")
    expect ask(ann).text_at("plan.0.train") == "RE1"

    // Saying so again doesn't start her walk again.
    wait_until("10:35")
    _ = arrive(ann, "bern")
    expect ask(ann).text_at("plan.0.train") == "RE1"
  })
}

test "a confirmation has to name a real stop, and a mistaken one can be corrected" {
  in_zurich(railway(), "brig", (_, ann) => {
    expect board(ann, "RE1", "rear", "brig").status() == 400
    expect arrive(ann, "paris").status() == 400
    expect arrive(ann, "brig").text_at("status") == "arrived"

    wait_until("09:31")
    expect board(ann, "IC1", "A", "zurich").text_at("status") == "aboard"
    expect_arrival(ann, "12:00")
  })
}

test "whatever fails, a boarding that was acknowledged is kept" {
  in_zurich(railway(), "brig", (_, ann) => {
    replies = simulate(() => tasks.map_index(2, i => {
      if i == 0 { board(ann, "IC1", "A", "zurich") } else { ask(ann) }
    }))

    if replies[0].end is :status(200) { expect ann.get("/journey").text_at("train") == "IC1" }
    expect_arrival(ann, "12:00")
  })
}

test "a slow walk is learned once, and the rest of the journey allows for it" {
  in_zurich(railway(), "brig", (admin, ann) => {
    expect admin.delete("/trains/RE1").status() == 204
    _ = board(ann, "IC1", "A", "zurich")
    expect ask(ann).text_at("plan.1.train") == "RE2"

    wait_until("10:30")
    _ = arrive(ann, "bern")
    wait_until("10:49:59")
    _ = simulate(only: [], () => tasks.map_index(2, _ => reach(ann, "bern", "9").status()))
    expect pace_of(ann) == 250

    // She now needs five minutes along the platform in Spiez, where the front leaves after four.
    wait_until("11:40")
    _ = board(ann, "RE2", "rear", "bern")
    expect ask(ann).json_at("expected_arrival") == "null"
  })
}

test "she isn't sent to another platform with five seconds for a walk of a minute" {
  in_zurich(railway(), "brig", (admin, ann) => {
    expect admin.put("/stations/bern", `{"name":"Bern","walk_seconds":60}`).status() == 204
    expect ann.patch("/profile", `{"min_change_minutes":1}`).status() == 200
    _ = reach(ann, "bern", "9")
    expect ask(ann).text_at("plan.0.train") == "RE1"

    wait_until("10:35:55")
    expect admin.post("/trains/RE1/platforms", `{"station":"bern","platform":"10"}`).status() == 204
    expect hear(ann) == "Board section front of RE2 on platform 9. It leaves at 12:36."
  })
}

test "she's guided across the country in her language, though she boards the wrong section" {
  in_zurich(railway(), "brig", (admin, ann) => {
    expect ann.patch("/profile", `{"language":"de-ch"}`).status() == 200
    expect hear(ann) == "In Zurich, go to platform 31 for IC1 at 10:30, section A."
    expect ann.get("/templates/de").status() == 404

    expect admin.put("/templates/de", scenes.german.replace("Willkommen", `{time}`)).status() == 400
    expect admin.put("/templates/de", scenes.german).status() == 204
    expect ask(ann).text_at("instruction.language") == "de"
    _ = reach(ann, "zurich", "31")
    expect hear(ann) == "Steigen Sie in den Zugteil A von IC1 ein."

    wait_until("09:31")
    _ = board(ann, "IC1", "A", "zurich")
    expect hear(ann) == "Bleiben Sie bis Bern im Zug."
    wait_until("10:30:20")
    expect hear(ann) == "Steigen Sie um 11:30 in Bern aus."
    _ = arrive(ann, "bern")
    expect hear(ann) == "Gehen Sie in Bern zu Gleis 9. RE1 fährt um 11:36."

    wait_until("10:37")
    _ = board(ann, "RE1", "rear", "bern")
    expect hear(ann) == "Bleiben Sie bis Spiez im Zug."
    wait_until("11:00")
    expect hear(ann) == "Wechseln Sie in Spiez in den Zugteil front."
    wait_until("11:08")
    _ = board(ann, "RE1", "front", "spiez")
    expect hear(ann) == "Bleiben Sie bis Brig im Zug."

    wait_until("12:00")
    _ = arrive(ann, "brig")
    expect hear(ann) == "Willkommen in Brig."
    expect ask(ann).int_at("plan_number") == 2
  })
}

test "without templates in her language, she gets the staff's English ones" {
  in_zurich(sample.through_bern(), profile: `{"language":"fr-ch"}`, (admin, ann) => {
    english = Templates { ..wording.english(), go_to_platform: `Platform {platform}, please.` }
    expect admin.put("/templates/en", json.encode(english)).status() == 204
    expect hear(ann) == "Platform 31, please."
    expect ask(ann).text_at("instruction.language") == "en"
  })
}

test "a relative sees just her expected arrival, which follows delays before she has asked" {
  in_zurich(railway(), "brig", (admin, ann) => {
    invited = invite(ann)
    _ = ask(ann)
    expect look(invited).body
      == `{"destination":"Brig","expected_arrival":"` + stamp("12:00") + `","has_arrived":false}`

    delay(admin, "IC1", "bern", 10)
    expect look(invited).text_at("expected_arrival") == stamp("13:00")
    _ = ask(ann)

    // She hasn't heard that the faster plan works again, so she isn't following it.
    delay(admin, "IC1", "bern", 0)
    expect look(invited).text_at("expected_arrival") == stamp("13:00")

    wait_until("13:02")
    _ = arrive(ann, "brig")
    expect look(invited).json_at("has_arrived") == "true"
    expect look(invited).text_at("expected_arrival").starts_with("{sample.date}T13:02")
  })
}

test "an invitation ends when it's withdrawn, or with its journey or her account" {
  in_zurich(railway(), "brig", (_, ann) => {
    (first, second) = (invite(ann), invite(ann))
    expect ann.delete("/journey/invitations/{first.text_at("id")}").status() == 204
    expect look(first).status() == 404 and look(second).status() == 200
    expect ann.get("/journey/invitations").int_at("invitations.size") == 1

    another = `{"from":"zurich","to":"brig"}`
    expect ann.put("/journey", another).status() == 200
    expect look(second).status() == 404

    third = invite(ann)
    expect ann.delete("/journey").status() == 204 and invite(ann).status() == 404
    expect ann.put("/journey", another).status() == 200
    expect look(third).status() == 404

    fourth = invite(ann)
    expect ann.delete("/me").status() == 204
    expect becomes_true(1m, () => look(fourth).status() == 404)
  })
}
