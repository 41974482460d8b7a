// Staff send a train again, on the real server.
import tasks
import server/scenarios { Reply, TestClient }
import ./sample { at }
import ./scenes { by_ic, by_ic10, cancel, delay, expect_arrival, expect_trains, move, under_way }

with scenarios

fn send(admin: TestClient, id: Str, sections: Str, clears: Bool = false) -> Reply {
  body = scenes.train_json(sample.train_of(id, sections))
  admin.put("/trains/{id}", if clears { `{"clear_reports":true,` + body[1..] } else { body })
}

fn stops(admin: TestClient, id: Str) -> List<Stop> {
  json.decode<Train>(admin.get("/trains/{id}").body).sections[0].stops
}

test "a canceled train stays canceled when its platform is corrected" {
  under_way(by_ic10(), (admin, ann) => {
    cancel(admin, "RE10", "bern")
    expect_arrival(ann, "11:55")

    expect send(admin, "RE10", "A=bern 9 10:36, thun 2 10:55").status() == 204
    expect stops(admin, "RE10").map(stop => (stop.platform, stop.is_canceled))
      == [("9", true), ("2", true)]
    expect_arrival(ann, "11:55")
  })
}

test "a corrected platform replaces the reported one at its own stop, and the delay stays" {
  under_way(by_ic10(), (admin, ann) => {
    delay(admin, "IC10", "olten", 10)
    move(admin, "IC10", "olten", "8")
    for (sent, shown) in [("7", "8"), ("6", "6")] {
      corrected = "A=zurich 31 09:30, olten {sent} 10:00 10:02, bern 5 10:30"
      expect send(admin, "IC10", corrected).status() == 204
      expect stops(admin, "IC10").map(stop => (stop.platform, stop.arrival))
        == [("31", at("09:30")), (shown, at("10:10")), ("5", at("10:40"))]
      expect_arrival(ann, "11:55")
    }
  })
}

test "a section with reports gets other times or another name only if staff clear them" {
  under_way(by_ic10(), (admin, ann) => {
    delay(admin, "IC10", "olten", 10)
    expect_arrival(ann, "11:55")

    before = admin.get("/trains/IC10").body
    retimed = "A=zurich 31 09:30, olten 7 10:00 10:02, bern 4 10:31"
    for sections in [retimed, "B=zurich 31 09:30, olten 7 10:00 10:02, bern 4 10:30"] {
      refusal = send(admin, "IC10", sections)
      expect refusal.status() == 409 and refusal.text_at("error") == "has_reports"
      expect admin.get("/trains/IC10").body == before
    }

    expect stops(admin, "IC10")[2].arrival == at("10:40")
    expect send(admin, "IC10", retimed, clears: true).status() == 204
    expect stops(admin, "IC10").map(stop => stop.arrival) == [at("09:30"), at("10:00"), at("10:31")]
    expect_arrival(ann, "10:55")
  })
}

test "reports that are made while a platform is corrected aren't lost" {
  under_way(by_ic10(), (admin, _) => {
    _ = simulate(only: [], () => tasks.map_index(3, i => match i {
      0 => delay(admin, "RE10", "bern", 3)
      1 => cancel(admin, "RE10", "thun")
      else => expect send(admin, "RE10", "A=bern 9 10:36, thun 2 10:55").status() == 204
    }))

    expect stops(admin, "RE10").map(stop => (stop.platform, stop.departure, stop.is_canceled))
      == [("9", at("10:39"), false), ("2", at("10:58"), true)]
  })
}

const re = "A=bern 9 10:35, thun 1 10:59"

fn expect_refusal(admin: TestClient, id: Str, sections: Str) {
  before = admin.get("/trains/{id}").body
  refusal = send(admin, id, sections)
  expect refusal.status() == 409 and refusal.text_at("error") == "has_reports"
  expect admin.get("/trains/{id}").body == before
}

test "a train with reports gets a new section only if staff clear them" {
  under_way(by_ic(), (admin, ann) => {
    cancel(admin, "RE", "bern")
    doubled = "{re}; B=bern 9 10:35, thun 1 10:59"
    expect_refusal(admin, "RE", doubled)
    expect_trains(ann, "IC RE2", "11:59")

    expect send(admin, "RE", doubled, clears: true).status() == 204
    expect_arrival(ann, "10:59")
    expect send(admin, "RE2", "A=bern 9 11:35, thun 1 11:59; B=bern 9 11:35, thun 1 11:59").status()
      == 204

    delay(admin, "IC", "zurich", 20)
    calls = "zurich 31 09:30, olten 7 10:00 10:02, bern 4 10:30, fribourg 2 10:56"
    expect_refusal(admin, "IC", "A={calls}; B={calls}")
  })
}

test "the other sections of a train with reports get no new station, but may get other times" {
  var route = by_ic()
  sample.put_train(edit route.railway, "RE", "{re}; B=thun 1 11:05, spiez 1 11:15")
  under_way(route, (admin, ann) => {
    cancel(admin, "RE", "bern")
    expect_refusal(admin, "RE", "{re}; B=bern 9 10:35, thun 1 11:05, spiez 1 11:15")
    expect_trains(ann, "IC RE2", "11:59")
    expect send(admin, "RE", "{re}; B=thun 1 11:05, spiez 1 11:16").status() == 204
    expect_trains(ann, "IC RE2", "11:59")
  })
}
