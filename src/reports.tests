// Staff cancel the rest of her train's run, on the real server. It's due to leave Olten at 10:02.
import server/scenarios { TestClient, kill, start }
import ./sample
import ./scenes {
  arrive, ask, by_ic10, cancel, expect_arrival, expect_no_route, hear, under_way, wait_until,
}

with scenarios

// Staff have canceled IC10's stop in Bern at this time.
fn canceled_at(clock: Str, scene: fn(TestClient, TestClient)) {
  under_way(by_ic10(), (admin, ann) => {
    wait_until(clock)
    cancel(admin, "IC10", "bern")
    scene(admin, ann)
  })
}

fn expect_to_get_off_in_olten(ann: TestClient) {
  said = ask(ann)
  expect said.text_at("instruction.kind") == "get_off_early"
  expect said.text_at("instruction.station") == "Olten"
  expect_arrival(ann, "11:55")
}

test "if it had left by then, she has no route until she says where she is" {
  canceled_at("10:20", (_, ann) => {
    _ = expect_no_route(ann)
    kill()
    start([])
    _ = expect_no_route(ann)

    wait_until("10:25")
    _ = arrive(ann, "olten")
    expect hear(ann) == "In Olten, go to platform 7 for IC11 at 12:02, section A."
    expect_arrival(ann, "11:55")
  })
}

test "it's held if that was in the minute in which it was due to leave, however often it's repeated" {
  canceled_at("10:02:59", (admin, ann) => {
    expect_to_get_off_in_olten(ann)
    wait_until("10:20")
    cancel(admin, "IC10", "bern")
    expect_to_get_off_in_olten(ann)
  })
}

test "a second later it has left, unless staff report a late departure" {
  canceled_at("10:03:00", (admin, ann) => {
    _ = expect_no_route(ann)
    late = `{"station":"olten","minutes":30,"departure_only":true}`
    expect admin.post("/trains/IC10/delays", late).status() == 204
    expect_to_get_off_in_olten(ann)

    wait_until("10:45")
    expect_to_get_off_in_olten(ann)
  })
}

test "a cancellation that's withdrawn and made again counts from the second time" {
  canceled_at("10:01", (admin, ann) => {
    cancel(admin, "IC10", "bern", is_canceled: false)
    expect_arrival(ann, "10:55")
    wait_until("10:20")
    cancel(admin, "IC10", "bern")
    _ = expect_no_route(ann)

    cancel(admin, "IC10", "bern", is_canceled: false)
    expect_arrival(ann, "10:55")
  })
}

test "correcting a platform doesn't make a late cancellation timely" {
  canceled_at("10:20", (admin, ann) => {
    corrected = sample.train_of("IC10", "A=zurich 31 09:30, olten 7 10:00 10:02, bern 5 10:30")
    expect admin.put("/trains/IC10", scenes.train_json(corrected)).status() == 204
    _ = expect_no_route(ann)
  })
}
