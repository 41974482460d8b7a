// RE is canceled just before IC stops in Bern, where Ann was to change. These run on the real
// server. The timetable is in UTC, so her texts are an hour ahead of it.
import server/scenarios { TestClient }
import ./sample
import ./scenes { by_ic, cancel, expect_no_route, expect_trains, hear, under_way, wait_until }

with scenarios

// Gives the scene Ann at `clock`, who hasn't asked since. `extra` has the calls of another train.
fn after_late_cancellation(extra: Str?, clock: Str, scene: fn(TestClient)) {
  var route = by_ic()
  if extra is some(calls) { sample.put_train(edit route.railway, "S", calls) }
  under_way(route, (admin, ann) => {
    wait_until("10:29:50")
    cancel(admin, "RE", "bern")
    wait_until(clock)
    scene(ann)
  })
}

test "she gets off for her fallback in all of the minute in which her train leaves" {
  extra: Str? = each(none, "A=fribourg 1 11:30, thun 1 12:30", "A=bern 10 10:32, thun 1 11:05")
  after_late_cancellation(extra, each("10:30:05", "10:30:59"), ann => {
    expect_trains(ann, "IC RE2", "11:59")
    expect hear(ann) == "Get off at Bern, at 11:30."
  })
}

test "after that minute her train has left" {
  after_late_cancellation(none, "10:31", ann => {
    expect expect_no_route(ann).text_at("exit.station") == "fribourg"
  })
}

test "any other stop is timed to the second" {
  (clock, trains, arrival) = each(("10:01:59", "IC S", "10:50"), ("10:02:01", "IC RE2", "11:59"))
  under_way(by_ic(), (admin, ann) => {
    cancel(admin, "RE", "bern")
    extra = sample.train_of("S", "A=olten 8 10:10, thun 1 10:50")
    expect admin.put("/trains/S", scenes.train_json(extra)).status() == 204
    wait_until(clock)
    expect_trains(ann, trains, arrival)
  })
}
