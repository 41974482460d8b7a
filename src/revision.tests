import ./sample { aboard, at, legs, railway }
import ./station { Station }
import ./position { Walking }

fn on_ic1(destination: Str, plan: Str) -> Journey {
  Journey { destination, position: aboard("IC1", "A", "zurich"), plan: legs(plan) }
}

const by_olten = "IC1 A zurich olten, S1 A olten zweisimmen"   // arrives at 11:55
const by_bern = "IC1 A zurich bern, RE1 rear bern zweisimmen"  // arrives at 11:45

test "a workable plan is replaced only for a gain of more than her threshold" {
  threshold = each(0, 9, 10, 11)
  profile = Profile { threshold_minutes: threshold }
  revised = revise(railway(), on_ic1("zweisimmen", by_olten), profile, at("09:40"))
  expect revised.journey.plan == legs(if threshold < 10 { by_bern } else { by_olten })
  expect revised.journey.plan_number == if threshold < 10 { 1 } else { 0 }
}

test "a plan that ties with the best is kept, even with no threshold" {
  var timetable = railway()
  sample.report(edit timetable, "RE1", "thun", :arrives_late(10))
  plan = each(by_olten, by_bern)
  revised =
    revise(timetable, on_ic1("zweisimmen", plan), Profile { threshold_minutes: 0 }, at("09:40"))
  expect revised.journey.plan == legs(plan)
}

test "a plan that no longer works is replaced, whatever her threshold" {
  var timetable = railway()
  sample.report(edit timetable, "IC1", "bern", :arrives_late(2))
  profile = Profile { threshold_minutes: 1_440 }
  expect revise(timetable, on_ic1("zweisimmen", by_bern), profile, at("09:40")).journey.plan
    == legs(by_olten)
}

test "a change that just fits outlasts the seconds of stepping off, but isn't newly proposed" {
  trip = revise(railway(), on_ic1("zweisimmen", by_bern), Profile {}, at("10:30")).journey
  expect trip.plan == legs(by_bern)
  expect revise(railway(), trip, Profile {}, at("10:31:59")).journey == trip
  expect revise(railway(), trip, Profile {}, at("10:32")).journey.plan != trip.plan

  unplanned = Journey { ..trip, plan: [] }
  expect revise(railway(), unplanned, Profile {}, at("10:31:01")).journey.plan
    == legs("IC1 A zurich bern, RE2 rear bern zweisimmen")
}

test "the plan holds while she walks, but a new platform starts a new walk" {
  var timetable = railway()
  told = revise(timetable, Journey("bern", "brig", at("10:30")), Profile {}, at("10:30")).journey
  expect told.plan == legs("RE1 front bern brig")
  expect revise(timetable, told, Profile {}, at("10:35")).journey == told

  sample.report(edit timetable, "RE1", "bern", :moves_to("1"))
  expect revise(timetable, told, Profile {}, at("10:34")).journey.plan == told.plan
  expect revise(timetable, told, Profile {}, at("10:35")).journey.plan
    == legs("RE2 front bern brig")
}

test "a listed walk counts even if it's quicker by another platform, until she's on that one" {
  var timetable = sample.with_trains([
    ("slow", "A=bern 5 10:32, brig 1 12:00"),
    ("fast", "A=bern 9 10:34, brig 1 11:54"),
  ])

  // It's five minutes from platform 4 to platform 9, but two from either to platform 5.
  waits = Journey { destination: "brig", position: sample.waiting("bern", "4") }
  trip = revise(timetable, waits, Profile {}, at("10:30")).journey
  expect trip.plan == legs("slow A bern brig")

  on_board = Journey { ..trip, position: aboard("slow", "A", "bern") }
  expect revise(timetable, on_board, Profile {}, at("10:32")).journey.plan
    == legs("slow A bern bern, fast A bern brig")
}

test "a journey can be planned days ahead" {
  revised = revise(railway(), Journey("zurich", "brig", at("09:00")), Profile {}, at("09:00") - 72h)
  expect revised.itinerary?.arrival() == at("12:00")
}

// She needs a minute for any walk in Thun.
fn with_short_walks() -> Timetable {
  var timetable = sample.with_trains([
    ("in", "A=bern 1 10:00, thun 8 10:35 10:37, spiez 1 10:50"),
    ("out", "A=thun 9 10:36, brig 1 11:00"),
    ("later", "A=thun 9 11:36, brig 1 12:00"),
  ])
  timetable.stations.put("thun", Station { name: "Thun", walk_seconds: 60 })
  timetable
}

fn told(timetable: Timetable, trip: Journey, now: Str) -> Journey {
  revise(timetable, trip, Profile { min_change_minutes: 1 }, at(now)).journey
}

test "a walk that's new to her is timed to the second, wherever she is" {
  var timetable = with_short_walks()
  position = each(
    sample.waiting("thun", "9"),
    :walking(Walking { station: "thun", from: "8", since: at("10:30") }),
    aboard("in", "A", "bern"),
  )
  trip = told(timetable, Journey { destination: "brig", position }, "10:30")
  expect told(timetable, trip, "10:35:55").plan == trip.plan

  sample.report(edit timetable, "out", "thun", :moves_to("10"))
  expect told(timetable, trip, "10:35").plan == trip.plan
  expect told(timetable, trip, each("10:35:01", "10:35:55")).plan.last()?.train == "later"
}

test "a change is new to her if her own train comes in on another platform" {
  var timetable = with_short_walks()
  trip =
    told(timetable, Journey { destination: "brig", position: aboard("in", "A", "bern") }, "10:30")
  sample.report(edit timetable, "in", "thun", :moves_to("7"))
  expect told(timetable, trip, "10:35:55").plan.last()?.train == "later"
}

test "a walk that didn't begin with stepping off keeps its seconds" {
  var timetable = with_short_walks()
  sample.report(edit timetable, "out", "thun", :leaves_late(5))
  waits = Journey { destination: "brig", position: sample.waiting("thun", "8") }
  trip = told(timetable, waits, "10:35:50")
  expect trip.plan == legs("out A thun brig")
  expect told(with_short_walks(), trip, "10:35:55").plan == legs("later A thun brig")
}

test "a train of her plan is there for the whole minute in which it leaves" {
  var timetable = with_short_walks()
  waits = Journey { destination: "brig", position: sample.waiting("thun", "9") }
  expect told(timetable, told(timetable, waits, "10:30"), "10:36:59").plan_number == 1
  expect told(timetable, told(timetable, waits, "10:30"), "10:37").plan_number == 2

  // So she can still get off for a walk that's new to her, if there's time for it.
  timetable.trains.remove("out")
  trip = told(timetable, Journey { ..waits, position: aboard("in", "A", "bern") }, "10:30")
  sample.report(edit timetable, "later", "thun", :moves_to("10"))
  expect told(timetable, trip, "10:37:55").plan == legs("in A bern thun, later A thun brig")
}

test "once she's told that there's no route, a walk starts afresh" {
  var canceled = with_short_walks()
  for id in ["out", "later"] {
    sample.report(edit canceled, id, "thun", :cancels(true, false))
  }

  position = each(sample.waiting("thun", "8"), aboard("in", "A", "bern"))
  var trip = told(with_short_walks(), Journey { destination: "brig", position }, "10:30")
  trip = told(canceled, trip, "10:30:10")
  expect told(canceled, trip, "10:31") == trip
  expect told(with_short_walks(), trip, "10:35").plan_number == 1
  expect told(with_short_walks(), trip, "10:35:55").plan.last()?.train == "later"
}
