import ./sample { aboard, at, legs, railway }

fn on_ic1(destination: Str, plan: Str) -> Journey {
  Journey { destination, position: aboard("IC1", "A", "zurich"), plan: legs(plan) }
}

const by_olten = "IC1 A zurich olten, S1 A olten zweisimmen"   // arrives at 11:55
const by_bern = "IC1 A zurich bern, RE1 rear bern zweisimmen"  // arrives at 11:45

test "a workable plan is replaced only for a gain of more than her threshold" {
  threshold = each(0, 9, 10, 11)
  profile = Profile { threshold_minutes: threshold }
  revised = revise(railway(), on_ic1("zweisimmen", by_olten), profile, at("09:40"))
  expect revised.journey.plan == legs(if threshold < 10 { by_bern } else { by_olten })
  expect revised.journey.plan_number == if threshold < 10 { 1 } else { 0 }
}

test "a plan that ties with the best is kept, even with no threshold" {
  var timetable = railway()
  sample.report(edit timetable, "RE1", "thun", :arrives_late(10))
  plan = each(by_olten, by_bern)
  revised =
    revise(timetable, on_ic1("zweisimmen", plan), Profile { threshold_minutes: 0 }, at("09:40"))
  expect revised.journey.plan == legs(plan)
}

test "a plan that no longer works is replaced, whatever her threshold" {
  var timetable = railway()
  sample.report(edit timetable, "IC1", "bern", :arrives_late(2))
  profile = Profile { threshold_minutes: 1_440 }
  expect revise(timetable, on_ic1("zweisimmen", by_bern), profile, at("09:40")).journey.plan
    == legs(by_olten)
}

test "a change that just fits outlasts the seconds of stepping off, but isn't newly proposed" {
  trip = on_ic1("zweisimmen", by_bern)
  kept = revise(railway(), trip, Profile {}, at("10:31:59")).journey
  expect kept == Journey { ..trip, fallbacks: kept.fallbacks }
  expect revise(railway(), trip, Profile {}, at("10:32")).journey.plan != trip.plan

  unplanned = Journey { ..trip, plan: [] }
  expect revise(railway(), unplanned, Profile {}, at("10:31:01")).journey.plan
    == legs("IC1 A zurich bern, RE2 rear bern zweisimmen")
}

test "the plan holds while she walks, but a new platform starts a new walk" {
  var timetable = railway()
  told = revise(timetable, Journey("bern", "brig", at("10:30")), Profile {}, at("10:30")).journey
  expect told.plan == legs("RE1 front bern brig")
  expect revise(timetable, told, Profile {}, at("10:35")).journey == told

  sample.report(edit timetable, "RE1", "bern", :moves_to("1"))
  expect revise(timetable, told, Profile {}, at("10:34")).journey.plan == told.plan
  expect revise(timetable, told, Profile {}, at("10:35")).journey.plan
    == legs("RE2 front bern brig")
}

test "a journey can be planned days ahead" {
  revised = revise(railway(), Journey("zurich", "brig", at("09:00")), Profile {}, at("09:00") - 72h)
  expect revised.itinerary?.arrival() == at("12:00")
}
