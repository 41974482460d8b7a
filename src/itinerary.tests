import ./sample { aboard, at, legs, railway, situation, waiting }

fn arrival(timetable: Timetable, her: Situation, plan: Str) -> Moment? {
  check(timetable, her, legs(plan))?.arrival()
}

const to_brig = "IC1 A zurich bern, RE1 front bern brig"

test "a change needs the walk at her pace, in whole minutes" {
  on_ic1 = aboard("IC1", "A", "zurich")
  expect arrival(railway(), situation(on_ic1, "09:40", "brig", pace: 120), to_brig) == at("12:00")
  expect arrival(railway(), situation(on_ic1, "09:40", "brig", pace: 121), to_brig) is none
}

test "a change needs her own minimum, however short the walk" {
  var her = situation(aboard("IC1", "A", "zurich"), "09:40", "brig")
  her.walker.min_minutes = 6
  expect arrival(railway(), her, to_brig) == at("12:00")
  her.walker.min_minutes = 7
  expect arrival(railway(), her, to_brig) is none
}

test "a change follows delays, platforms and cancellations" {
  her = situation(waiting("zurich", "31"), "09:20", "brig")
  var timetable = railway()
  sample.report(edit timetable, "IC1", "olten", :arrives_late(1))
  expect arrival(timetable, her, to_brig) == at("12:00")
  sample.report(edit timetable, "IC1", "olten", :arrives_late(2))
  expect arrival(timetable, her, to_brig) is none
  sample.report(edit timetable, "RE1", "bern", :moves_to("5"))
  expect arrival(timetable, her, to_brig) == at("12:00")

  (id, stop) = each(("IC1", "zurich"), ("IC1", "bern"), ("RE1", "bern"), ("RE1", "brig"))
  sample.report(edit timetable, id, stop, :cancels(true, false))
  expect arrival(timetable, her, to_brig) is none
}

test "a change counts from now if she's still aboard after the train is in" {
  on_ic1 = aboard("IC1", "A", "zurich")
  expect arrival(railway(), situation(on_ic1, "10:31", "brig"), to_brig) == at("12:00")
  expect arrival(railway(), situation(on_ic1, "10:32", "brig"), to_brig) is none
}

test "a plan starts in the section that she's in" {
  her = situation(aboard("RE1", "rear", "bern"), "10:40", "brig")
  expect arrival(railway(), her, "RE1 front bern brig") is none
  expect arrival(railway(), her, "RE1 rear bern brig") is none
  expect arrival(railway(), her, "RE1 rear bern spiez, RE1 front spiez brig") == at("12:00")

  // The minute in Thun is too short to walk along the platform.
  expect arrival(railway(), her, "RE1 rear bern thun, RE1 front thun brig") is none
}

test "legs that don't join up, go backward or end elsewhere aren't a plan" {
  her = situation(waiting("zurich", "31"), "09:20", "brig")
  expect check(railway(), her, []) is none
  plan = each(
    "IC1 A zurich bern",
    "IC1 A zurich olten, RE1 front bern brig",
    "IC1 A olten bern, RE1 front bern brig",
    "IC1 A zurich bern, RE1 front bern spiez, RE2 front spiez thun, RE2 front thun brig",
    "IC1 A zurich bern, gone front bern brig",
  )
  expect arrival(railway(), her, plan) is none
}

test "a step-free plan can't change at her destination, even along one platform" {
  var her = situation(aboard("S1", "A", "bern"), "10:40", "thun")
  her.walker.step_free = true
  expect arrival(sample.with_lifts(), her, "S1 A bern spiez, R2 A spiez thun") == at("11:25")
  expect arrival(sample.with_lifts(), her, "S1 A bern thun, R1 A thun spiez, R2 A spiez thun")
    is none
}
