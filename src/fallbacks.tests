import ./journey { Journey }
import ./revision
import ./sample { aboard, at, legs, railway, waiting }
import ./traveler { Profile }

fn told(timetable: Timetable, trip: Journey, now: Str, threshold: u8 = 5) -> Journey {
  revision.revise(timetable, trip, Profile { threshold_minutes: threshold }, at(now)).journey
}

fn on_ic1(destination: Str) -> Journey {
  told(railway(), Journey { destination, position: aboard("IC1", "A", "zurich") }, "09:40")
}

test "each train that she could miss has a fallback, if a later one gets her there" {
  var timetable = railway()
  trip = Journey { destination: "brig", position: waiting("zurich", "31") }
  in_bern = Fallback { missed: legs("RE1 front bern brig")[0], legs: legs("RE2 front bern brig") }
  expect told(timetable, trip, "09:20").fallbacks == [in_bern]

  timetable.trains.put("IC2", sample.train_of("IC2", "A=zurich 31 10:30, bern 4 11:30"))
  expect told(timetable, trip, "09:20").fallbacks.map(fallback => fallback.legs)
    == [legs("IC2 A zurich bern, RE2 front bern brig"), in_bern.legs]
}

test "a fallback that stops working is replaced, and the plan stays" {
  var timetable = railway()
  timetable.trains.put("RE3", sample.train_of("RE3", "A=bern 9 12:36, brig 1 14:00"))
  sample.report(edit timetable, "RE2", "spiez", :cancels(true, true))
  revised = told(timetable, on_ic1("brig"), "09:45")
  expect revised.plan_number == 1 and revised.fallbacks[0].legs == legs("RE3 A bern brig")
}

test "a broken plan gives way to its fallback, unless another gains more than her threshold" {
  var timetable = railway()
  sample.report(edit timetable, "IC1", "bern", :arrives_late(10))
  expect told(timetable, on_ic1("zweisimmen"), "09:45", threshold: 50).plan
    == legs("IC1 A zurich bern, RE2 rear bern zweisimmen")
  expect told(timetable, on_ic1("zweisimmen"), "09:45", threshold: 49).plan
    == legs("IC1 A zurich olten, S1 A olten zweisimmen")
}

test "a fallback doesn't take her off her own section just to board it again" {
  var timetable = sample.with_trains([
    ("slow", "A=bern 1 10:00, thun 1 10:20 10:30, brig 1 12:00"),
    ("fast", "A=thun 2 10:25, brig 1 11:00"),
  ])
  trip =
    told(timetable, Journey { destination: "brig", position: aboard("slow", "A", "bern") }, "10:05")
  expect trip.fallbacks[0].legs == legs("slow A thun brig")

  timetable.trains.remove("fast")
  expect told(timetable, trip, "10:10").plan == legs("slow A bern brig")
}

test "nor does it have her overtake her own section, only to board it again" {
  var timetable = sample.with_trains([
    ("slow", "A=bern 1 10:00, thun 1 10:20 10:21, spiez 1 11:00 11:01, brig 1 12:00"),
    ("fast", "A=thun 2 10:25, spiez 2 10:40"),
    ("last", "A=spiez 3 10:45, brig 1 11:15"),
  ])
  trip =
    told(timetable, Journey { destination: "brig", position: aboard("slow", "A", "bern") }, "10:05")
  expect trip.fallbacks.last()?.legs == legs("slow A spiez brig")

  sample.report(edit timetable, "last", "spiez", :cancels(true, true))
  expect told(timetable, trip, "10:10").plan == legs("slow A bern brig")
}

test "a fallback doesn't send her out and back for a train that she could wait for" {
  var timetable = sample.with_trains([
    ("in", "A=zurich 1 09:30, olten 1 10:00"),
    ("out", "A=olten 2 10:05, bern 1 10:30"),
    ("last", "A=bern 2 10:35, brig 1 11:30"),
    ("back", "A=bern 2 10:40, olten 2 11:05"),
    ("direct", "A=olten 3 11:10, brig 1 12:30"),
  ])
  trip =
    told(timetable, Journey { destination: "brig", position: aboard("in", "A", "zurich") }, "09:40")
  expect trip.fallbacks.last()?.legs == legs("back A bern olten, direct A olten brig")

  sample.report(edit timetable, "last", "bern", :cancels(true, true))
  expect told(timetable, trip, "09:45").plan == legs("in A zurich olten, direct A olten brig")
}
