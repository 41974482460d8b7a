import ./position { Change }
import ./revision
import ./sample { aboard, at, legs, railway }
import ./station { Station, Walk }

fn to_brig() -> Journey {
  plan = legs("IC1 A zurich bern, RE1 front bern brig")
  told_changes: List<Change> = [Change { station: "bern", from: "4", to: "9" }]
  Journey { destination: "brig", position: aboard("IC1", "A", "zurich"), plan, told_changes }
}

fn told(trip: Journey, now: Str) -> Journey {
  revision.revise(railway(), trip, Profile {}, at(now)).journey
}

fn off_at(station: Str, now: Str, trip: Journey = to_brig()) -> Journey {
  arrived(railway(), trip, Profile {}, station, at(now))
}

fn seat(train: Str, section: Str) -> Aboard { Aboard { train, section, boarded_at: "bern" } }

test "her walk counts from when she got off, however often she says so" {
  walking = off_at("bern", "10:31:30")
  expect walking.plan == legs("RE1 front bern brig")
  expect off_at("bern", "10:33", walking) == walking
  kept = told(walking, "10:35")
  expect kept == Journey { ..walking, fallbacks: kept.fallbacks, told_changes: [] }
}

test "her walk to a train that has moved starts only when she hears of it" {
  var timetable = railway()
  sample.report(edit timetable, "RE1", "bern", :moves_to("1"))
  walking = arrived(timetable, to_brig(), Profile {}, "bern", at("10:30"))
  expect revision.revise(timetable, walking, Profile {}, at("10:34")).journey.plan == walking.plan
  expect revision.revise(timetable, walking, Profile {}, at("10:34:01")).journey.plan
    == legs("RE2 front bern brig")
}

test "stepping off onto a platform that she didn't expect is timed to the second" {
  var timetable = railway()
  sample.report(edit timetable, "IC1", "bern", :moves_to("1"))
  sample.report(edit timetable, "IC1", "bern", :arrives_late(4))
  for (now, train) in [("10:34", "RE1"), ("10:34:01", "RE2")] {
    walking = arrived(timetable, to_brig(), Profile {}, "bern", at(now))
    expect revision.revise(timetable, walking, Profile {}, at(now)).journey.plan[0].train == train
  }
}

test "if she gets off too late or somewhere else, she's replanned from there" {
  expect told(off_at("bern", "10:32"), "10:32").plan == legs("RE2 front bern brig")
  expect told(off_at("olten", "10:00"), "10:01").plan
    == legs("S1 A olten spiez, RE2 front spiez brig")
}

test "getting off as she was told keeps a plan that comes back through that station" {
  var timetable = sample.with_trains([
    ("in", "A=zurich 1 09:30, bern 4 10:30"),
    ("out", "A=bern 5 10:33, thun 1 10:36"),
    ("back", "A=thun 1 10:39, bern 8 10:42"),
    ("on", "A=bern 9 10:44, brig 1 12:00"),
    ("later", "A=bern 9 10:48, brig 1 12:04"),
  ])

  // The walk from platform 4 to platform 9 takes her a quarter of an hour.
  timetable.stations.put("bern", Station {
    name: "Bern",
    walk_seconds: 40,
    walks: [Walk { from: "4", to: "9", seconds: 300 }],
  })

  timetable.stations.put("thun", Station { name: "Thun", walk_seconds: 40 })
  slow = Profile { pace_percent: 300 }
  on_board = Journey { destination: "brig", position: aboard("in", "A", "zurich") }
  trip = revision.revise(timetable, on_board, slow, at("10:29")).journey
  expect trip.plan.map(leg => leg.train) == ["in", "out", "back", "on"]

  walking = arrived(timetable, trip, slow, "bern", at("10:30"))
  expect revision.revise(timetable, walking, slow, at("10:30")).journey.plan == trip.plan[1..]
}

test "she can still take a train that she reached faster than expected" {
  slow = told(off_at("bern", "10:32"), "10:32")
  there = reached_platform(
    railway(),
    slow,
    Profile {},
    Waiting { station: "bern", platform: "9" },
    at("10:35"),
  )
  expect told(there, "10:35").plan == legs("RE1 front bern brig")
}

test "she can board without saying that she got off" {
  on_re1 = boarded(to_brig(), seat("RE1", "front"))
  expect on_re1.plan == legs("RE1 front bern brig")
  expect told(on_re1, "10:40") == Journey { ..on_re1, told_changes: [] }
}

test "the other section is as good, unless it goes another way" {
  to_spiez = Journey { ..to_brig(), destination: "spiez", plan: legs("RE1 front bern spiez") }
  expect told(boarded(to_spiez, seat("RE1", "rear")), "10:40").plan_number == 0

  expect told(boarded(to_brig(), seat("RE1", "rear")), "10:40").plan
    == legs("RE1 rear bern spiez, RE1 front spiez brig")
}

test "the time of her arrival is when she first confirmed it" {
  expect off_at("brig", "12:30", off_at("brig", "12:01")).position == :arrived(at("12:01"))
}
