import ./journey { Journey }
import ./position { Aboard }
import ./progress
import ./revision
import ./sample { aboard, at, legs, railway, waiting }
import ./traveler { Profile }
import ./walking { Pace }

// Tells her what to do, as in "get_off Bern 4 A".
fn tell(timetable: Timetable, edit trip: Journey, now: Str, pace: Pace = 100) -> Text {
  revised = revision.revise(timetable, trip, Profile { pace_percent: pace }, at(now))
  trip = revised.journey
  said = next(timetable, revised)
  details = said.details else return "{said.kind.name} {said.station}"
  "{said.kind.name} {said.station} {details.platform} {details.section}"
}

test "she's sent to the platform, and once she's there, to her section" {
  var trip = Journey { destination: "zweisimmen", position: waiting("bern", "4") }
  expect tell(railway(), edit trip, "10:30") == "go_to_platform Bern 9 rear"
  trip.position = waiting("bern", "9")
  expect tell(railway(), edit trip, "10:35") == "board Bern 9 rear"
}

test "she stays aboard until her stop is the next" {
  var trip = Journey { destination: "brig", position: aboard("IC1", "A", "zurich") }
  expect tell(railway(), edit trip, "10:02:59") == "stay_aboard Bern 4 A"
  expect tell(railway(), edit trip, "10:03") == "get_off Bern 4 A"
}

test "she gets off early while a delay makes that better" {
  var timetable = railway()
  var trip = Journey { destination: "zweisimmen", position: aboard("IC1", "A", "zurich") }
  expect tell(timetable, edit trip, "09:40") == "stay_aboard Bern 4 A"

  sample.report(edit timetable, "IC1", "bern", :arrives_late(10))
  for _ in 0..2 {
    expect tell(timetable, edit trip, "09:45") == "get_off_early Olten 7 A"
  }

  expect tell(railway(), edit trip, "09:50") == "stay_aboard Bern 4 A"
  expect tell(railway(), edit trip, "10:10") == "get_off Bern 4 A"
}

fn in_the_wrong_section() -> Journey {
  trip = Journey {
    destination: "brig",
    position: waiting("bern", "9"),
    plan: legs("RE1 front bern brig"),
  }

  progress.boarded(trip, Aboard { train: "RE1", section: "rear", boarded_at: "bern" })
}

test "in the wrong section she changes coaches, or gets off early if she's too slow for that" {
  var trip = in_the_wrong_section()
  expect tell(railway(), edit trip, "10:40") == "stay_aboard Spiez 3 rear"
  expect tell(railway(), edit trip, "11:00") == "change_coaches Spiez 3 front"

  trip = in_the_wrong_section()
  expect tell(railway(), edit trip, "10:40", pace: 250) == "stay_aboard Spiez 3 rear"
  expect tell(railway(), edit trip, "11:00", pace: 250) == "get_off_early Spiez 3 rear"
}

test "she's told when she has arrived, and when there's no way onward" {
  var trip = Journey { destination: "brig", position: waiting("bern", "9") }
  expect tell(railway(), edit trip, "11:37") == "no_route Brig"
  trip.position = :arrived(at("12:00"))
  expect tell(railway(), edit trip, "12:01") == "arrived Brig"
}
