// All that an invited relative sees.
import json { Json }
import ./journey { Journey }
import ./revision
import ./rules
import ./timetable { Timetable }
import ./traveler { Profile }

// `expected_arrival` is none if no train gets her there.
pub data ExpectedArrival { destination: Text, expected_arrival: Moment?, has_arrived: Bool }
pub ExpectedArrival is Json { writes_null = true }

// While her plan works, a faster one that she hasn't been told of doesn't count. Once it's broken,
// this is the arrival of the plan that she'll get when she next asks.
pub fn expected(
  timetable: Timetable,
  trip: Journey,
  profile: Profile,
  now: Moment,
) -> ExpectedArrival {
  spec her = rules.situation_of(timetable, trip, profile, now, is_following: true)

  claim result.has_arrived == (trip.position is :arrived(_))
  claim if rules.can_follow(timetable, her, trip.plan) {
    result.expected_arrival == rules.arrival_by(timetable, her, trip.plan)
  }

  // An exit isn't an arrival.
  claim if revision.revise(timetable, trip, profile, now) returns revised {
    if revised.exit is not none { result.expected_arrival is none }
  }

  destination = timetable.station(trip.destination).name
  if trip.position is :arrived(time) {
    return ExpectedArrival { destination, expected_arrival: time, has_arrived: true }
  }

  plan = trip.workable_plan(timetable, profile, now)
    else revision.revise(timetable, trip, profile, now).itinerary
  ExpectedArrival { destination, expected_arrival: plan?.arrival(), has_arrived: false }
}
