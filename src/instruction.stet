// The one thing that a traveler should do next.
import ./itinerary { Itinerary }
import ./revision { Revision }
import ./station { Platform }
import ./timetable { Timetable }

pub type Kind =
  | go_to_platform
  | board
  | stay_aboard
  | get_off
  | get_off_early
  | change_coaches
  | arrived
  | no_route

// Where and when she boards or gets off. For a change of coaches, `section` is the new one.
pub data Details { platform: Platform, time: Moment, train: Text, section: Text }

// `station` is a name. With no plan there are no details, and it's her destination's.
pub data Instruction { kind: Kind, station: Text, details: Details? = none }

pub fn next(timetable: Timetable, revised: Revision) -> Instruction {
  trip = revised.journey
  plan = revised.itinerary else {
    kind: Kind = if trip.position is :arrived(_) { :arrived } else { :no_route }
    return Instruction { kind, station: timetable.station(trip.destination).name }
  }

  if trip.position is :aboard(_) { return on_the_train(timetable, plan, trip.exits_early) }
  ride = plan.rides[0]
  Instruction {
    kind: if trip.position is :waiting(_) { :board } else { :go_to_platform },
    station: ride.place.name,
    details: Details {
      platform: ride.start().platform,
      time: ride.start().departure,
      train: ride.name,
      section: ride.section.name,
    },
  }
}

fn on_the_train(timetable: Timetable, plan: Itinerary, exits_early: Bool) -> Instruction {
  ride = plan.rides[0]
  var kind = Kind.stay_aboard, section = ride.section.name
  if is_time_to_leave(plan) {
    if plan.rides.get(1) is some(following) and following.train == ride.train {
      kind = :change_coaches
      section = following.section.name
    } else {
      kind = if exits_early { :get_off_early } else { :get_off }
    }
  }

  Instruction {
    kind,
    station: timetable.station(ride.end().station).name,
    details: Details {
      platform: ride.end().platform,
      time: plan.first_exit,
      train: ride.name,
      section,
    },
  }
}

// She isn't told to leave while the doors could still open at an earlier stop.
fn is_time_to_leave(plan: Itinerary) -> Bool {
  (ride, minute) = (plan.rides[0], plan.situation.now.round_down(1m))
  plan.first_exit <= plan.situation.now
    or ride.section.stops[ride.from..ride.to].all(
      stop => stop.is_canceled or stop.departure < minute
    )
}
