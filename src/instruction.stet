// The one thing that a traveler should do next.
import ./exits { Exit }
import ./itinerary { Itinerary, Ride }
import ./revision { Revision }
import ./rules
import ./station { Platform }
import ./timetable { Timetable }

pub type Kind =
  | go_to_platform
  | board
  | stay_aboard
  | get_off
  | get_off_early
  | change_coaches
  | arrived
  | no_route

// Where and when she boards or gets off. For a change of coaches, `section` is the new one.
pub data Details { platform: Platform, time: Moment, train: Text, section: Text }

// `station` is a name. With no plan there are no details, and it's her destination's.
// `needs_stairs` is for a `no_route` where there would be a way with stairs.
pub data Instruction {
  kind: Kind,
  station: Text,
  details: Details? = none,
  needs_stairs: Bool = false,
}

// Whether this names the next step of the plan: where its first ride ends if she's aboard, and
// otherwise where it starts.
pub spec fn Instruction.follows(self, timetable: Timetable, revised: Revision) -> Bool {
  plan = revised.itinerary else {
    has_arrived = revised.journey.position is :arrived(_)
    return @kind == (if has_arrived { Kind.arrived } else { :no_route })
      and @details is none
      and @needs_stairs == (revised.with_stairs is not none)
      and timetable.stations.row(revised.journey.destination)?.name == @station
  }

  details = @details else return false
  (her, ride) = (plan.situation, plan.rides[0])
  if her.position is not :aboard(_) {
    stop = ride.start()
    is_there = her.position is :waiting(wait) and wait.platform == stop.platform
    return @kind == (if is_there { Kind.board } else { :go_to_platform })
      and @station == ride.place.name
      and (details.platform, details.time) == (stop.platform, stop.departure)
      and (details.train, details.section) == (ride.name, ride.section.name)
  }

  (stop, off) = (ride.end(), rules.time_off(her, plan.rides, 0))
  has_stop_before = stops_on_the_way(ride, off, her.now)
  changes_coaches = not has_stop_before and plan.rides.get(1)?.train == ride.train
  section = plan.rides[if changes_coaches { 1 } else { 0 }].section.name
  is_right_kind = match @kind {
    :stay_aboard => has_stop_before
    :change_coaches => changes_coaches
    :get_off | :get_off_early => not has_stop_before and not changes_coaches
    :go_to_platform | :board | :arrived | :no_route => false
  }

  is_right_kind
    and timetable.stations.row(stop.station)?.name == @station
    and (details.platform, details.time) == (stop.platform, off)
    and (details.train, details.section) == (ride.name, section)
}

// Whether the doors could still open before the end of this ride, which she's off at `off`.
spec fn stops_on_the_way(ride: Ride, off: Moment, now: Moment) -> Bool {
  off > now and any earlier in ride.section.stops[ride.from..ride.to] {
    not earlier.is_canceled and earlier.departure >= now.round_down(1m)
  }
}

pub fn next(timetable: Timetable, revised: Revision) -> Instruction {
  claim result.follows(timetable, revised)

  trip = revised.journey
  plan = revised.itinerary else {
    kind: Kind = if trip.position is :arrived(_) { :arrived } else { :no_route }
    station = timetable.station(trip.destination).name
    return Instruction { kind, station, needs_stairs: revised.with_stairs is not none }
  }

  (position, ride) = (plan.situation.position, plan.rides[0])
  if position is :aboard(_) { return on_the_train(timetable, plan, trip.exits_early) }
  is_there = position is :waiting(wait) and wait.platform == ride.start().platform
  Instruction {
    kind: if is_there { :board } else { :go_to_platform },
    station: ride.place.name,
    details: Details {
      platform: ride.start().platform,
      time: ride.start().departure,
      train: ride.name,
      section: ride.section.name,
    },
  }
}

fn on_the_train(timetable: Timetable, plan: Itinerary, exits_early: Bool) -> Instruction {
  ride = plan.rides[0]
  var kind = Kind.stay_aboard, section = ride.section.name
  if is_time_to_leave(ride, plan.first_exit, plan.situation.now) {
    if plan.rides.get(1) is some(following) and following.train == ride.train {
      kind = :change_coaches
      section = following.section.name
    } else {
      kind = if exits_early { :get_off_early } else { :get_off }
    }
  }

  Instruction {
    kind,
    station: timetable.station(ride.end().station).name,
    details: Details {
      platform: ride.end().platform,
      time: plan.first_exit,
      train: ride.name,
      section,
    },
  }
}

// What she's told after `no_route`, if she has an exit.
pub fn for_exit(exit: Exit) -> Instruction {
  // She stays aboard by the same rule as in a plan.
  claim result.kind
    == if stops_on_the_way(exit.ride, exit.time, exit.now) { Kind.stay_aboard } else { :get_off }
  claim result.station == exit.ride.end_place.name
    and result.details is some(details)
    and (details.platform, details.time) == (exit.ride.end().platform, exit.time)
    and (details.train, details.section) == (exit.ride.name, exit.ride.section.name)

  ride = exit.ride
  Instruction {
    kind: if is_time_to_leave(ride, exit.time, exit.now) { :get_off } else { :stay_aboard },
    station: ride.end_place.name,
    details: Details {
      platform: ride.end().platform,
      time: exit.time,
      train: ride.name,
      section: ride.section.name,
    },
  }
}

// She isn't told to leave while the doors could still open at an earlier stop.
fn is_time_to_leave(ride: Ride, off: Moment, now: Moment) -> Bool {
  before = ride.section.stops[ride.from..ride.to]
  off <= now or before.all(stop => stop.is_canceled or stop.is_minute_over(now))
}
