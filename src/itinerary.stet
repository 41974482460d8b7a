// The check that every plan passes before a traveler hears of it. The search only proposes.
import ./position { Change, Situation }
import ./rules
import ./station { Station }
import ./timetable { Timetable }
import ./train { Section, Stop }
import ./walking

// A ride as a plan saves it. It has no times or platforms, so it follows the staff's reports.
pub data Leg { train: Text, section: Text, from: Text, to: Text }

// A leg as the timetable has it now. It starts in the station `place`, and ends in `end_place`.
pub data Ride {
  train: Text,
  name: Text,
  section: Section,
  from: Size,
  to: Size,
  place: Station,
  end_place: Station,
} where from <= to < section.stops.size

pub fn Ride.start(self) -> read Stop { @section.stops[@from] }
pub fn Ride.end(self) -> read Stop { @section.stops[@to] }

pub fn Ride.leg(self) -> Leg {
  Leg { train: @train, section: @section.name, from: @start().station, to: @end().station }
}

fn change_between(ride: Ride, next: Ride) -> Change {
  Change { station: ride.end().station, from: ride.end().platform, to: next.start().platform }
}

pub fn look_up(timetable: Timetable, leg: Leg) -> Ride? {
  claim result == rules.ride_for(timetable, leg)
  claim if result is some(ride) { ride.leg() == leg }

  run = try timetable.trains.get(leg.train)
  section = try run.section(leg.section)
  (from, to) = (try section.find_stop(leg.from), try section.find_stop(leg.to))
  if to < from { return none }
  (place, end_place) = (timetable.station(leg.from), timetable.station(leg.to))
  Ride { train: leg.train, name: run.name, section, from, to, place, end_place }
}

// Rides that she can really make, from where she is to her destination. She's off the first of
// them at `first_exit`.
pub type Itinerary {
  pub readonly situation: Situation,
  pub readonly rides: List<Ride>,
  pub readonly first_exit: Moment,
}
  claim rules.can_ride(@situation, @rides)
  claim @first_exit == rules.time_off(@situation, @rides, 0)
  // Only a change that she has been told of counts from before now.
  claim if @situation.position is :aboard(_) and @rides.size > 1 {
    @first_exit >= @situation.now
      or @situation.told_changes.has(change_between(@rides[0], @rides[1]))
  }

// Returns none if she can't follow these legs, as the trains are running now.
pub fn check(timetable: Timetable, situation: Situation, legs: [Leg]) -> Itinerary? {
  claim (result is not none) == rules.can_follow(timetable, situation, legs)
  claim if result is some(plan) {
    plan.situation == situation
      and plan.legs() == legs
      and plan.rides == rules.rides_for(timetable, legs)
      and rules.is_as_reported(timetable, plan)
  }

  var rides = List<Ride>()
  for at, leg in legs {
    invariant rides.size == at and rides == rules.rides_for(timetable, legs[..at])
    invariant every i in 0..at {
      rules.ride_for(timetable, legs[i]) == some(rides[i]) and rides[i].leg() == legs[i]
    }

    rides.push(try look_up(timetable, leg))
  }

  check_rides(situation, rides)
}

fn check_rides(situation: Situation, take rides: List<Ride>) -> Itinerary? {
  claim (result is not none) == rules.can_ride(situation, rides)
  claim if result is some(checked) { checked.situation == situation and checked.rides == rides }

  if not ends_journey(situation, rides) { return none }
  var first_exit = try end_of_first_ride(situation, rides[0])
  if situation.position is :aboard(_) and rides.get(1) is some(next) {
    is_new = not situation.told_changes.has(change_between(rides[0], next))
    if is_new { first_exit = max(first_exit, situation.now) }
  }

  for i in 1..rides.size {
    off = if i == 1 { first_exit } else { rides[i - 1].end().arrival }
    if not can_change(situation.walker, rides[i - 1].end(), off, rides[i]) { return none }
  }

  Itinerary { situation, rides, first_exit }
}

// Getting off at her destination ends her journey, so a step-free plan that has to come back to it
// can't change there.
fn ends_journey(situation: Situation, rides: [Ride]) -> Bool {
  claim result == rules.can_finish(situation, rides)

  last = rides.last() else return false
  (walker, destination) = (situation.walker, situation.destination)
  if walker.step_free and rides[..rides.size - 1].any(ride => ride.end().station == destination) {
    return false
  }

  last.end().station == destination and walker.can_leave(last.end_place, last.end().platform)
}

fn end_of_first_ride(situation: Situation, ride: Ride) -> Moment? {
  claim (result is not none) == rules.can_start(situation, ride)
  claim if result is some(off) { off == rules.time_off(situation, [ride], 0) }

  if situation.position is :aboard(seat) {
    if (ride.train, ride.section.name) != (seat.train, seat.section) { return none }
    if ride.start().station != seat.boarded_at { return none }
    return situation.step_off_time(ride.section, ride.from, ride.to)
  }

  can_board = ride.takes_passengers() and situation.can_catch(ride.place, ride.start())
  if can_board { ride.end().arrival } else { none }
}

fn can_change(walker: walking.Walker, left: Stop, off: Moment, next: Ride) -> Bool {
  claim result == rules.allows_change(walker, left, off, next)

  start = next.start()
  if start.station != left.station or not next.takes_passengers() { return false }
  walker.can_walk(next.place, left.platform, start.platform, off, start.departure)
}

fn Ride.takes_passengers(self) -> Bool { @from < @to and @start().lets_on() and @end().lets_off() }

pub fn Itinerary.legs(self) -> List<Leg> { @rides.map(ride => ride.leg()) }

pub fn Itinerary.changes(self) -> List<Change> {
  claim result.size == @rides.size - 1
  claim every at, change in result {
    (left, next) = (@rides[at].end(), @rides[at + 1].start())
    (change.station, change.from, change.to) == (left.station, left.platform, next.platform)
  }

  List.filled_by(@rides.size - 1, at => change_between(@rides[at], @rides[at + 1]))
}

// When she's off the ride at this position.
pub fn Itinerary.time_off(self, ride: Size) -> Moment {
  claim result == rules.time_off(@situation, @rides, ride)

  if ride == 0 { @first_exit } else { @rides[ride].end().arrival }
}

pub fn Itinerary.arrival(self) -> Moment {
  claim result == rules.time_off(@situation, @rides, @rides.size - 1)

  @time_off(@rides.size - 1)
}
