// Where a traveler gets off if she's aboard and has no plan.
import ./itinerary { Leg, Ride }
import ./journey { Journey }
import ./position { Situation }
import ./rules
import ./timetable { Timetable }
import ./train { Section, Stop }
import ./traveler { Profile }

// As things stand at `now`, she's off her train at `time`, where `ride` ends.
pub data Exit { ride: Ride, time: Moment, now: Moment }

// Whether her exit may be in this station. She has to be able to get off there. If she travels
// step-free, it has a working access, or else no such stop has and it's her destination, or else
// she can't get off there either.
spec fn is_candidate(timetable: Timetable, her: Situation, station: Text) -> Bool {
  opaque
  ride = rules.ride_to(timetable, her, station) else return false
  if not her.walker.step_free or rules.ends_with_access(ride) { return true }
  (every other: Text {
    if rules.ride_to(timetable, her, other) is some(open) { not rules.ends_with_access(open) }
  }) and (station == her.destination or rules.ride_to(timetable, her, her.destination) is none)
}

// Whether this leg of a plan has her leave the train that she's on, where her exit may be.
spec fn is_open_exit(timetable: Timetable, her: Situation, leg: Leg) -> Bool {
  her.position is :aboard(seat) and leg.train == seat.train and is_candidate(timetable, her, leg.to)
}

// Of the stops where her exit may be, it's the first where `plan` has her leave this train, or else
// the last. It's none only if she can get off nowhere.
pub spec fn is_right(timetable: Timetable, her: Situation, plan: [Leg], found: Exit?) -> Bool {
  exit = found else return every station: Text { rules.ride_to(timetable, her, station) is none }
  rules.ride_to(timetable, her, exit.ride.end().station) == some(exit.ride)
    and is_candidate(timetable, her, exit.ride.end().station)
    and (exit.time, exit.now) == (rules.time_off(her, [exit.ride], 0), her.now)
    and if plan.find_where(leg => is_open_exit(timetable, her, leg)) is some(at) {
      exit.ride.end().station == plan[at].to
    } else {
      every station: Text {
        if is_candidate(timetable, her, station)
            and rules.ride_to(timetable, her, station) is some(other) {
          other.to <= exit.ride.to
        }
      }
    }
}

// The harm, from her side: she can't take stairs. She's never sent where she'd be stuck while
// there's anywhere else.
pub spec fn avoids_stairs(timetable: Timetable, her: Situation, exit: Exit) -> Bool {
  if not her.walker.step_free or rules.ends_with_access(exit.ride) { return true }
  every station: Text {
    if rules.ride_to(timetable, her, station) is some(other) { not rules.ends_with_access(other) }
  }
}

// A connection is most likely to turn up again where her last plan had her leave this train.
// Failing that, she rides as far as she can. Returns none if she isn't aboard, or has nowhere to
// get off.
pub fn find(timetable: Timetable, trip: Journey, profile: Profile, now: Moment) -> Exit? {
  spec her = rules.situation_of(timetable, trip, profile, now, true)

  claim is_right(timetable, her, trip.plan, result)

  :aboard(seat) = trip.position else return none
  run = try timetable.trains.get(seat.train)
  section = try run.section(seat.section)
  from = try section.find_stop(seat.boarded_at)
  place = timetable.station(seat.boarded_at)

  following = trip.following(timetable, profile, now)
  var choice = open_stops(following, section, from)
  spec open = choice
  if profile.step_free {
    choice = step_free_choice(timetable, section, choice, trip.destination)
  }

  // These show that `choice` has just the stops that are candidates.
  prove every station: Text {
    if rules.ride_to(timetable, her, station) is some(ride) {
      section.find_stop(station) == ride.to
        and open.has(ride.to)
        and rules.ends_with_access(ride) == has_access_at(timetable, section.stops[ride.to])
    }
  }

  prove every at in open {
    if profile.step_free {
      rules.ride_to(timetable, her, section.stops[at].station)?.to == at
    }
  }

  prove every station: Text {
    if rules.ride_to(timetable, her, station) is some(ride) {
      is_candidate(timetable, her, station) == choice.has(ride.to)
    }
  }

  planned = trip.plan.find_where(
    leg => leg.train == seat.train and section.find_stop(leg.to) is some(at) and choice.has(at)
  )
  station = if planned is some(at) {
    trip.plan[at].to
  } else {
    section.stops[try choice.max()].station
  }

  (to, time) = try way_off(following, section, from, station)
  end_place = timetable.station(station)

  // These show that it's the first planned candidate, or else the last.
  prove is_candidate(timetable, her, station)
  prove every leg in trip.plan {
    if is_open_exit(timetable, her, leg) {
      leg.train == seat.train and section.find_stop(leg.to) is some(at) and choice.has(at)
    }
  }

  prove every i, leg in trip.plan {
    if is_open_exit(timetable, her, leg) { planned is some(at) and at <= i }
  }

  prove if planned is none {
    every at in choice { at <= to }
  }

  ride = Ride { train: seat.train, name: run.name, section, from, to, place, end_place }
  Exit { ride, time, now }
}

// The positions of the stops where she can still step off.
fn open_stops(her: Situation, section: Section, boarded: Size) -> List<Size> {
  claim every at in result { at < section.stops.size }
  claim every at, stop in section.stops {
    result.has(at) == (way_off(her, section, boarded, stop.station)?.0 == at)
  }

  var open = List<Size>()
  for at, stop in section.stops {
    if way_off(her, section, boarded, stop.station)?.0 == at { open.push(at) }
  }

  open
}

spec fn has_access_at(timetable: Timetable, stop: Stop) -> Bool {
  timetable.stations.row(stop.station) is some(place) and rules.has_access(place, stop.platform)
}

// Those of the `open` stops whose platform she can leave without stairs. If she'd be stuck at any
// of them, it had better be at her destination.
fn step_free_choice(
  timetable: Timetable,
  section: Section,
  open: [Size],
  destination: Str,
) -> List<Size> {
  require open.all(at => at < section.stops.size)
  claim every at in open { timetable.stations.has(section.stops[at].station) }
  claim every at: Size {
    result.has(at)
      == (open.has(at)
        and if any other in open { has_access_at(timetable, section.stops[other]) } {
          has_access_at(timetable, section.stops[at])
        } else if section.find_stop(destination) is some(end) and open.has(end) {
          at == end
        } else {
          true
        })
  }

  var level = List<Size>()
  for done, at in open {
    invariant every other: Size {
      level.has(other)
        == (open[..done].has(other) and has_access_at(timetable, section.stops[other]))
    }

    stop = section.stops[at]
    if timetable.station(stop.station).best_access(stop.platform) is not none { level.push(at) }
  }

  if not level.is_empty() { return level }
  if section.find_stop(destination) is some(at) and open.has(at) { [at] } else { open }
}

// The section's stop in this station and when she can step off there, if she still can.
fn way_off(her: Situation, section: Section, boarded: Size, station: Str) -> (Size, Moment)? {
  at = try section.find_stop(station)
  (at, try her.step_off_time(section, boarded, at))
}
