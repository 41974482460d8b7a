// Where a traveler gets off if she's aboard and has no plan.
import ./itinerary { Leg, Ride }
import ./position { Situation }
import ./rules
import ./timetable { Timetable }
import ./train { Section, Stop }

// As things stand at `now`, she's off her train at `time`, where `ride` ends.
pub data Exit { ride: Ride, time: Moment, now: Moment }

// A connection is most likely to turn up again where her last plan had her leave this train.
// Failing that, she rides as far as she can. Returns none if she isn't aboard, or has nowhere to
// get off.
pub fn find(timetable: Timetable, her: Situation) -> Exit? {
  claim is_right(timetable, her, result)

  :aboard(seat) = her.position else return none
  run = try timetable.trains.get(seat.train)
  section = try run.section(seat.section)
  choice = candidates(timetable, her, section, try section.find_stop(seat.boarded_at))

  planned = her.last_plan.first_where(
    leg => leg.train == seat.train and section.find_stop(leg.to) is some(at) and choice.has(at)
  )
  station = planned?.to else section.stops[try choice.max()].station
  ride = try itinerary.look_up(timetable, seat.leg_to(station))
  Exit { ride, time: try her.step_off_time(section, ride.from, ride.to), now: her.now }
}

// The positions of the stops where her exit may be. She boarded `section` at the stop `boarded`.
fn candidates(timetable: Timetable, her: Situation, section: Section, boarded: Size) -> List<Size> {
  proved require is_aboard(timetable, her, section, boarded)
  claim every at in result {
    at < section.stops.size and section.find_stop(section.stops[at].station) == at
  }

  claim every station: Text {
    if rules.ride_to(timetable, her, station) is some(ride) {
      result.has(ride.to) == is_candidate(timetable, her, station)
    }
  }

  open = open_stops(her, section, boarded)
  if not her.walker.step_free { return open }

  // These show that `open` has just the stops that she can ride to.
  prove every station: Text {
    if rules.ride_to(timetable, her, station) is some(ride) {
      section.find_stop(station) == ride.to
        and open.has(ride.to)
        and rules.ends_with_access(ride) == has_access_at(timetable, section.stops[ride.to])
    }
  }

  prove every at in open {
    if timetable.stations.has(section.stops[at].station)
        and timetable.stations.has(section.stops[boarded].station) {
      rules.ride_to(timetable, her, section.stops[at].station)?.to == at
    }
  }

  step_free_choice(timetable, section, open, her.destination)
}

// The positions of the stops where she can still step off.
fn open_stops(her: Situation, section: Section, boarded: Size) -> List<Size> {
  claim every at in result { at < section.stops.size }
  claim every at in 0..section.stops.size { result.has(at) == is_open(her, section, boarded, at) }

  var open = List<Size>()
  for at in 0..section.stops.size {
    if is_open(her, section, boarded, at) { open.push(at) }
  }

  open
}

// A leg names only the station, so the stop has to be the one that's found by that.
fn is_open(her: Situation, section: Section, boarded: Size, at: Size) -> Bool {
  section.find_stop(section.stops[at].station) == at
    and her.step_off_time(section, boarded, at) is not none
}

// Those of the `open` stops whose platform she can leave without stairs. If she'd be stuck at any
// of them, it had better be at her destination.
fn step_free_choice(
  timetable: Timetable,
  section: Section,
  open: [Size],
  destination: Str,
) -> List<Size> {
  require open.all(at => at < section.stops.size)
  claim every at in open { timetable.stations.has(section.stops[at].station) }
  claim every at: Size {
    result.has(at)
      == (open.has(at)
        and if any other in open { has_access_at(timetable, section.stops[other]) } {
          has_access_at(timetable, section.stops[at])
        } else if section.find_stop(destination) is some(end) and open.has(end) {
          at == end
        } else {
          true
        })
  }

  var with_access = List<Size>()
  for done, at in open {
    invariant every other: Size {
      with_access.has(other)
        == (open[..done].has(other) and has_access_at(timetable, section.stops[other]))
    }

    stop = section.stops[at]
    if timetable.station(stop.station).best_access(stop.platform) is not none {
      with_access.push(at)
    }
  }

  if not with_access.is_empty() { return with_access }
  if section.find_stop(destination) is some(at) and open.has(at) { [at] } else { open }
}

spec fn has_access_at(timetable: Timetable, stop: Stop) -> Bool {
  timetable.stations.row(stop.station) is some(place) and rules.has_access(place, stop.platform)
}

// Whether this is her own section as the timetable has it, and the stop where she boarded.
spec fn is_aboard(timetable: Timetable, her: Situation, section: Section, boarded: Size) -> Bool {
  her.position is :aboard(seat)
    and timetable.trains.row(seat.train)?.section(seat.section) == section
    and section.find_stop(seat.boarded_at) == boarded
}

// Whether her exit may be in this station. She has to be able to get off there. If she travels
// step-free, it has a working access, or else no such stop has and it's her destination, or else
// she can't get off there either.
spec fn is_candidate(timetable: Timetable, her: Situation, station: Text) -> Bool {
  opaque
  ride = rules.ride_to(timetable, her, station) else return false
  if not her.walker.step_free or rules.ends_with_access(ride) { return true }
  (every other: Text {
    if rules.ride_to(timetable, her, other) is some(open) { not rules.ends_with_access(open) }
  }) and (station == her.destination or rules.ride_to(timetable, her, her.destination) is none)
}

// Whether this leg of a plan has her leave the train that she's on, where her exit may be.
spec fn is_planned_exit(timetable: Timetable, her: Situation, leg: Leg) -> Bool {
  her.position is :aboard(seat) and leg.train == seat.train and is_candidate(timetable, her, leg.to)
}

// Of the stops where her exit may be, it's the first where her last plan has her leave this train,
// or else the last. It's none only if she can get off nowhere.
pub spec fn is_right(timetable: Timetable, her: Situation, found: Exit?) -> Bool {
  exit = found else return every station: Text { rules.ride_to(timetable, her, station) is none }
  rules.ride_to(timetable, her, exit.ride.end().station) == some(exit.ride)
    and is_candidate(timetable, her, exit.ride.end().station)
    and (exit.time, exit.now) == (rules.time_off(her, [exit.ride], 0), her.now)
    and if her.last_plan.find_where(leg => is_planned_exit(timetable, her, leg)) is some(at) {
      exit.ride.end().station == her.last_plan[at].to
    } else {
      every station: Text {
        if is_candidate(timetable, her, station)
            and rules.ride_to(timetable, her, station) is some(other) {
          other.to <= exit.ride.to
        }
      }
    }
}

// The harm, from her side: she can't take stairs. She's never sent where she'd be stuck while
// there's anywhere else.
pub spec fn avoids_stairs(timetable: Timetable, her: Situation, exit: Exit) -> Bool {
  if not her.walker.step_free or rules.ends_with_access(exit.ride) { return true }
  every station: Text {
    if rules.ride_to(timetable, her, station) is some(other) { not rules.ends_with_access(other) }
  }
}
