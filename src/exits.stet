// Where a traveler gets off if she's aboard and has no plan.
import ./itinerary { Leg, Ride }
import ./journey { Journey }
import ./position { Situation }
import ./rules
import ./timetable { Timetable }
import ./train { Section }
import ./traveler { Profile }

// As things stand at `now`, she's off her train at `time`, where `ride` ends.
pub data Exit { ride: Ride, time: Moment, now: Moment }

// Whether this leg of a plan has her leave the train that she's on, at a stop where she still can.
spec fn is_open_exit(timetable: Timetable, her: Situation, leg: Leg) -> Bool {
  her.position is :aboard(seat)
    and leg.train == seat.train
    and rules.ride_to(timetable, her, leg.to) is not none
}

// Of the stops where she can still get off, it's the first where `plan` has her leave this train,
// or else the last. It's none only if there's no such stop.
pub spec fn is_right(timetable: Timetable, her: Situation, plan: [Leg], found: Exit?) -> Bool {
  exit = found else return every station: Text { rules.ride_to(timetable, her, station) is none }
  rules.ride_to(timetable, her, exit.ride.end().station) == some(exit.ride)
    and (exit.time, exit.now) == (rules.time_off(her, [exit.ride], 0), her.now)
    and if plan.find_where(leg => is_open_exit(timetable, her, leg)) is some(at) {
      exit.ride.end().station == plan[at].to
    } else {
      every station: Text {
        if rules.ride_to(timetable, her, station) is some(other) { other.to <= exit.ride.to }
      }
    }
}

// A connection is most likely to turn up again where her last plan had her leave this train.
// Failing that, she rides as far as her section takes her. Returns none if she isn't aboard, or has
// nowhere to get off.
pub fn find(timetable: Timetable, trip: Journey, now: Moment) -> Exit? {
  claim every profile: Profile {
    is_right(timetable, rules.situation_of(timetable, trip, profile, now, true), trip.plan, result)
  }

  :aboard(seat) = trip.position else return none
  run = try timetable.trains.get(seat.train)
  section = try run.section(seat.section)
  from = try section.find_stop(seat.boarded_at)

  planned = trip.plan.first_where(
    leg => leg.train == seat.train and way_off(section, from, leg.to, now) is not none
  )
  station = try (planned?.to else last_way_off(section, from, now))
  (to, time) = try way_off(section, from, station, now)

  (place, end_place) = (timetable.station(seat.boarded_at), timetable.station(station))
  ride = Ride { train: seat.train, name: run.name, section, from, to, place, end_place }
  Exit { ride, time, now }
}

// The last station where she can still step off.
fn last_way_off(section: Section, boarded: Size, now: Moment) -> Text? {
  claim every station: Text {
    if way_off(section, boarded, station, now) is some((at, _)) {
      result is some(last) and way_off(section, boarded, last, now) is some((end, _)) and at <= end
    }
  }

  for at, stop in reverse section.stops {
    if way_off(section, boarded, stop.station, now)?.0 == at { return stop.station }
  }

  none
}

// The section's stop in this station and when she can step off there, if she still can. As in the
// plan that she's following, her train is there for all of the minute in which it leaves.
fn way_off(section: Section, boarded: Size, station: Str, now: Moment) -> (Size, Moment)? {
  at = try section.find_stop(station)
  (at, try position.exit_time(section, boarded, at, now.round_down(1m)))
}
