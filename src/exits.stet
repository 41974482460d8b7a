// Where a traveler gets off if she's aboard and has no plan.
import ./itinerary { Ride }
import ./journey { Journey }
import ./position
import ./timetable { Timetable }
import ./train { Section }

// As things stand at `now`, she's off her train at `time`, where `ride` ends.
pub data Exit { ride: Ride, time: Moment, now: Moment }

// A connection is most likely to turn up again where her last plan had her leave this train.
// Failing that, she rides as far as her section takes her. Returns none if she isn't aboard, or has
// nowhere to get off.
pub fn find(timetable: Timetable, trip: Journey, now: Moment) -> Exit? {
  :aboard(seat) = trip.position else return none
  run = try timetable.trains.get(seat.train)
  section = try run.section(seat.section)
  from = try section.find_stop(seat.boarded_at)

  planned = trip.plan.first_where(
    leg => leg.train == seat.train and way_off(section, from, leg.to, now) is not none
  )
  last = section.stops.last_where(stop => way_off(section, from, stop.station, now) is not none)
  station = try (planned?.to else last?.station)
  (to, time) = try way_off(section, from, station, now)

  (place, end_place) = (timetable.station(seat.boarded_at), timetable.station(station))
  ride = Ride { train: seat.train, name: run.name, section, from, to, place, end_place }
  Exit { ride, time, now }
}

// The section's stop in this station and when she can step off there, if she still can. As in the
// plan that she's following, her train is there for all of the minute in which it leaves.
fn way_off(section: Section, boarded: Size, station: Str, now: Moment) -> (Size, Moment)? {
  at = try section.find_stop(station)
  (at, try position.exit_time(section, boarded, at, now.round_down(1m)))
}
