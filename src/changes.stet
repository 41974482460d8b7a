// Chooses where she changes, if the two sections meet in more than one station.
import ./itinerary { Itinerary, Leg }
import ./timetable { Timetable }

// The same sections, with each change where she has the most minutes to spare.
pub fn easiest(timetable: Timetable, plan: Itinerary) -> List<Leg> {
  var legs = plan.legs(), is_settled = false

  // Moving a change alters which stations its neighbors can use, but not their minutes. So every
  // move is an improvement, and they come to an end.
  while not is_settled {
    is_settled = true
    for at in 0..legs.size - 1 {
      station = easiest_station(timetable, plan, legs, at)
      if station != legs[at].to { is_settled = false }
      legs[at].to = station
      legs[at + 1].from = station
    }
  }

  legs
}

// For the change after the leg at `at`, if the rest of `legs` stays as it is. They're in the
// sections of `plan`. On a tie it's the first that she comes to.
fn easiest_station(timetable: Timetable, plan: Itinerary, legs: [Leg], at: Size) -> Text {
  (her, section, next) = (plan.situation, plan.rides[at].section, plan.rides[at + 1].section)
  boarded = section.find_stop(legs[at].from) else panic("a leg starts at a stop of its section")
  end = next.find_stop(legs[at + 1].to) else panic("a leg ends at a stop of its section")

  var best: (Text, Int)? = none
  for index, left in section.stops {
    off = if at == 0 and her.position is :aboard(_) {
      her.step_off_time(section, boarded, index) else continue
    } else {
      if index <= boarded or not left.lets_off() { continue }
      left.arrival
    }

    start = next.stops[..end].first_where(stop => stop.station == left.station) else continue
    if not start.lets_on() or left.station == her.destination { continue }
    place = timetable.station(left.station)
    seconds = her.walker.seconds_between(place, left.platform, start.platform) else continue
    if not her.walker.has_time(seconds, off, start.departure) { continue }

    spare = (start.departure - off).seconds() / 60 - her.walker.required_minutes(seconds)
    if best is some((_, most)) and spare <= most { continue }
    best = (left.station, spare)
  }

  best?.0 else panic("she can still change where she was going to")
}
