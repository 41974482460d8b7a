// What a traveler confirms as she goes. Her word on where she is overrides the timetable and the
// plan. Each confirmation drops the legs that are behind her, and the next revision judges the
// rest.
import ./itinerary { Leg }
import ./journey { Journey }
import ./position { Aboard, Connection, ToldChange, Waiting, Walking }
import ./rules
import ./station { Platform }
import ./timetable { Timetable }
import ./traveler { Profile }

// If she took another section of the planned train, the plan is kept in that section, since it may
// still get her there.
pub fn boarded(take trip: Journey, seat: Aboard) -> Journey {
  claim result.position == :aboard(seat)
  claim result.destination == (old trip).destination
    and result.told_changes == (old trip).told_changes

  // Boarding as she was told changes nothing in her plan.
  claim if (old trip).plan.first() is some(leg)
      and (leg.train, leg.section, leg.from) == (seat.train, seat.section, seat.boarded_at) {
    result.plan == (old trip).plan
  }

  planned = trip.plan.find_where(leg => leg.train == seat.train and leg.section == seat.section)
    else trip.plan.find_where(leg => leg.train == seat.train)
  if planned is some(at) {
    trip.plan.remove_range(0, at)
    trip.plan[0] = Leg { ..trip.plan[0], section: seat.section, from: seat.boarded_at }
  }

  if trip.position != :aboard(seat) { trip.exits_early = false }
  trip.position = :aboard(seat)
  trip
}

// The walk starts now, from her own section's platform, and leads only where she has been told to
// go. It notes which section that was.
spec fn starts_walk(
  timetable: Timetable,
  trip: Journey,
  walk: Walking,
  station: Str,
  now: Moment,
) -> Bool {
  left = if trip.position is :aboard(seat) {
    rules.ride_for(timetable, Leg {
      train: seat.train,
      section: seat.section,
      from: station,
      to: station,
    })
  } else {
    none
  }

  (walk.station, walk.since, walk.is_forecast) == (station, now, false)
    and walk.given_up.is_empty()
    and (if left is some(ride) { walk.from == ride.end().platform })
    and walk.left == (if trip.position is :aboard(seat) { some(seat) } else { none })
    and (if left is none and timetable.stations.has(station) { walk.from is none })
    and (if walk.to is some(to) {
      any told in trip.told_changes { told.station == station and told.to == to }
    })
    and if walk.change is some(change) {
      walk.to == change.to and any told in trip.told_changes {
        (told.station, told.from, told.to) == (station, change.from, change.to)
      }
    }
}

// She has got off at `station`, or come to it in some other way.
pub fn arrived(
  timetable: Timetable,
  take trip: Journey,
  profile: Profile,
  station: Str,
  now: Moment,
) -> Journey {
  spec before = old trip
  spec is_news = not before.situation(timetable, profile, now).is_in(station)

  claim result.destination == before.destination and result.told_changes == before.told_changes

  // Her word replaces the time at which she expected to be here. Saying it again changes nothing.
  claim if not is_news {
    if before.position is :walking(walk) and walk.is_forecast {
      result == Journey {
        ..before,
        position: :walking(Walking { ..walk, since: now, is_forecast: false }),
      }
    } else {
      result == before
    }
  }

  claim if is_news and station == before.destination { result.position is :arrived(_) }
  claim if is_news and station != before.destination {
    result.position is :walking(walk) and starts_walk(timetable, before, walk, station, now)
  }

  // Wherever she gets off, she keeps all of her plan from when it first brings her here.
  claim if is_news and station != before.destination {
    if before.plan.find_where(leg => leg.to == station) is some(ridden) {
      result.plan == before.plan[ridden + 1..]
    } else {
      result.plan == before.plan
    }
  }

  if trip.situation(timetable, profile, now).is_in(station) {
    if trip.position is :walking(walk) and walk.is_forecast {
      trip.position = :walking(Walking { ..walk, since: now, is_forecast: false })
    }

    return trip
  }

  if station == trip.destination {
    if trip.position is not :arrived(_) { trip.position = :arrived(now) }
    return trip
  }

  // Her plan may come back through this station later.
  if trip.plan.find_where(leg => leg.to == station) is some(ridden) {
    trip.plan.remove_range(0, ridden + 1)
  }

  trip.position = :walking(first_walk(timetable, trip, station, now))
  trip
}

// She sets off for the platform that she last heard of, even if staff have moved her train since.
// Her plan has to have lost the rides that are behind her.
fn first_walk(timetable: Timetable, trip: Journey, station: Str, now: Moment) -> Walking {
  told = trip.told_changes.first_where(change => change.station == station)
  walk = Walking { station, to: told?.to, since: now }
  :aboard(seat) = trip.position else return walk

  from = timetable.stop(seat.train, seat.section, station)?.platform
  connection = if from is some(got_off_on)
      and trip.plan.first() is some(next)
      and next.from == station {
    Connection { train: next.train, section: next.section, got_off_at: now, got_off_on }
  } else {
    none
  }

  change =
    told.map(heard => ToldChange { from: heard.from, to: heard.to, is_under_way: true, connection })
  Walking { ..walk, from, left: seat, change }
}

pub fn reached_platform(
  timetable: Timetable,
  trip: Journey,
  profile: Profile,
  wait: Waiting,
  now: Moment,
) -> Journey {
  claim result.position == :waiting(wait)
    or (wait.station == trip.destination and result.position is :arrived(_))
  claim result.plan == arrived(timetable, trip, profile, wait.station, now).plan

  var moved = arrived(timetable, trip, profile, wait.station, now)
  if moved.position is not :arrived(_) { moved.position = :waiting(wait) }
  moved
}
