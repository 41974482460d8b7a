// What a traveler does if she misses a train.
import ./itinerary { Itinerary, Leg }
import ./network { Network }
import ./position { Situation, Waiting }
import ./search
import ./timetable { Timetable }

// The way to her destination from where `missed` starts.
pub data Fallback { missed: Leg, legs: List<Leg> }

// For each ride, the best way onward if she reaches its platform in the minute after it has left.
// It's none for the ride that she's on, and where no later train gets her there.
pub fn find(edit trains: Network, plan: Itinerary) -> List<Itinerary?> {
  var found = List<Itinerary?>()
  for at, ride in plan.rides {
    if at == 0 and plan.situation.position is :aboard(_) {
      found.push(none)
      continue
    }

    stop = ride.start()
    too_late = Situation {
      position: :waiting(Waiting { station: stop.station, platform: stop.platform }),
      destination: plan.situation.destination,
      walker: plan.situation.walker,
      now: stop.departure + 1m,
    }

    found.push(search.best_itinerary(edit trains, too_late))
  }

  found
}

pub fn to_save(plan: [Leg], found: [Itinerary?]) -> List<Fallback> {
  var saved = List<Fallback>()
  for at, missed in plan {
    if found[at] is some(onward) { saved.push(Fallback { missed, legs: onward.legs() }) }
  }

  saved
}

// Mends a broken plan with a fallback that she has been told of, keeping as much of it as it can.
pub fn mend(
  timetable: Timetable,
  situation: Situation,
  plan: [Leg],
  saved: [Fallback],
) -> Itinerary? {
  for at, leg in reverse plan {
    fallback = saved.first_where(candidate => candidate.missed == leg) else continue

    // It may carry on in the section that brings her there, which is no reason to get off.
    next = fallback.legs[0]
    if at > 0 and (plan[at - 1].train, plan[at - 1].section) == (next.train, next.section) {
      continue
    }

    if itinerary.check(timetable, situation, plan[..at] + fallback.legs) is some(mended) {
      return mended
    }
  }

  none
}
