// Decides whether a traveler keeps her plan or gets another.
import ./fallbacks
import ./itinerary { Itinerary, Ride }
import ./journey { Journey }
import ./network { Network }
import ./position { Position, Situation, Walking }
import ./rules
import ./search
import ./timetable { Timetable }
import ./traveler { Profile }
import ./walking { Minutes }

// The journey as it stands once she has been told of `itinerary`, which is none if there's no way
// to her destination or she's there. `fallbacks` has an entry for each of its rides.
pub data Revision {
  journey: Journey,
  itinerary: Itinerary? = none,
  fallbacks: List<Itinerary?> = [],
}

// Whether the plan and its fallbacks start from her saved position, at her own pace and minimum,
// and have the trains, platforms and walks of this timetable. Only her old plan gets any allowance.
pub spec fn Revision.is_for(
  self,
  timetable: Timetable,
  trip: Journey,
  profile: Profile,
  now: Moment,
) -> Bool {
  plan = @itinerary else return true
  her = plan.situation
  (her.position, her.destination, her.now) == (trip.position, trip.destination, now)
    and (her.walker.pace, her.walker.min_minutes)
      == (profile.pace_percent, profile.min_change_minutes)
    and (if her.is_following {
      plan.legs() == trip.plan and her.told_changes == trip.told_changes
    })
    and rules.is_as_reported(timetable, plan)
    and fallbacks.are_for(timetable, plan, @fallbacks)
}

pub fn revise(timetable: Timetable, trip: Journey, profile: Profile, now: Moment) -> Revision {
  claim result.is_for(timetable, trip, profile, now)

  claim if trip.workable_plan(timetable, profile, now) is some(kept) {
    result.itinerary is some(chosen)
      and (chosen == kept or gains_enough(kept, chosen, profile.threshold_minutes))
  }

  claim if result.itinerary is some(chosen) { result.journey.plan == chosen.legs() }

  situation = trip.situation(profile, now)
  var trains = Network(timetable, situation.start_time())
  current = trip.workable_plan(timetable, profile, now)
    else fallbacks.mend(timetable, situation, trip.plan, trip.fallbacks)
  best = search.best_itinerary(edit trains, situation)

  chosen = choose(current, best, profile.threshold_minutes)
    else return Revision { journey: stranded(trip) }
  plan = chosen.legs()
  onward = fallbacks.find(edit trains, chosen)
  told = Journey {
    destination: trip.destination,
    position: sent_to(trip.position, chosen.rides[0].start().platform, now),
    plan,
    plan_number: trip.plan_number + if plan == trip.plan { 0 } else { 1 },
    fallbacks: fallbacks.to_save(plan, onward),
    exits_early: exits_early(trip, chosen.rides[0]),
    told_changes: chosen.changes(),
  }

  Revision { journey: told, itinerary: chosen, fallbacks: onward }
}

spec fn gains_enough(kept: Itinerary, other: Itinerary, threshold: Int) -> Bool {
  kept.arrival().micros() - other.arrival().micros() > threshold * 60_000_000
}

fn choose(current: Itinerary?, best: Itinerary?, threshold: Minutes) -> Itinerary? {
  claim if current is some(kept) and best is some(other) {
    result == if gains_enough(kept, other, threshold) { best } else { current }
  }

  claim if current is none { result == best }
  claim if best is none { result == current }

  // She's never left without a plan, or given one that's later than the one she has.
  claim if current is some(kept) {
    result is some(chosen) and chosen.arrival() <= kept.arrival()
  }

  kept = current else return best
  other = best else return current
  if kept.arrival() - other.arrival() > 1m * threshold { best } else { current }
}

// With no way onward the old plan stays on file, since the next report may mend it. But she's told
// to go nowhere, so its walks will be new to her then.
fn stranded(take trip: Journey) -> Journey {
  if trip.position is :walking(walk) { trip.position = :walking(walk.stopped()) }
  trip.told_changes = []
  trip
}

// A walk starts when she's told of it.
fn sent_to(position: Position, platform: Str, now: Moment) -> Position {
  match position {
    :walking(walk) => :walking(walk.sent_to(platform, now))
    :waiting(wait) if wait.platform != platform =>
      :walking(Walking { station: wait.station, near: [wait.platform], to: platform, since: now })
    :waiting(_) | :aboard(_) | :arrived(_) => position
  }
}

// Whether `ride` takes her off her train before the stop that `trip` had planned, which her section
// may not even reach.
fn exits_early(trip: Journey, ride: Ride) -> Bool {
  planned = trip.plan.first() else return false
  if trip.position is not :aboard(_) or planned.train != ride.train { return false }
  planned_exit = ride.section.find_stop(planned.to) else return true
  if ride.to == planned_exit { trip.exits_early } else { ride.to < planned_exit }
}
