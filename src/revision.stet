// Decides whether a traveler keeps her plan or gets another.
import ./exits { Exit }
import ./fallbacks
import ./itinerary { Itinerary, Ride }
import ./journey { Journey }
import ./network { Network }
import ./position { Position, Situation, Walking }
import ./rules
import ./search
import ./station { Platform }
import ./timetable { Timetable }
import ./traveler { Profile }
import ./walking { Minutes }

// The journey as it stands once she has been told of `itinerary`, which is none if there's no way
// to her destination or she's there. `fallbacks` has an entry for each of its rides. If there's no
// step-free way, `with_stairs` is the best new plan that she'd get by allowing them. `exit` is
// where she gets off if she's aboard with no plan. It isn't saved.
pub data Revision {
  journey: Journey,
  itinerary: Itinerary? = none,
  fallbacks: List<Itinerary?> = [],
  with_stairs: Itinerary? = none,
  exit: Exit? = none,
}

// Whether the plan and its fallbacks start from her saved position, at her own pace and minimum,
// and have the trains, platforms and walks of this timetable. Only her old plan counts as followed.
pub spec fn Revision.is_for(
  self,
  timetable: Timetable,
  trip: Journey,
  profile: Profile,
  now: Moment,
) -> Bool {
  plan = @itinerary else return true
  is_following = plan.situation.is_following and plan.legs() == trip.plan
  plan.situation == rules.situation_of(timetable, trip, profile, now, is_following)
    and rules.is_as_reported(timetable, plan)
    and fallbacks.are_for(timetable, plan, @fallbacks)
}

pub fn revise(timetable: Timetable, trip: Journey, profile: Profile, now: Moment) -> Revision {
  spec place = rules.position_of(timetable, trip.position)

  claim result.is_for(timetable, trip, profile, now)

  // A plan that she can follow is kept, unless the new one gains more than her threshold.
  claim keeps_unless_beaten(timetable, trip, profile, now, result)

  // So is the fallback that mends a broken one.
  claim if trip.workable_plan(timetable, profile, now) is none
      and fallbacks.mend(
        timetable,
        trip.situation(timetable, profile, now),
        trip.plan,
        trip.fallbacks,
      ) is some(mended) {
    result.itinerary is some(chosen)
      and (chosen == mended or gains_enough(mended.arrival(), chosen, profile.threshold_minutes))
  }

  // What's saved is what she's told, so that's what the next revision starts from.
  claim result.journey.destination == trip.destination
  claim if result.itinerary is some(chosen) {
    result.journey.plan == chosen.legs()
      and result.journey.told_changes == chosen.changes()
      and result.journey.fallbacks == fallbacks.to_save(chosen.legs(), result.fallbacks)
      and is_sent_to(place, result.journey.position, chosen.rides[0].start().platform, now)
  } else {
    result.journey.told_changes.is_empty() and is_sent_to(place, result.journey.position, none, now)
  }

  // A way with stairs stands in for no plan, and she can still take it once she has been told that.
  claim if result.with_stairs is some(other) {
    her = rules.situation_of(
      timetable,
      result.journey,
      Profile { ..profile, step_free: false },
      now,
      false,
    )
    profile.step_free
      and result.itinerary is none
      and other.situation == her
      and rules.is_as_reported(timetable, other)
  }

  // She has an exit only if she has no plan, and then her journey is saved as for any `no_route`.
  claim if result.itinerary is none {
    exits.is_right(
      timetable,
      rules.situation_of(timetable, trip, profile, now, true),
      trip.plan,
      result.exit,
    )
  } else {
    result.exit is none
  }

  // If she can't take stairs, she's never sent where she'd be stuck while there's anywhere else.
  claim if profile.step_free and result.exit is some(exit) {
    her = rules.situation_of(timetable, trip, profile, now, true)
    every station: Text {
      if rules.ride_to(timetable, her, station) is some(other) and rules.ends_with_access(other) {
        rules.ends_with_access(exit.ride)
      }
    }
  }

  claim if result.exit is not none { result.journey == Journey { ..trip, told_changes: [] } }

  situation = trip.situation(timetable, profile, now)
  var trains = Network(timetable, situation.start_time())
  current = trip.workable_plan(timetable, profile, now)
    else fallbacks.mend(timetable, situation, trip.plan, trip.fallbacks)
  best = search.best_itinerary(edit trains, situation)

  chosen = choose(current, best, profile.threshold_minutes) else {
    (stopped, exit) =
      (stranded(trip, situation.position, now), exits.find(timetable, trip, profile, now))
    if not profile.step_free { return Revision { journey: stopped, exit } }
    by_stairs = stopped.situation(timetable, Profile { ..profile, step_free: false }, now)
    with_stairs = search.best_itinerary(edit trains, by_stairs)
    return Revision { journey: stopped, with_stairs, exit }
  }

  plan = chosen.legs()
  onward = fallbacks.find(edit trains, chosen)
  told = Journey {
    destination: trip.destination,
    position: sent_to(
      told_to_take(situation.position, chosen.rides[0], now),
      chosen.rides[0].start().platform,
      now,
    ),
    plan,
    plan_number: trip.plan_number + if plan == trip.plan { 0 } else { 1 },
    fallbacks: fallbacks.to_save(plan, onward),
    exits_early: exits_early(trip, chosen.rides[0]),
    told_changes: chosen.changes(),
  }

  Revision { journey: told, itinerary: chosen, fallbacks: onward }
}

pub spec fn keeps_unless_beaten(
  timetable: Timetable,
  trip: Journey,
  profile: Profile,
  now: Moment,
  revised: Revision,
) -> Bool {
  her = rules.situation_of(timetable, trip, profile, now, is_following: true)
  if not rules.can_follow(timetable, her, trip.plan) { return true }
  chosen = revised.itinerary else return false
  is_kept = chosen.legs() == trip.plan and revised.journey.plan_number == trip.plan_number
  is_kept
    or gains_enough(rules.arrival_by(timetable, her, trip.plan), chosen, profile.threshold_minutes)
}

spec fn gains_enough(promised: Moment, other: Itinerary, threshold: Int) -> Bool {
  promised.micros() - other.arrival().micros() > threshold * 60_000_000
}

// Being told of a platform, or of none, moves her nowhere. If it starts a walk, that counts from
// now at the earliest, and from everywhere that she may be.
spec fn is_sent_to(before: Position, after: Position, to: Platform?, now: Moment) -> Bool {
  match before {
    :waiting(wait) if to is not none and to != wait.platform =>
      after == :walking(Walking { station: wait.station, from: wait.platform, to, since: now })
    :walking(was) => after is :walking(walk) and walks_to(was, walk, to, now)
    else => after == before
  }
}

// She stays on the walk that she was on, or else gives it up, and with it any change that she got
// off for. Either way, a later report on her platform still counts.
spec fn walks_to(was: Walking, walk: Walking, to: Platform?, now: Moment) -> Bool {
  goes_on = to is not none and was.to == to
  (walk.station, walk.from, walk.to) == (was.station, was.from, to)
    and (walk.is_forecast, walk.left) == (was.is_forecast, was.left)
    and walk.since == (if goes_on or to is none { was.since } else { max(was.since, now) })
    and (if goes_on or was.to is none {
      walk.given_up == was.given_up
    } else {
      every end: Platform {
        walk.given_up.has(end) == (was.given_up.has(end) or was.to == end)
      }
    })
    and if was.change is some(told) {
      walk.change is some(kept)
        and (kept.from, kept.to) == (told.from, told.to)
        and kept.is_under_way == (told.is_under_way and goes_on)
    } else {
      walk.change is none
    }
}

fn choose(current: Itinerary?, best: Itinerary?, threshold: Minutes) -> Itinerary? {
  claim if current is some(kept) and best is some(other) {
    result == if gains_enough(kept.arrival(), other, threshold) { best } else { current }
  }

  claim if current is none { result == best }
  claim if best is none { result == current }

  // She's never left without a plan, or given one that's later than the one she has.
  claim if current is some(kept) {
    result is some(chosen) and chosen.arrival() <= kept.arrival()
  }

  kept = current else return best
  other = best else return current
  if kept.arrival() - other.arrival() > 1m * threshold { best } else { current }
}

// With no way onward the old plan stays on file, since the next report may mend it. But she's told
// to go nowhere, so its walks will be new to her then.
fn stranded(take trip: Journey, position: Position, now: Moment) -> Journey {
  trip.position = told_to_take(position, none, now)
  if trip.position is :walking(walk) { trip.position = :walking(walk.stopped()) }
  trip.told_changes = []
  trip
}

// Notes when she's first told anything but to catch the connection that she got off for.
fn told_to_take(take position: Position, next: read Ride?, now: Moment) -> Position {
  if edit position is :walking(walk)
      and edit walk.change is some(change)
      and edit change.connection is some(meant) {
    is_same = next is some(ride)
      and (ride.train, ride.section.name) == (meant.train, meant.section)
      and ride.start().platform == change.to
    if not is_same and meant.told_otherwise is none { meant.told_otherwise = now }
  }

  position
}

// A walk starts when she's told of it.
fn sent_to(position: Position, platform: Str, now: Moment) -> Position {
  match position {
    :walking(walk) => :walking(walk.sent_to(platform, now))
    :waiting(wait) if wait.platform != platform =>
      :walking(Walking { station: wait.station, from: wait.platform, to: platform, since: now })
    :waiting(_) | :aboard(_) | :arrived(_) => position
  }
}

// Whether `ride` takes her off her train before the stop that `trip` had planned, which her section
// may not even reach.
fn exits_early(trip: Journey, ride: Ride) -> Bool {
  planned = trip.plan.first() else return false
  if trip.position is not :aboard(_) or planned.train != ride.train { return false }
  planned_exit = ride.section.find_stop(planned.to) else return true
  if ride.to == planned_exit { trip.exits_early } else { ride.to < planned_exit }
}
