// Decides whether a traveler keeps her plan or gets another.
import ./exits { Exit }
import ./fallbacks
import ./itinerary { Itinerary }
import ./journey { Journey }
import ./network { Network }
import ./rules
import ./search
import ./telling
import ./timetable { Timetable }
import ./traveler { Profile }
import ./walking { Minutes }

// The journey as it stands once she has been told of `itinerary`, which is none if there's no way
// to her destination or she's there. `fallbacks` has an entry for each of its rides. If there's no
// step-free way, `with_stairs` is the best new plan that she'd get by allowing them. `exit` is
// where she gets off if she's aboard with no plan. It isn't saved.
pub data Revision {
  journey: Journey,
  itinerary: Itinerary? = none,
  fallbacks: List<Itinerary?> = [],
  with_stairs: Itinerary? = none,
  exit: Exit? = none,
}

// Whether the plan and its fallbacks start from her saved position, at her own pace and minimum,
// and have the trains, platforms and walks of this timetable. Only her old plan counts as followed.
pub spec fn Revision.is_for(
  self,
  timetable: Timetable,
  trip: Journey,
  profile: Profile,
  now: Moment,
) -> Bool {
  plan = @itinerary else return true
  is_following = plan.situation.is_following and plan.legs() == trip.plan
  plan.situation == rules.situation_of(timetable, trip, profile, now, is_following)
    and rules.is_as_reported(timetable, plan)
    and fallbacks.are_for(timetable, plan, @fallbacks)
}

pub fn revise(timetable: Timetable, trip: Journey, profile: Profile, now: Moment) -> Revision {
  spec her = rules.situation_of(timetable, trip, profile, now, is_following: true)

  claim result.is_for(timetable, trip, profile, now)

  // A plan that she can follow is kept, unless the new one gains more than her threshold.
  claim keeps_unless_beaten(timetable, trip, profile, now, result)

  // So is the fallback that mends a broken one.
  claim if trip.workable_plan(timetable, profile, now) is none
      and fallbacks.mend(
        timetable,
        trip.situation(timetable, profile, now),
        trip.plan,
        trip.fallbacks,
      ) is some(mended) {
    result.itinerary is some(chosen)
      and (chosen == mended or gains_enough(mended.arrival(), chosen, profile.threshold_minutes))
  }

  // What's saved is what she's told, so that's what the next revision starts from.
  claim telling.is_recorded(result.journey, her, result.itinerary, result.fallbacks)

  // A way with stairs stands in for no plan, and she can still take it once she has been told that.
  claim if result.with_stairs is some(other) {
    by_stairs = rules.situation_of(
      timetable,
      result.journey,
      Profile { ..profile, step_free: false },
      now,
      false,
    )
    profile.step_free
      and result.itinerary is none
      and other.situation == by_stairs
      and rules.is_as_reported(timetable, other)
  }

  // She has an exit only if she has no plan, and then her journey is saved as for any `no_route`.
  claim if result.itinerary is none {
    exits.is_right(timetable, her, trip.plan, result.exit)
  } else {
    result.exit is none
  }

  // If she can't take stairs, she's never sent where she'd be stuck while there's anywhere else.
  claim if profile.step_free and result.exit is some(exit) {
    every station: Text {
      if rules.ride_to(timetable, her, station) is some(other) and rules.ends_with_access(other) {
        rules.ends_with_access(exit.ride)
      }
    }
  }

  claim if result.exit is not none { result.journey == Journey { ..trip, told_changes: [] } }

  situation = trip.situation(timetable, profile, now)
  var trains = Network(timetable, situation.start_time())
  current = trip.workable_plan(timetable, profile, now)
    else fallbacks.mend(timetable, situation, trip.plan, trip.fallbacks)
  best = search.best_itinerary(edit trains, situation)

  chosen = choose(current, best, profile.threshold_minutes) else {
    (stopped, exit) =
      (telling.record(trip, situation, none, []), exits.find(timetable, trip, profile, now))
    if not profile.step_free { return Revision { journey: stopped, exit } }
    by_stairs = stopped.situation(timetable, Profile { ..profile, step_free: false }, now)
    with_stairs = search.best_itinerary(edit trains, by_stairs)
    return Revision { journey: stopped, with_stairs, exit }
  }

  onward = fallbacks.find(edit trains, chosen)
  told = telling.record(trip, situation, chosen, onward)
  Revision { journey: told, itinerary: chosen, fallbacks: onward }
}

pub spec fn keeps_unless_beaten(
  timetable: Timetable,
  trip: Journey,
  profile: Profile,
  now: Moment,
  revised: Revision,
) -> Bool {
  her = rules.situation_of(timetable, trip, profile, now, is_following: true)
  if not rules.can_follow(timetable, her, trip.plan) { return true }
  chosen = revised.itinerary else return false
  is_kept = chosen.legs() == trip.plan and revised.journey.plan_number == trip.plan_number
  is_kept
    or gains_enough(rules.arrival_by(timetable, her, trip.plan), chosen, profile.threshold_minutes)
}

spec fn gains_enough(promised: Moment, other: Itinerary, threshold: Int) -> Bool {
  promised.micros() - other.arrival().micros() > threshold * 60_000_000
}

fn choose(current: Itinerary?, best: Itinerary?, threshold: Minutes) -> Itinerary? {
  claim if current is some(kept) and best is some(other) {
    result == if gains_enough(kept.arrival(), other, threshold) { best } else { current }
  }

  claim if current is none { result == best }
  claim if best is none { result == current }

  // She's never left without a plan, or given one that's later than the one she has.
  claim if current is some(kept) {
    result is some(chosen) and chosen.arrival() <= kept.arrival()
  }

  kept = current else return best
  other = best else return current
  if kept.arrival() - other.arrival() > 1m * threshold { best } else { current }
}
