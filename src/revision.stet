// Decides whether a traveler keeps her plan or gets another.
import ./exits { Exit }
import ./fallbacks
import ./itinerary { Itinerary }
import ./journey { Journey }
import ./network { Network }
import ./position { Situation }
import ./rules
import ./search
import ./telling
import ./timetable { Timetable }
import ./traveler { Profile }
import ./walking { Minutes }

// The journey as it stands once she has been told of `itinerary`, which is none if there's no way
// to her destination or she's there. `fallbacks` has an entry for each of its rides. If there's no
// step-free way, `with_stairs` is the best new plan that she'd get by allowing them. `exit` is
// where she gets off if she's aboard with no plan. It isn't saved.
pub data Revision {
  journey: Journey,
  itinerary: Itinerary? = none,
  fallbacks: List<Itinerary?> = [],
  with_stairs: Itinerary? = none,
  exit: Exit? = none,
}

pub fn revise(timetable: Timetable, trip: Journey, profile: Profile, now: Moment) -> Revision {
  spec her = rules.situation_of(timetable, trip, profile, now, is_following: true)
  spec afresh = rules.situation_of(timetable, trip, profile, now, is_following: false)

  claim result.is_for(timetable, trip, profile, now)
  claim telling.is_recorded(result.journey, her, result.itinerary, result.fallbacks)

  // A plan that she can follow is kept, and so is the fallback that mends a broken one, unless the
  // new plan gains more than her threshold.
  claim if rules.can_follow(timetable, her, trip.plan) {
    result.keeps(trip) or result.beats(rules.arrival_by(timetable, her, trip.plan), profile)
  } else if fallbacks.mend(timetable, afresh, trip.plan, trip.fallbacks) is some(mended) {
    result.itinerary == mended or result.beats(mended.arrival(), profile)
  }

  // A way with stairs or an exit only stands in for no plan, and an exit changes nothing else.
  claim result.has_right_stairs(timetable, profile, now)
  claim if result.itinerary is none { exits.is_right(timetable, her, result.exit) }
  claim if result.exit is some(exit) { exits.avoids_stairs(timetable, her, exit) }
  claim if result.exit is not none {
    result.itinerary is none and result.journey == Journey { ..trip, told_changes: [] }
  }

  situation = trip.situation(timetable, profile, now)
  var trains = Network(timetable, situation.start_time())
  current = trip.workable_plan(timetable, profile, now)
    else fallbacks.mend(timetable, situation, trip.plan, trip.fallbacks)
  best = search.best_itinerary(edit trains, situation)
  chosen = choose(current, best, profile.threshold_minutes)
    else return without_plan(edit trains, trip, profile, situation)

  onward = fallbacks.find(edit trains, chosen)
  journey = telling.record(trip, situation, chosen, onward)
  Revision { journey, itinerary: chosen, fallbacks: onward }
}

fn choose(current: Itinerary?, best: Itinerary?, threshold: Minutes) -> Itinerary? {
  claim if current is some(kept) and best is some(other) {
    result == if gains_enough(kept.arrival(), other, threshold) { best } else { current }
  }

  claim if current is none { result == best }
  claim if best is none { result == current }

  kept = current else return best
  other = best else return current
  if kept.arrival() - other.arrival() > 1m * threshold { best } else { current }
}

// She has no route, or else has arrived. She still hears where to get off, and whether stairs would
// get her there.
fn without_plan(edit trains: Network, trip: Journey, profile: Profile, her: Situation) -> Revision {
  (timetable, now) = (trains.timetable, her.now)
  journey = telling.record(trip, her, none, [])
  exit = exits.find(timetable, trip.following(timetable, profile, now))
  if not profile.step_free { return Revision { journey, exit } }

  // She has just been told to go nowhere, so a way with stairs starts from that.
  by_stairs = journey.situation(timetable, Profile { ..profile, step_free: false }, now)
  Revision { journey, with_stairs: search.best_itinerary(edit trains, by_stairs), exit }
}

// Whether the plan and its fallbacks start from her saved position, at her own pace and minimum,
// and have the trains, platforms and walks of this timetable. Only her old plan counts as followed.
pub spec fn Revision.is_for(
  self,
  timetable: Timetable,
  trip: Journey,
  profile: Profile,
  now: Moment,
) -> Bool {
  plan = @itinerary else return true
  is_following = plan.situation.is_following and plan.legs() == trip.plan
  plan.situation == rules.situation_of(timetable, trip, profile, now, is_following)
    and rules.is_as_reported(timetable, plan)
    and fallbacks.are_for(timetable, plan, @fallbacks)
}

spec fn Revision.keeps(self, trip: Journey) -> Bool {
  @itinerary is some(chosen)
    and chosen.legs() == trip.plan
    and @journey.plan_number == trip.plan_number
}

spec fn Revision.beats(self, promised: Moment, profile: Profile) -> Bool {
  @itinerary is some(chosen) and gains_enough(promised, chosen, profile.threshold_minutes)
}

spec fn gains_enough(promised: Moment, other: Itinerary, threshold: Int) -> Bool {
  promised.micros() - other.arrival().micros() > threshold * 60_000_000
}

// If there's a way with stairs, she has no plan, and can still take it once she has been told that.
spec fn Revision.has_right_stairs(
  self,
  timetable: Timetable,
  profile: Profile,
  now: Moment,
) -> Bool {
  other = @with_stairs else return true
  with_stairs = Profile { ..profile, step_free: false }
  profile.step_free
    and @itinerary is none
    and other.situation == rules.situation_of(timetable, @journey, with_stairs, now, false)
    and rules.is_as_reported(timetable, other)
}
