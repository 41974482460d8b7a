// What a traveler does if she misses a train.
import ./itinerary { Itinerary, Leg }
import ./network { Network }
import ./position { Situation, Waiting }
import ./rules
import ./search
import ./timetable { Timetable }

// The way to her destination from where `missed` starts.
pub data Fallback { missed: Leg, legs: List<Leg> }

// There's an entry for each ride, and each fallback is one that she can follow at her own pace,
// from that ride's platform, a minute after it has left.
pub spec fn are_for(timetable: Timetable, plan: Itinerary, found: [Itinerary?]) -> Bool {
  found.size == plan.rides.size and every at in 0..found.size {
    if found[at] is some(onward) {
      (her, missed) = (onward.situation, plan.rides[at].start())
      her.position == :waiting(Waiting { station: missed.station, platform: missed.platform })
        and her.now == missed.departure + 1m
        and not her.is_following
        and (her.walker, her.destination) == (plan.situation.walker, plan.situation.destination)
        and rules.is_as_reported(timetable, onward)
    }
  }
}

// For each ride, the best way onward if she reaches its platform in the minute after it has left.
// It's none for the ride that she's on, and where no later train gets her there.
pub fn find(edit trains: Network, plan: Itinerary) -> List<Itinerary?> {
  claim are_for((old trains).timetable, plan, result)

  var found = List<Itinerary?>()
  for at, ride in plan.rides {
    if at == 0 and plan.situation.position is :aboard(_) {
      found.push(none)
      continue
    }

    stop = ride.start()
    too_late = Situation {
      position: :waiting(Waiting { station: stop.station, platform: stop.platform }),
      destination: plan.situation.destination,
      walker: plan.situation.walker,
      now: stop.departure + 1m,
    }

    found.push(search.best_itinerary(edit trains, too_late))
  }

  found
}

pub fn to_save(plan: [Leg], found: [Itinerary?]) -> List<Fallback> {
  claim every at in 0..plan.size {
    if found.get(at) is some(some(onward)) {
      result.has(Fallback { missed: plan[at], legs: onward.legs() })
    }
  }

  var saved = List<Fallback>()
  for at, missed in plan {
    if found[at] is some(onward) { saved.push(Fallback { missed, legs: onward.legs() }) }
  }

  saved
}

fn has_shortcut(timetable: Timetable, her: Situation, legs: [Leg]) -> Bool {
  claim result == rules.can_skip_a_ride(timetable, her, legs)

  for later, wanted in legs {
    invariant every done in 0..later {
      every earlier in 0..done {
        not rules.can_follow(timetable, her, rules.skipping(legs, earlier, done))
      }
    }

    for earlier in 0..later {
      sooner = Leg { ..wanted, from: legs[earlier].from }
      fewer = legs[..earlier] + [sooner] + legs[later + 1..]
      prove fewer == rules.skipping(legs, earlier, later)
      if itinerary.check(timetable, her, fewer) is not none { return true }
    }
  }

  false
}

// The plan up to the leg at `at`, and then that leg's fallback, if she can follow the two and needs
// all of their rides.
pub spec fn mends_at(
  timetable: Timetable,
  her: Situation,
  plan: [Leg],
  saved: [Fallback],
  at: Int,
) -> [Leg]? {
  missed = try plan.get(at)
  onward = saved[try saved.find_where(fallback => fallback.missed == missed)].legs
  legs = plan[..at] + onward
  if rules.can_follow(timetable, her, legs) and not rules.can_skip_a_ride(timetable, her, legs) {
    legs
  } else {
    none
  }
}

// Mends a broken plan with a fallback that she has been told of, keeping as much of it as it can.
pub fn mend(
  timetable: Timetable,
  situation: Situation,
  plan: [Leg],
  saved: [Fallback],
) -> Itinerary? {
  claim if result is some(mended) {
    mended.situation == situation and rules.is_as_reported(timetable, mended)
  }

  claim if result is some(mended) {
    any at in 0..plan.size {
      mends_at(timetable, situation, plan, saved, at) == mended.legs()
        and every later in at + 1..plan.size {
          mends_at(timetable, situation, plan, saved, later) is none
        }
    }
  } else {
    every at in 0..plan.size { mends_at(timetable, situation, plan, saved, at) is none }
  }

  for at, leg in reverse plan {
    invariant every later in at..plan.size {
      mends_at(timetable, situation, plan, saved, later) is none
    }

    fallback = saved.first_where(candidate => candidate.missed == leg) else continue
    legs = plan[..at] + fallback.legs
    mended = itinerary.check(timetable, situation, legs) else continue

    // A fallback is for someone who has come that far. She may be able to join it on her way there.
    if not has_shortcut(timetable, situation, legs) { return mended }
  }

  none
}
