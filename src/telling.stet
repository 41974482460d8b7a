// Records what a traveler has just been told, which is what her next revision starts from.
import ./fallbacks
import ./itinerary { Itinerary, Ride }
import ./journey { Journey }
import ./position { Position, Situation, Walking }
import ./station { Platform }

// Her journey once she has heard of `plan` and of the fallbacks in `onward`, or else of no plan.
// Then the old one stays on file, since the next report may mend it. But she's told to go nowhere,
// so its walks will be new to her.
pub fn record(
  trip: Journey,
  her: Situation,
  plan: read Itinerary?,
  onward: [Itinerary?],
) -> Journey {
  chosen = plan
    else return Journey { ..trip, position: sent_to(her.position, none, her.now), told_changes: [] }

  legs = chosen.legs()
  Journey {
    destination: trip.destination,
    position: sent_to(her.position, chosen.rides[0], her.now),
    plan: legs,
    plan_number: trip.plan_number + if legs == trip.plan { 0 } else { 1 },
    fallbacks: fallbacks.to_save(legs, onward),
    exits_early: exits_early(trip, chosen.rides[0]),
    told_changes: chosen.changes(),
  }
}

// Where she is once she's sent to the ride `next`, or to none. A walk starts when she's told of it.
fn sent_to(position: Position, next: read Ride?, now: Moment) -> Position {
  to = next?.start().platform
  match position {
    :walking(walk) => {
      var sent = if to is some(platform) { walk.sent_to(platform, now) } else { walk.stopped() }
      if edit sent.change is some(change) and edit change.connection is some(meant) {
        is_same = next is some(ride)
          and (ride.train, ride.section.name) == (meant.train, meant.section)
          and to == change.to
        if not is_same and meant.told_otherwise is none { meant.told_otherwise = now }
      }

      :walking(sent)
    }
    :waiting(wait) if to is not none and to != wait.platform =>
      :walking(Walking { station: wait.station, from: wait.platform, to, since: now })
    :waiting(_) | :aboard(_) | :arrived(_) => position
  }
}

// Whether `ride` takes her off her train before the stop that `trip` had planned, which her section
// may not even reach.
fn exits_early(trip: Journey, ride: Ride) -> Bool {
  planned = trip.plan.first() else return false
  if trip.position is not :aboard(_) or planned.train != ride.train { return false }
  planned_exit = ride.section.find_stop(planned.to) else return true
  if ride.to == planned_exit { trip.exits_early } else { ride.to < planned_exit }
}

// Whether `saved` has what she was told, and has her where she was.
pub spec fn is_recorded(
  saved: Journey,
  her: Situation,
  plan: Itinerary?,
  onward: [Itinerary?],
) -> Bool {
  saved.destination == her.destination
    and if plan is some(chosen) {
      saved.plan == chosen.legs()
        and saved.told_changes == chosen.changes()
        and saved.fallbacks == fallbacks.to_save(chosen.legs(), onward)
        and is_sent_to(her.position, saved.position, chosen.rides[0].start().platform, her.now)
    } else {
      saved.told_changes.is_empty() and is_sent_to(her.position, saved.position, none, her.now)
    }
}

// Being told of a platform, or of none, moves her nowhere. If it starts a walk, that counts from
// now at the earliest, and from everywhere that she may be.
spec fn is_sent_to(before: Position, after: Position, to: Platform?, now: Moment) -> Bool {
  match before {
    :waiting(wait) if to is not none and to != wait.platform =>
      after == :walking(Walking { station: wait.station, from: wait.platform, to, since: now })
    :walking(was) => after is :walking(walk) and walks_to(was, walk, to, now)
    else => after == before
  }
}

// She stays on the walk that she was on, or else gives it up, and with it any change that she got
// off for. Either way, a later report on her platform still counts.
spec fn walks_to(was: Walking, walk: Walking, to: Platform?, now: Moment) -> Bool {
  goes_on = to is not none and was.to == to
  (walk.station, walk.from, walk.to) == (was.station, was.from, to)
    and (walk.is_forecast, walk.left) == (was.is_forecast, was.left)
    and walk.since == (if goes_on or to is none { was.since } else { max(was.since, now) })
    and (if goes_on or was.to is none {
      walk.given_up == was.given_up
    } else {
      every end: Platform {
        walk.given_up.has(end) == (was.given_up.has(end) or was.to == end)
      }
    })
    and if was.change is some(told) {
      walk.change is some(kept)
        and (kept.from, kept.to) == (told.from, told.to)
        and kept.is_under_way == (told.is_under_way and goes_on)
    } else {
      walk.change is none
    }
}
