// What it means that a traveler can follow a plan. These definitions are only for claims. Apart
// from the walking times, which have claims of their own, they share no logic with the planner, and
// it has to stay that way: a slip in shared code would change both.
import ./itinerary { Itinerary, Leg, Ride }
import ./journey { Journey }
import ./position { Aboard, Change, Position, Situation, Walking }
import ./station { Access, Platform, Station }
import ./timetable { Timetable }
import ./train { Section, Stop }
import ./traveler { Profile }
import ./walking { Walker, is_enough }

// Her situation, from what's saved about her.
pub spec fn situation_of(
  timetable: Timetable,
  trip: Journey,
  profile: Profile,
  now: Moment,
  is_following: Bool,
) -> Situation {
  Situation {
    position: position_of(timetable, trip.position),
    destination: trip.destination,
    walker: Walker {
      pace: profile.pace_percent,
      min_minutes: profile.min_change_minutes,
      step_free: profile.step_free,
    },
    now,
    is_following,
    told_changes: if is_following { trip.told_changes } else { [] },
    last_plan: trip.plan,
  }
}

// Until she confirms another place, she got off on whichever platform staff now give for her
// section's stop.
pub spec fn position_of(timetable: Timetable, saved: Position) -> Position {
  :walking(walk) = saved else return saved
  seat = walk.left else return saved
  platform = platform_of(timetable, seat, walk.station) else return saved
  :walking(Walking { ..walk, from: platform })
}

pub spec fn platform_of(timetable: Timetable, seat: Aboard, station: Text) -> Platform? {
  run = try timetable.trains.row(seat.train)
  section = run.sections[try run.sections.find_where(part => part.name == seat.section)]
  section.stops[try section.stops.find_where(stop => stop.station == station)].platform
}

// Whether she can make these legs, one after another, from where she is to her destination.
pub spec fn can_follow(timetable: Timetable, her: Situation, legs: [Leg]) -> Bool {
  (every leg in legs { ride_for(timetable, leg) is not none })
    and can_ride(her, rides_for(timetable, legs))
}

// Whether she could do without some of these legs, by boarding a later one's section where an
// earlier one starts. That includes staying aboard, if the two are in the same section.
pub spec fn can_skip_a_ride(timetable: Timetable, her: Situation, legs: [Leg]) -> Bool {
  any later in 0..legs.size {
    any earlier in 0..later { can_follow(timetable, her, skipping(legs, earlier, later)) }
  }
}

pub spec fn skipping(legs: [Leg], earlier: Int, later: Int) -> [Leg] {
  require 0 <= earlier < later < legs.size

  legs[..earlier] + [Leg { ..legs[later], from: legs[earlier].from }] + legs[later + 1..]
}

pub spec fn arrival_by(timetable: Timetable, her: Situation, legs: [Leg]) -> Moment {
  time_off(her, rides_for(timetable, legs), legs.size - 1)
}

// A leg with the stops, platforms, times and walks that the timetable has for it now.
pub spec fn ride_for(timetable: Timetable, leg: Leg) -> Ride? {
  run = try timetable.trains.row(leg.train)
  section = run.sections[try run.sections.find_where(part => part.name == leg.section)]
  from = try section.stops.find_where(stop => stop.station == leg.from)
  to = try section.stops.find_where(stop => stop.station == leg.to)
  place = try timetable.stations.row(leg.from)
  end_place = try timetable.stations.row(leg.to)
  if from <= to {
    Ride { train: leg.train, name: run.name, section, from, to, place, end_place }
  } else {
    none
  }
}

pub spec fn rides_for(timetable: Timetable, legs: [Leg]) -> [Ride] {
  legs.filter_map(leg => ride_for(timetable, leg))
}

pub spec fn is_as_reported(timetable: Timetable, plan: Itinerary) -> Bool {
  every ride in plan.rides { ride_for(timetable, ride.leg()) == some(ride) }
}

pub spec fn can_ride(her: Situation, rides: [Ride]) -> Bool {
  rides.size > 0
    and can_finish(her, rides)
    and can_start(her, rides[0])
    and every i in 1..rides.size {
      allows_change(her.walker, rides[i - 1].end(), time_off(her, rides, i - 1), rides[i])
    }
}

// The last ride ends at her destination. If she travels step-free, no other does, and she can get
// from its platform to the hall.
pub spec fn can_finish(her: Situation, rides: [Ride]) -> Bool {
  last = rides.last() else return false
  last.end().station == her.destination
    and if her.walker.step_free {
      has_access(last.end_place, last.end().platform)
        and every i in 0..rides.size - 1 { rides[i].end().station != her.destination }
    }
}

// If she's aboard, the first ride is in her own section, to a stop that it hasn't left and where
// she can get off. Otherwise she can reach it in time.
pub spec fn can_start(her: Situation, ride: Ride) -> Bool {
  (start, end) = (ride.start(), ride.end())
  if her.position is :aboard(seat) {
    (ride.train, ride.section.name, start.station) == (seat.train, seat.section, seat.boarded_at)
      and (end.departure >= exit_clock(her, seat, end.station)
        or goes_no_further(ride.section, ride.to))
      and (ride.to == ride.from or (end.may_alight and not end.is_canceled))
  } else {
    is_open(ride) and can_reach(her, ride.place, start)
  }
}

// The ride that she's on, as far as this station, if she can still get off there.
pub spec fn ride_to(timetable: Timetable, her: Situation, station: Text) -> Ride? {
  :aboard(seat) = her.position else return none
  leg = Leg { train: seat.train, section: seat.section, from: seat.boarded_at, to: station }
  ride = try ride_for(timetable, leg)
  if can_start(her, ride) { ride } else { none }
}

// Every later stop was canceled by the end of the minute in which it's due to leave this one.
pub spec fn goes_no_further(section: Section, at: Int) -> Bool {
  stop = section.stops.get(at) else return false
  every i in at + 1..section.stops.size {
    later = section.stops[i]
    later.is_canceled and if later.canceled_at is some(time) { time - stop.departure < 1m }
  }
}

// The trains of the plan that she's following are there for all of the minute in which they leave.
pub spec fn train_clock(her: Situation) -> Moment {
  if her.is_following { her.now.round_down(1m) } else { her.now }
}

// So is her own train, in any plan, where her last plan had her leave it.
spec fn exit_clock(her: Situation, seat: Aboard, station: Text) -> Moment {
  was_planned = any leg in her.last_plan { leg.train == seat.train and leg.to == station }
  if was_planned { her.now.round_down(1m) } else { train_clock(her) }
}

// When she's off the ride at this position. That's not before now, unless she's stepping off at her
// destination, or for a change that she was told of.
pub spec fn time_off(her: Situation, rides: [Ride], at: Int) -> Moment {
  ride = rides.get(at) else return her.now
  end = ride.end()
  if at > 0 or her.position is not :aboard(_) { return end.arrival }
  is_expected = rides.size == 1 or any told in her.told_changes {
    (told.station, told.from, told.to) == (end.station, end.platform, rides[1].start().platform)
  }

  clock = if is_expected { train_clock(her) } else { her.now }
  if ride.to == ride.from { clock } else { max(end.arrival, clock) }
}

pub spec fn can_reach(her: Situation, place: Station, stop: Stop) -> Bool {
  stop.departure >= train_clock(her) and match her.position {
    :waiting(wait) => {
      wait.station == stop.station
        and (wait.platform == stop.platform
          or can_cross(her.walker, place, wait.platform, stop.platform, her.now, stop.departure))
    }
    :walking(walk) => walk.station == stop.station and can_walk(her, walk, place, stop)
    :aboard(_) | :arrived(_) => false
  }
}

// A walk to another platform than the one that she's heading for counts from now, and she may be at
// either end of the one that she gives up.
spec fn can_walk(her: Situation, walk: Walking, place: Station, stop: Stop) -> Bool {
  set_off = if walk.to != stop.platform {
    max(walk.since, her.now)
  } else if her.is_following
      and walk.change is some(told)
      and told.is_under_way
      and walk.from == told.from {
    walk.since.round_down(1m)
  } else {
    walk.since
  }

  from = walk.from
    else return can_come_from_hall(her.walker, place, stop.platform, set_off, stop.departure)
  can_cross(her.walker, place, from, stop.platform, set_off, stop.departure)
    and (every end in walk.given_up {
      can_cross(her.walker, place, end, stop.platform, set_off, stop.departure)
    })
    and if walk.to is some(abandoned) and abandoned != stop.platform {
      can_cross(her.walker, place, abandoned, stop.platform, set_off, stop.departure)
    }
}

pub spec fn allows_change(walker: Walker, left: Stop, off: Moment, next: Ride) -> Bool {
  start = next.start()
  left.station == start.station
    and is_open(next)
    and can_cross(walker, next.place, left.platform, start.platform, off, start.departure)
}

// Whether some way that she can take between two platforms leaves her enough time.
pub spec fn can_cross(
  walker: Walker,
  place: Station,
  from: Platform,
  to: Platform,
  since: Moment,
  until: Moment,
) -> Bool {
  seconds = place.seconds_between(from, to)
  if not walker.step_free or is_level(place, from, to) {
    return is_enough(walker, seconds, since, until)
  }

  any down in place.accesses {
    serves(place, down, from) and any up in place.accesses {
      serves(place, up, to)
        and is_enough(walker, seconds + down.extra_seconds + up.extra_seconds, since, until)
    }
  }
}

pub spec fn can_come_from_hall(
  walker: Walker,
  place: Station,
  to: Platform,
  since: Moment,
  until: Moment,
) -> Bool {
  seconds = place.longest_walk_to(to)
  if not walker.step_free { return is_enough(walker, seconds, since, until) }
  any up in place.accesses {
    serves(place, up, to) and is_enough(walker, seconds + up.extra_seconds, since, until)
  }
}

pub spec fn is_level(place: Station, from: Platform, to: Platform) -> Bool {
  from == to
    or any access in place.accesses { access.platforms.has(from) and access.platforms.has(to) }
}

// Whether this access works, and joins the platform to the hall.
pub spec fn serves(place: Station, access: Access, platform: Platform) -> Bool {
  access.platforms.has(platform) and every lift in place.broken_lifts { access.lift != lift }
}

pub spec fn has_access(place: Station, platform: Platform) -> Bool {
  any access in place.accesses { serves(place, access, platform) }
}

pub spec fn ends_with_access(ride: Ride) -> Bool { has_access(ride.end_place, ride.end().platform) }

// No other is quicker. One that's as quick has a lift where this has none, or else is like it in
// that and is listed later.
pub spec fn is_best_access(place: Station, at: Int, platform: Platform) -> Bool {
  best = place.accesses.get(at) else return false
  serves(place, best, platform) and every i, other in place.accesses {
    if serves(place, other, platform) {
      other.extra_seconds >= best.extra_seconds
        and if other.extra_seconds == best.extra_seconds {
          if (other.lift is none) == (best.lift is none) { at <= i } else { best.lift is none }
        }
    }
  }
}

spec fn is_open(ride: Ride) -> Bool {
  (start, end) = (ride.start(), ride.end())
  ride.from < ride.to
    and start.may_board
    and end.may_alight
    and not start.is_canceled
    and not end.is_canceled
}

// Whether it's where she was last known to be, or the end of a walk that she has been on since.
spec fn has_walked_by(walk: Walking, platform: Platform) -> Bool {
  walk.from == platform or walk.given_up.has(platform) or walk.to == platform
}

// The harm, from her side: she's at `from`, and hears of a walk to another platform for the first
// time. Whichever plan it's in, she has all the minutes that she needs for it, by the real clock.
pub proof fn no_new_walk_is_rushed(plan: Itinerary, from: Platform) {
  spec her = plan.situation
  spec at = if her.position is :aboard(_) { 1 } else { 0 }

  claim if plan.rides.get(at) is some(next) {
    stop = next.start()
    is_new = match her.position {
      :waiting(wait) => from == wait.platform and from != stop.platform
      :walking(walk) =>
        walk.to != stop.platform and (walk.from is none or has_walked_by(walk, from))
      :aboard(_) => from == plan.rides[0].end().platform
        and not her.told_changes.has(Change { station: stop.station, from, to: stop.platform })
      :arrived(_) => true
    }

    if is_new {
      is_enough(
        her.walker,
        next.place.seconds_between(from, stop.platform),
        her.now,
        stop.departure,
      )
    }
  }
}

// The harm, from her side: staff say on which platform her train came in, and she has confirmed no
// other place. Whenever they said it, she has a way from there and the minutes that she needs.
pub proof fn no_walk_ignores_her_platform(timetable: Timetable, saved: Walking, plan: Itinerary) {
  spec her = plan.situation
  spec next = plan.rides[0]

  claim if her.position == position_of(timetable, :walking(saved))
      and saved.left is some(seat)
      and platform_of(timetable, seat, saved.station) is some(from) {
    stop = next.start()
    can_cross(
      her.walker,
      next.place,
      from,
      stop.platform,
      saved.since.round_down(1m),
      stop.departure,
    )
  }
}

// The harm, from her side: her section leaves a stop, and only then is a later one canceled. No
// plan has her get off at the stop that's behind her.
pub proof fn no_exit_is_behind_her(plan: Itinerary, later: Size) {
  spec ride = plan.rides[0]

  claim if plan.situation.position is :aboard(_)
      and later > ride.to
      and ride.section.stops.get(later) is some(stop)
      and stop.canceled_at is some(time) {
    not (time - ride.end().departure >= 1m and time <= plan.situation.now)
  }
}

// The harm, from her side: she has no route, and is told to get off where her last plan said. Any
// new plan may have her get off there too, so a train from there isn't overlooked.
pub proof fn a_planned_exit_is_open_to_any_plan(
  timetable: Timetable,
  trip: Journey,
  profile: Profile,
  now: Moment,
  leg: Leg,
) {
  claim if trip.position is :aboard(seat) and trip.plan.has(leg) and leg.train == seat.train {
    ride_to(timetable, situation_of(timetable, trip, profile, now, is_following: false), leg.to)
      == ride_to(timetable, situation_of(timetable, trip, profile, now, is_following: true), leg.to)
  }
}

// The harm, from her side: she can't take stairs. Wherever a plan has her on a platform, she either
// stays level, or there's an access that isn't broken to take her down and another to take her up.
pub proof fn no_plan_needs_stairs(plan: Itinerary, at: Size, from: Platform) {
  spec her = plan.situation

  claim if her.walker.step_free and plan.rides.get(at) is some(ride) {
    to = ride.start().platform
    may_be_there = if at > 0 {
      from == plan.rides[at - 1].end().platform
    } else {
      match her.position {
        :waiting(wait) => from == wait.platform
        :walking(walk) => walk.from is not none and has_walked_by(walk, from)
        :aboard(_) | :arrived(_) => false
      }
    }

    is_in_hall = at == 0 and her.position is :walking(walk) and walk.from is none
    (if may_be_there and not is_level(ride.place, from, to) {
      has_access(ride.place, from) and has_access(ride.place, to)
    })
      and (if is_in_hall { has_access(ride.place, to) })
      and if at == plan.rides.size - 1 { has_access(ride.end_place, ride.end().platform) }
  }
}
