// Someone who watches a journey from outside. They know what she confirmed, what she was sent and
// what staff reported, and work out from the rules in README.md and NOTES.md which plans she can
// follow. judge.tests holds each reply to that. This calls none of the real code.
import ./itinerary { Leg }
import ./model { Outcome }
import ./position { Aboard, Situation }
import ./replies { Advice }
import ./station { Station }
import ./timetable { Timetable }
import ./train { Stop }
import ./walking { Walker }

// She's at one of `near`, or anywhere if that's empty. `is_eased` is for a change that she knew of.
// If she got off the section `left`, the first of `near` is its platform.
pub data Walk {
  station: Text,
  near: List<Text>,
  to: Text?,
  since: Moment,
  is_eased: Bool = false,
  left: Aboard? = none,
  told_from: Text? = none,  // Where the change that she knew of starts, while she's on that walk.
}

pub type Place = on_train(Aboard) | on_foot(Walk) | on_platform(Text, Text) | done

pub data Seen {
  destination: Text,
  place: Place,
  walker: Walker,
  threshold: Duration = 0s,
  now: Moment,
  plan: List<Leg> = [],
  fallbacks: List<(Leg, List<Leg>)> = [],
  changes: List<(Text, Text, Text)> = [],  // A station and two platforms.
  has_confirmed: Bool = false,  // Until she does, `place` is only where she expected to be.
}

pub fn station_of(railway: Timetable, id: Str) -> Station {
  railway.stations.get(id) else panic("it exists")
}

// The section's stops from `station` onward, which is none of them if it doesn't call there.
pub fn stops_from(railway: Timetable, train: Str, section: Str, station: Str) -> List<Stop> {
  run = railway.trains.get(train) else return []
  stops = run.sections.first_where(part => part.name == section)?.stops else return []
  stops[(stops.find_where(stop => stop.station == station) else return [])..]
}

fn Walk.ends(self) -> List<Text> {
  if @to is some(end) and not @near.is_empty() { @near + [end] } else { @near }
}

fn Seen.can_reach(self, railway: Timetable, stop: Stop, is_following: Bool) -> Bool {
  place = station_of(railway, stop.station)
  match @place {
    :on_platform(station, platform) => {
      walk = model.change_time(place, @walker, platform, stop.platform)
      station == stop.station and (platform == stop.platform or @now + walk <= stop.departure)
    }
    :on_foot(walk) => {
      var starts = walk.ends(), since = max(walk.since, @now)
      if walk.to == stop.platform {
        starts = walk.near
        since = if is_following and walk.is_eased { walk.since.round_down(1m) } else { walk.since }
      }

      longest = starts.map(from => model.change_time(place, @walker, from, stop.platform)).max()
        else model.change_time(place, @walker, none, stop.platform)
      walk.station == stop.station and since + longest <= stop.departure
    }
    :on_train(_) | :done => false
  }
}

// Where her last plan had her leave this train.
fn Seen.planned_exits(self, seat: Aboard) -> List<Text> {
  @plan.filter(leg => leg.train == seat.train).map(leg => leg.to)
}

// When these legs get her there, if she can follow them.
pub fn Seen.arrival_by(
  self,
  railway: Timetable,
  legs: [Leg],
  is_following: Bool = false,
) -> Moment? {
  clock = if is_following { @now.round_down(1m) } else { @now }
  var left: Stop? = none, time = clock
  for at, leg in legs {
    stops = stops_from(railway, leg.train, leg.section, leg.from)
    exit = try stops.find_where(stop => stop.station == leg.to)
    (start, end) = (stops[0], stops[exit])
    doors_open = exit > 0 and end.may_alight and not end.is_canceled
    if at == 0 and @place is :on_train(seat) {
      if (leg.train, leg.section, leg.from) != (seat.train, seat.section, seat.boarded_at) {
        return none
      }

      doors_clock = if @planned_exits(seat).has(leg.to) { @now.round_down(1m) } else { clock }
      if model.has_left(end, stops[exit + 1..], doors_clock) { return none }
      if exit > 0 and not doors_open { return none }
      if exit > 0 { time = max(time, end.arrival) }
      left = end
      continue
    }

    if not doors_open or not start.may_board or start.is_canceled { return none }
    if left is some(off) {
      if @walker.step_free and off.station == @destination { return none }
      is_known = is_following and @changes.has((off.station, off.platform, start.platform))
      if at == 1 and @place is :on_train(_) and not is_known { time = max(time, @now) }
      walk =
        model.change_time(station_of(railway, off.station), @walker, off.platform, start.platform)
      if off.station != start.station or time + walk > start.departure { return none }
    } else if start.departure < clock or not @can_reach(railway, start, is_following) {
      return none
    }

    left = end
    time = end.arrival
  }

  last = try left
  can_leave = model.has_way_out(station_of(railway, last.station), @walker, last.platform)
  if last.station == @destination and can_leave { time } else { none }
}

// The best of all the plans that she could newly be given.
pub fn Seen.best(self, railway: Timetable) -> Outcome? {
  her = Situation {
    position: :arrived(@now),
    destination: @destination,
    walker: @walker,
    now: @now,
  }

  if @place is :on_train(seat) {
    return model.from_aboard(
      railway,
      her,
      stops_from(railway, seat.train, seat.section, seat.boarded_at),
      @planned_exits(seat),
    )
  }

  var best: Outcome? = none
  for run in railway.trains.all().values() {
    for section in run.sections {
      for at, stop in section.stops {
        if not stop.may_board or stop.is_canceled or stop.departure < @now { continue }
        if not @can_reach(railway, stop, false) { continue }
        for end in section.stops[at + 1..] {
          if end.is_canceled or not end.may_alight { continue }
          best = model.better(
            best,
            model.onward(railway, her, end.station, end.platform, (end.arrival, 1)),
          )
        }
      }
    }
  }

  best
}

// Her section's stops as far as the one where she gets off if she has no route, if there is one.
pub fn Seen.stops_to_exit(self, railway: Timetable) -> List<Stop>? {
  :on_train(seat) = @place else return none
  stops = stops_from(railway, seat.train, seat.section, seat.boarded_at)
  var open = List<Size>()
  for at, stop in stops {
    if model.has_left(stop, stops[at + 1..], @now.round_down(1m)) { continue }
    if at == 0 or (stop.may_alight and not stop.is_canceled) { open.push(at) }
  }

  with_way_out = open.filter(
    at => model.has_way_out(station_of(railway, stops[at].station), @walker, stops[at].platform)
  )
  if not with_way_out.is_empty() {
    open = with_way_out
  } else if open.any(at => stops[at].station == @destination) {
    open.retain(at => stops[at].station == @destination)
  }

  planned = @planned_exits(seat).flat_map(id => open.filter(at => stops[at].station == id))
  stops[..(try (planned.first() else open.last())) + 1]
}

// Whether she could do without some of these rides, by boarding a later one's section sooner.
pub fn Seen.could_skip_a_ride(self, railway: Timetable, legs: [Leg]) -> Bool {
  for at, wanted in legs {
    for skipped, leg in legs[..at] {
      var fewer = copy legs[..skipped]
      fewer.push(Leg { ..wanted, from: leg.from })
      fewer.extend(legs[at + 1..])
      if @arrival_by(railway, fewer) is not none { return true }
    }
  }

  false
}

// The stations where she could make the change after the leg at `at`, and leave the rest as it is.
// They're in the order that she comes to them, each with her whole minutes to spare.
pub fn Seen.places_to_change(self, railway: Timetable, legs: [Leg], at: Size) -> List<(Text, Int)> {
  (leg, next) = (legs[at], legs[at + 1])
  var places = List<(Text, Int)>()
  for number, off in stops_from(railway, leg.train, leg.section, leg.from) {
    var moved = copy legs
    moved[at].to = off.station
    moved[at + 1].from = off.station
    if @arrival_by(railway, moved) is none { continue }

    on = stops_from(railway, next.train, next.section, off.station)[0]
    walk = model.change_time(station_of(railway, off.station), @walker, off.platform, on.platform)
    free_at = if number == 0 { @now } else { max(off.arrival, @now) }
    places.push((off.station, (on.departure - free_at - walk).seconds() / 60))
  }

  places
}

// Each change of a new plan is in the first of the stations with the most minutes to spare.
pub fn Seen.expect_easiest_changes(self, railway: Timetable, legs: [Leg]) {
  for at in 0..legs.size - 1 {
    places = @places_to_change(railway, legs, at)
    most = places.map(place => place.1).max()
    expect places.first_where(place => place.1 == most)?.0 == legs[at].to
  }
}

// Her plan up to the last train whose fallback she can still follow, and then that fallback.
pub fn Seen.mended(self, railway: Timetable) -> List<Leg>? {
  var mended: List<Leg>? = none
  for at, leg in @plan {
    (_, onward) = @fallbacks.first_where(((missed, _)) => missed == leg) else continue
    legs = @plan[..at] + onward
    if @arrival_by(railway, legs) is not none and not @could_skip_a_ride(railway, legs) {
      mended = legs
    }
  }

  mended
}

// She says that she has come to the station where she's on foot, which is news only once.
pub fn Seen.comes_in(edit self) {
  if not @has_confirmed and copy @place is :on_foot(walk) {
    @place = :on_foot(Walk { ..walk, since: @now })
  }

  @has_confirmed = true
}

pub fn Seen.reaches(edit self, station: Str, platform: Str) {
  @has_confirmed = true
  @place = :on_platform(station, platform)
}

pub fn Seen.boards(edit self, seat: Aboard) {
  @has_confirmed = true
  @place = :on_train(seat)
  at = @plan.find_where(leg => (leg.train, leg.section) == (seat.train, seat.section))
    else @plan.find_where(leg => leg.train == seat.train)
    else return
  ride = Leg { train: seat.train, section: seat.section, from: seat.boarded_at, to: @plan[at].to }
  @plan = [ride] + @plan[at + 1..]
}

// She gets off her train at this stop.
pub fn Seen.gets_off(edit self, seat: Aboard, stop: Stop) {
  told = @changes.first_where(((station, _, _)) => station == stop.station)
  @place = if stop.station == @destination {
    :done
  } else {
    :on_foot(Walk {
      station: stop.station,
      near: [stop.platform],
      to: told?.2,
      since: @now,
      is_eased: told?.1 == stop.platform,
      left: seat,
      told_from: told?.1,
    })
  }

  // The next ride from here is the first that's still ahead of her.
  for at in 1..@plan.size {
    if @plan[at].from == stop.station { return @plan.remove_range(0, at) }
  }
}

// She got off wherever staff now say that her section came in. Returns whether that's news.
pub fn Seen.checks_her_platform(edit self, railway: Timetable) -> Bool {
  :on_foot(walk) = copy @place else return false
  seat = walk.left else return false
  platform = stops_from(railway, seat.train, seat.section, walk.station)[0].platform
  near = [platform] + walk.near[1..]
  @place = :on_foot(Walk { ..walk, near, is_eased: walk.told_from == platform })
  platform != walk.near[0]
}

pub fn Seen.hears(edit self, advice: Advice) {
  rides = advice.plan.map(planned => planned.ride.value)
  @changes = List.filled_by(max(rides.size - 1, 0), at => {
    (rides[at].to.station, rides[at].to.platform, rides[at + 1].from.platform)
  })

  to = rides.first()?.from.platform
  match copy @place {
    :on_foot(walk) if walk.to != to => @place = :on_foot(Walk {
      station: walk.station,
      near: walk.ends(),
      to,
      since: max(walk.since, @now),
      left: walk.left,
    })
    :on_platform(station, platform) if to is not none and to != platform =>
      @place = :on_foot(Walk { station, near: [platform], to, since: @now })
    else => {}
  }

  if rides.is_empty() { return }
  @plan = legs_of(rides)
  @fallbacks = []
  for at, planned in advice.plan {
    if planned.fallback is some(onward) { @fallbacks.push((@plan[at], legs_of(onward.rides))) }
  }
}

pub fn legs_of(rides: [replies.RideReply]) -> List<Leg> {
  rides.map(ride => Leg {
    train: ride.train,
    section: ride.section,
    from: ride.from.station,
    to: ride.to.station,
  })
}
