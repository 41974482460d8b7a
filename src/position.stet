// Where a traveler last said that she was, and which trains she can catch or leave from there.
import server/store
import ./itinerary { Leg }
import ./rules
import ./station { Platform, Station }
import ./timetable { Timetable }
import ./train { Section, Stop }
import ./walking { Walker }

pub type Position = aboard(Aboard) | walking(Walking) | waiting(Waiting) | arrived(Moment)

pub data Aboard { train: Text, section: Text, boarded_at: Text }

// She is somewhere among the platforms in `near`, or anywhere in the station if that's empty. The
// first is where she was last known to be. Since `since` she has been on her way to `to`, or has
// been free to go if there's none.
pub data Walking {
  station: Text,
  near: List<Platform> = [],
  to: Platform? = none,
  since: Moment,
  is_told_change: Bool = false,  // She began it by stepping off, for a change that she knew of.
  is_forecast: Bool = false,     // It starts her journey, and she hasn't yet said that she's there.
  connection: Connection? = none,
  alighting: Alighting? = none,
}

// She came by getting off this section, and hasn't said on which platform. Staff may yet report
// another one, so this has what it takes to work out `near` and `is_told_change` again.
pub data Alighting {
  seat: Aboard,
  told_from: Platform? = none,  // The start of a change that she knew of, while she's on that walk.
  given_up: List<Platform> = [],  // The ends of the walks that she has given up since.
}

pub Walking is store.Row {
  version = 2

  fn upgrade(take old: WalkingV1) -> Walking {
    WalkingV1 { station, near, to, since, is_told_change, is_forecast, connection } = take old
    alighting = connection.map(meant => Alighting {
      seat: meant.left,
      told_from: if is_told_change { meant.change.from } else { none },
      given_up: near.filter(platform => platform != meant.left_on),
    })

    Walking { station, near, to, since, is_told_change, is_forecast, connection, alighting }
  }
}

// As earlier releases saved it. Only its connection says which section she got off.
data WalkingV1 {
  station: Text,
  near: List<Platform> = [],
  to: Platform? = none,
  since: Moment,
  is_told_change: Bool = false,
  is_forecast: Bool = false,
  connection: Connection? = none,
}

pub WalkingV1 is store.Row

pub data Waiting { station: Text, platform: Platform }

// The walk between two rides.
pub data Change { station: Text, from: Platform, to: Platform }

// A change that she was told of and has got off for, and the section that it leads to. It's kept
// wherever she's sent next, and ends when she confirms a boarding, a platform or another station.
pub data Connection {
  change: Change,
  train: Text,
  section: Text,
  left: Aboard,
  left_on: Platform,  // as the timetable had it then
  got_off: Moment,
  told_otherwise: Moment? = none,  // When she was first told anything but to catch it.
}

// Where she is, if she got off on the platform that staff now give for her section's stop. If they
// give none, it's as it was.
pub fn Position.as_reported(self, timetable: Timetable) -> Position {
  claim result == rules.position_of(timetable, self)

  :walking(walk) = self else return self
  off = walk.alighting else return self
  stop = timetable.stop(off.seat.train, off.seat.section, walk.station) else return self
  :walking(Walking {
    ..walk,
    near: [stop.platform] + off.given_up.filter(end => end != stop.platform),
    is_told_change: off.told_from == stop.platform,
  })
}

// Ends the walk that she was on, if any. She may be at either end of it.
pub fn Walking.stopped(self) -> Walking {
  var near = copy @near, alighting = copy @alighting
  if @to is some(abandoned) and not near.is_empty() { near.push_unique(abandoned) }
  if @to is some(abandoned) and edit alighting is some(off) {
    off.given_up.push_unique(abandoned)
    off.told_from = none
  }

  Walking { ..self, near, to: none, is_told_change: false, alighting }
}

// Sends her to a platform, which is a new walk unless she's on her way there.
pub fn Walking.sent_to(self, platform: Platform, now: Moment) -> Walking {
  if @to == platform { return self }
  Walking { ..@stopped(), to: platform, since: max(@since, now) }
}

// All that decides which plans she can follow, apart from the timetable. The one that she's
// following gets two allowances, since the timetable is in whole minutes: its trains are there for
// all of the minute in which they leave, and a change that she was told of counts from the start of
// the minute in which she steps off. No other walk gets any. A new plan is timed to the second,
// except that her own train is there for all of that minute where `last_plan` had her leave it.
pub data Situation {
  position: Position,
  destination: Text,
  walker: Walker,
  now: Moment,
  is_following: Bool = false,
  told_changes: List<Change> = [],
  last_plan: List<Leg> = [],
}

// A train that's due to leave before this has gone.
pub fn Situation.earliest_departure(self) -> Moment {
  if @is_following { @now.round_down(1m) } else { @now }
}

// The earliest that she could set off.
pub fn Situation.start_time(self) -> Moment {
  if @position is :walking(walk) { max(walk.since, @now) } else { @now }
}

// Whether she's in this station, and not on a train.
pub fn Situation.is_in(self, station: Str) -> Bool {
  match @position {
    :walking(walk) => walk.station == station
    :waiting(wait) => wait.station == station
    :aboard(_) | :arrived(_) => false
  }
}

// Whether she can be at this stop's platform in time, without taking another train first. `place`
// is the stop's station.
pub fn Situation.can_catch(self, place: Station, stop: Stop) -> Bool {
  claim result == rules.can_reach(self, place, stop)

  if stop.departure < @earliest_departure() or not @is_in(stop.station) { return false }
  match @position {
    :aboard(_) | :arrived(_) => false
    :waiting(wait) => wait.platform == stop.platform
      or @walker.can_walk(place, wait.platform, stop.platform, @now, stop.departure)
    :walking(walk) => {
      sent = walk.sent_to(stop.platform, @now)
      since = if @is_following and sent.is_told_change {
        sent.since.round_down(1m)
      } else {
        sent.since
      }

      if sent.near.is_empty() {
        seconds = @walker.seconds_from_hall(place, stop.platform) else return false
        return @walker.has_time(seconds, since, stop.departure)
      }

      sent.near.all(from => @walker.can_walk(place, from, stop.platform, since, stop.departure))
    }
  }
}

// When this plan could have her step off at stop `at` of her own section, if it still can.
pub fn Situation.exit_time(self, section: Section, boarded: Size, at: Size) -> Moment? {
  require at < section.stops.size

  is_planned = @position is :aboard(seat)
    and @last_plan.any(leg => leg.train == seat.train and leg.to == section.stops[at].station)
  clock = if is_planned { @now.round_down(1m) } else { @earliest_departure() }
  max(try exit_time(section, boarded, at, clock), @earliest_departure())
}

// When she can step off at stop `at` of the section that she boarded at stop `boarded`, if she
// still can.
pub fn exit_time(section: Section, boarded: Size, at: Size, now: Moment) -> Moment? {
  require at < section.stops.size

  stop = section.stops[at]
  has_left = stop.departure < now and not section.ends_at(at)
  if at < boarded or has_left { return none }
  if at == boarded { return now }
  if stop.lets_off() { max(stop.arrival, now) } else { none }
}
