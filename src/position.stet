// Where a traveler last said that she was, and which trains she can catch or leave from there.
import server/store
import ./itinerary { Leg }
import ./old_walks { WalkingV2 }
import ./rules
import ./station { Platform, Station }
import ./timetable { Timetable }
import ./train { Section, Stop }
import ./walking { Walker }

pub type Position = aboard(Aboard) | walking(Walking) | waiting(Waiting) | arrived(Moment)

pub data Aboard { train: Text, section: Text, boarded_at: Text }

// The ride that she's on, as far as this station.
pub fn Aboard.leg_to(self, station: Str) -> Leg {
  Leg { train: @train, section: @section, from: @boarded_at, to: station }
}

// She's on foot. Since `since` she has been on her way to `to`, or has been free to go if there's
// none. All of this ends when she confirms a boarding, a platform or another station.
pub data Walking {
  station: Text,
  // Where she was last known to be. If that's none, she may be anywhere in the station.
  from: Platform? = none,
  // The ends of the walks that she has given up since then. She may be at any of them.
  given_up: List<Platform> = [],
  to: Platform? = none,
  since: Moment,
  // It starts her journey, and she hasn't yet said that she's there.
  is_forecast: Bool = false,
  // The section that she got off. `from` follows its platform, as `Position.as_reported` says.
  left: Aboard? = none,
  change: ToldChange? = none,
}

pub Walking is store.Row {
  version = 3
  fn upgrade(take old: WalkingV2) -> Walking { old.upgraded() }
}

// The change that she got off for, with the platforms that she had heard. Reports don't alter them.
pub data ToldChange {
  from: Platform,
  to: Platform,
  is_under_way: Bool,  // She's still on the walk that she began by stepping off.
  // It's none if her own platform wasn't known, or her plan didn't go on from here.
  connection: Connection? = none,
}

// The section that her change leads to, and what it takes to judge whether she missed it.
pub data Connection {
  train: Text,
  section: Text,
  // These stay as they were when she got off, though her walk's `since` and `from` may move on. If
  // staff remove the train that she came on, her plans go by `from`, and a miss by `got_off_on`.
  got_off_at: Moment,
  got_off_on: Platform,
  told_otherwise: Moment? = none,  // When she was first told anything but to catch it.
}

pub data Waiting { station: Text, platform: Platform }

// The walk between two rides.
pub data Change { station: Text, from: Platform, to: Platform }

// Where she is, if she got off on the platform that staff now give for her section's stop. If they
// give none, it's the one that was saved when she last asked, or else when she got off.
pub fn Position.as_reported(self, timetable: Timetable) -> Position {
  claim result == rules.position_of(timetable, self)

  :walking(walk) = self else return self
  seat = walk.left else return self
  stop = timetable.stop(seat.train, seat.section, walk.station) else return self
  :walking(Walking { ..walk, from: stop.platform })
}

// Whether she began this walk by stepping off, between the two platforms that she had been told of.
pub fn Walking.is_told_change(self) -> Bool {
  @change is some(told) and told.is_under_way and @from == told.from
}

// Ends the walk that she was on, if any. She may be at either end of it.
pub fn Walking.stopped(take self) -> Walking {
  if @to.take() is some(abandoned) { @given_up.push_unique(abandoned) }
  if edit @change is some(told) { told.is_under_way = false }
  self
}

// Sends her to a platform, which is a new walk unless she's on her way there.
pub fn Walking.sent_to(self, platform: Platform, now: Moment) -> Walking {
  if @to == platform { return self }
  Walking { ..@stopped(), to: platform, since: max(@since, now) }
}

// All that decides which plans she can follow, apart from the timetable. Since that's in whole
// minutes, the plan that she's following gets two allowances, which `is_past` and `counts_as_off`
// make. Everything else is timed to the second.
pub data Situation {
  position: Position,
  destination: Text,
  walker: Walker,
  now: Moment,
  is_following: Bool = false,
  told_changes: List<Change> = [],
  last_plan: List<Leg> = [],
}

// Whether it's too late to get on or off at this stop. The trains of the plan that she's following
// are there for all of their minute. So is her own, in any plan, where `last_plan` had her leave
// it.
fn Situation.is_past(self, stop: Stop) -> Bool {
  is_planned = @is_following
    or (@position is :aboard(seat)
      and @last_plan.any(leg => leg.train == seat.train and leg.to == stop.station))
  if is_planned { stop.is_minute_over(@now) } else { stop.departure < @now }
}

// In the plan that she's following, a change that she was told of counts from the start of the
// minute in which she steps off.
fn Situation.counts_as_off(self, time: Moment) -> Moment {
  if @is_following { time.round_down(1m) } else { time }
}

// The earliest that she could set off.
pub fn Situation.start_time(self) -> Moment {
  if @position is :walking(walk) { max(walk.since, @now) } else { @now }
}

// Whether she's in this station, and not on a train.
pub fn Situation.is_in(self, station: Str) -> Bool {
  match @position {
    :walking(walk) => walk.station == station
    :waiting(wait) => wait.station == station
    :aboard(_) | :arrived(_) => false
  }
}

// Whether she can be at this stop's platform in time, without taking another train first. `place`
// is the stop's station.
pub fn Situation.can_catch(self, place: Station, stop: Stop) -> Bool {
  claim result == rules.can_reach(self, place, stop)

  if not @is_in(stop.station) or @is_past(stop) { return false }
  match @position {
    :aboard(_) | :arrived(_) => false
    :waiting(wait) => wait.platform == stop.platform
      or @walker.can_walk(place, wait.platform, stop.platform, @now, stop.departure)
    :walking(walk) => {
      sent = walk.sent_to(stop.platform, @now)
      since = if sent.is_told_change() { @counts_as_off(sent.since) } else { sent.since }
      from = sent.from else {
        seconds = @walker.seconds_from_hall(place, stop.platform) else return false
        return @walker.has_time(seconds, since, stop.departure)
      }

      @walker.can_walk(place, from, stop.platform, since, stop.departure)
        and sent.given_up.all(
          end => @walker.can_walk(place, end, stop.platform, since, stop.departure)
        )
    }
  }
}

// When she can step off at stop `at` of the section that she boarded at stop `boarded`, if she
// still can.
pub fn Situation.step_off_time(self, section: Section, boarded: Size, at: Size) -> Moment? {
  require at < section.stops.size

  stop = section.stops[at]
  has_left = @is_past(stop) and not section.ends_at(at)
  if at < boarded or has_left { return none }
  at_once = @counts_as_off(@now)
  if at == boarded { return at_once }
  if stop.lets_off() { max(stop.arrival, at_once) } else { none }
}
