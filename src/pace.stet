// Learns a traveler's pace from the walks that she confirms, and the changes that she misses.
import ./position { Aboard, Position, Situation }
import ./station { Platform }
import ./timetable { Timetable }
import ./walking { Pace }

// With more minutes to spare than this, it probably wasn't the walk that made her miss a train.
const max_spare_minutes = 5

// Her pace once she confirms that she has moved on from her situation to `after`.
pub fn learn(timetable: Timetable, her: Situation, after: Position) -> Pace {
  spec known = her.walker.pace

  // A missed change adds a quarter, and no other boarding slows her.
  claim if after is :aboard(seat) {
    if has_missed(timetable, her, seat) {
      result == min(500, known + known.ceil_div(4)) and result >= known
    } else {
      result <= known
    }
  }

  // A confirmation ends her walk, so repeating it teaches nothing.
  claim if her.position is not :walking(_) { result == known }

  pace = her.walker.pace
  match after {
    :waiting(wait) => {
      seen = timed_walk(timetable, her, wait.station, wait.platform) else return pace
      adjusted(pace, seen)
    }
    :aboard(seat) if has_missed(timetable, her, seat) => min((pace * 5).ceil_div(4), 500)
    // The time until she boards includes any wait, so it can only show that she's faster.
    :aboard(seat) => {
      stop = timetable.stop(seat.train, seat.section, seat.boarded_at) else return pace
      seen = timed_walk(timetable, her, stop.station, stop.platform) else return pace
      if seen < pace { adjusted(pace, seen) } else { pace }
    }
    :walking(_) | :arrived(_) => pace
  }
}

// Whether taking this seat shows that she missed a tight change, by the timetable as it is now.
fn has_missed(timetable: Timetable, her: Situation, seat: Aboard) -> Bool {
  :walking(walk) = her.position else return false
  change = walk.change else return false
  meant = change.connection else return false
  left = walk.left else return false
  if seat.train == meant.train or seat.boarded_at != walk.station { return false }

  // Staff may have removed the train that she came on.
  came_in = timetable.stop(left.train, left.section, walk.station)?.platform else meant.got_off_on
  if came_in != change.from or change.from == change.to { return false }

  run = timetable.trains.get(meant.train) else return false
  section = run.section(meant.section) else return false
  at = section.find_stop(walk.station) else return false
  stop = section.stops[at]
  if stop.platform != change.to or stop.is_canceled or section.ends_at(at) { return false }

  seconds = her.walker.seconds_between(timetable.station(walk.station), change.from, change.to)
    else return false
  spare =
    stop.departure - meant.got_off_at.round_down(1m) - 1m * her.walker.required_minutes(seconds)
  gone = stop.departure + 1m
  0s <= spare <= 1m * max_spare_minutes
    and her.now >= gone
    and (meant.told_otherwise else gone) >= gone
}

// The pace of a walk that has just ended on this platform. Only a walk that she was sent on, from
// one known platform to another, says anything. So does only a pace that someone could walk at,
// since the rest are late confirmations and stops for coffee.
fn timed_walk(timetable: Timetable, her: Situation, station: Str, platform: Platform) -> Pace? {
  :walking(walk) = her.position else return none
  from = try walk.from
  if walk.given_up.any(end => end != from) { return none }
  if walk.station != station or walk.to != platform or from == platform { return none }
  standard = try her.walker.seconds_between(timetable.station(station), from, platform)
  Pace.of(((her.now - walk.since).seconds() * 100).ceil_div(standard))
}

// A missed train costs more than a wait, so a slow walk counts for more than a fast one.
fn adjusted(pace: Pace, seen: Pace) -> Pace {
  claim min(pace, seen) <= result <= max(pace, seen)
  claim if seen > pace { 2 * (result - pace) >= seen - pace }
  claim if seen < pace { 4 * (pace - result) <= pace - seen }

  if seen > pace { pace + (seen - pace).ceil_div(2) } else { pace - (pace - seen) / 4 }
}
