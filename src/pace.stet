// Learns a traveler's pace from the walks that she confirms.
import ./position { Position }
import ./timetable { Timetable }
import ./walking { Pace }

// Her pace after she confirms that she has moved from `before` to `after`.
pub fn learn(
  timetable: Timetable,
  pace: Pace,
  before: Position,
  after: Position,
  now: Moment,
) -> Pace {
  match after {
    :waiting(wait) => {
      seen = timed_walk(timetable, before, wait.station, wait.platform, now) else return pace
      adjusted(pace, seen)
    }
    // The time until she boards includes any wait, so it can only show that she's faster.
    :aboard(seat) => {
      stop = timetable.stop(seat.train, seat.section, seat.boarded_at) else return pace
      seen = timed_walk(timetable, before, stop.station, stop.platform, now) else return pace
      if seen < pace { adjusted(pace, seen) } else { pace }
    }
    :walking(_) | :arrived(_) => pace
  }
}

// The pace of a walk that has just ended on this platform. Only a walk that she was sent on, from
// one known platform to another, says anything. So does only a pace that someone could walk at,
// since the rest are late confirmations and stops for coffee.
fn timed_walk(
  timetable: Timetable,
  before: Position,
  station: Str,
  platform: Str,
  now: Moment,
) -> Pace? {
  :walking(walk) = before else return none
  [from] = walk.near else return none
  if walk.station != station or walk.to != platform or from == platform { return none }
  standard = timetable.station(station).seconds_between(from, platform)
  Pace.of(((now - walk.since).seconds() * 100).ceil_div(standard))
}

// A missed train costs more than a wait, so a slow walk counts for more than a fast one.
fn adjusted(pace: Pace, seen: Pace) -> Pace {
  claim min(pace, seen) <= result <= max(pace, seen)
  claim if seen > pace { 2 * (result - pace) >= seen - pace }
  claim if seen < pace { 4 * (pace - result) <= pace - seen }

  if seen > pace { pace + (seen - pace).ceil_div(2) } else { pace - (pace - seen) / 4 }
}
