// A slow planner that tries every sequence of rides. It's written from the rules in README.md and
// NOTES.md, and calls none of the real planner's code.
import ./drawn
import ./position { Situation }
import ./station { Access, Station }
import ./timetable { Timetable }
import ./train { Stop }
import ./walking { Walker }

// When she arrives, and after how many rides.
pub type Outcome = (Moment, Int)

pub fn better(a: Outcome?, b: Outcome?) -> Outcome? {
  if a is some(first) and b is some(second) and second < first { b } else { a else b }
}

fn staff_seconds(place: Station, from: Str, to: Str) -> Int {
  listed = place.walks.first_where(walk => walk.from == from and walk.to == to)
    else place.walks.first_where(walk => walk.from == to and walk.to == from)
  listed?.seconds else place.walk_seconds
}

// Those that work, in the order in which she prefers them.
fn accesses_to(place: Station, platform: Str) -> List<Access> {
  place.accesses
    .filter(access => access.platforms.any(listed => listed == platform))
    .filter(access => not place.broken_lifts.any(broken => access.lift == broken))
    .sorted_by(access => access.extra_seconds * 2 + if access.lift is none { 0 } else { 1 })
}

// The accesses that she takes, if she has a way. She's in the hall if `from` is none.
pub fn way(place: Station, walker: Walker, from: Str?, to: Str) -> List<Access>? {
  if not walker.step_free or from == to { return [] }
  start = from else return [try accesses_to(place, to).first()]
  for access in place.accesses {
    if [start, to].all(end => access.platforms.any(listed => listed == end)) { return [] }
  }

  [try accesses_to(place, start).first(), try accesses_to(place, to).first()]
}

// A walk with no way takes longer than any railway here runs.
pub fn change_time(place: Station, walker: Walker, from: Str?, to: Str) -> Duration {
  accesses = way(place, walker, from, to) else return 1_000h
  var seconds = staff_seconds(place, from else "the hall", to)
  if from is none {
    for start in drawn.platforms { seconds = max(seconds, staff_seconds(place, start, to)) }
  }

  seconds += accesses.sum(access => access.extra_seconds)
  var minutes = Int(walker.min_minutes)
  while minutes * 6_000 < seconds * walker.pace { minutes += 1 }

  1m * minutes
}

pub fn has_way_out(place: Station, walker: Walker, platform: Str) -> Bool {
  not walker.step_free or not accesses_to(place, platform).is_empty()
}

// She has just got off a train on this platform, unless she has taken none yet.
pub fn onward(
  railway: Timetable,
  her: Situation,
  id: Str,
  platform: Str,
  so_far: Outcome,
) -> Outcome? {
  place = railway.stations.get(id) else panic("it exists")
  if id == her.destination {
    return if has_way_out(place, her.walker, platform) { so_far } else { none }
  }

  (time, rides) = so_far
  var best: Outcome? = none
  for run in railway.trains.all().values() {
    for section in run.sections {
      for at, stop in section.stops {
        if stop.station != id or not stop.may_board or stop.is_canceled { continue }
        is_there = rides == 0 and stop.platform == platform
        needed = if is_there { 0s } else { change_time(place, her.walker, platform, stop.platform) }
        if time + needed > stop.departure { continue }
        for end in section.stops[at + 1..] {
          if end.is_canceled or not end.may_alight { continue }
          best =
            better(best, onward(railway, her, end.station, end.platform, (end.arrival, rides + 1)))
        }
      }
    }
  }

  best
}

// Whether a section has left `stop` by now. It stays there if it had nowhere left to go in its
// minute.
pub fn has_left(stop: Stop, later: [Stop], now: Moment) -> Bool {
  could_go_on = later.any(next => {
    not next.is_canceled or (next.canceled_at else stop.departure).round_down(1m) > stop.departure
  })

  could_go_on and stop.departure < now
}

// In the `planned` stations her train is there for all of the minute in which it leaves.
pub fn from_aboard(
  railway: Timetable,
  her: Situation,
  stops: [Stop],
  planned: [Text] = [],
) -> Outcome? {
  var best: Outcome? = none
  for at, stop in stops {
    clock = if planned.has(stop.station) { her.now.round_down(1m) } else { her.now }
    if has_left(stop, stops[at + 1..], clock) { continue }
    if at > 0 and (stop.is_canceled or not stop.may_alight) { continue }
    off = if at == 0 { her.now } else { max(her.now, stop.arrival) }
    best = better(best, onward(railway, her, stop.station, stop.platform, (off, 1)))
  }

  best
}
