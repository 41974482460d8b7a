// How long one traveler needs to get from one platform to another.
import ./rules
import ./station { Id, Platform, Station }

// Her walking time as a percentage of the staff's, so 150 takes half as long again.
pub type Pace = Int where 50 <= it <= 500
pub type Minutes = Int where 0 <= it <= 1_440

// A walk and an access at each end of it, at the standard pace.
pub type WaySeconds = Int where 1 <= it <= 3 * 3_600

pub data Walker { pace: Pace, min_minutes: Minutes, step_free: Bool = false }

// Returns none if she has no way from one platform to the other.
pub fn Walker.seconds_between(self, place: Station, from: Platform, to: Platform) -> WaySeconds? {
  seconds = place.seconds_between(from, to)
  if not @step_free or place.is_level(from, to) { return seconds }
  (down, up) = (try place.best_access(from), try place.best_access(to))
  seconds + down.extra_seconds + up.extra_seconds
}

// For when her platform isn't known. Returns none if she has no way to this one.
pub fn Walker.seconds_from_hall(self, place: Station, to: Platform) -> WaySeconds? {
  seconds = place.longest_walk_to(to)
  if @step_free { seconds + (try place.best_access(to)).extra_seconds } else { seconds }
}

// The lifts that she takes on a walk that has a way, in order. `from` is none for the hall.
pub fn Walker.lifts_between(self, place: Station, from: Platform?, to: Platform) -> List<Id> {
  claim every lift in result { @step_free and not place.broken_lifts.has(lift) }

  var lifts = List<Id>()
  if not @step_free { return lifts }
  if from is some(start) {
    if place.is_level(start, to) { return lifts }
    if place.best_access(start)?.lift is some(down) { lifts.push(down) }
  }

  if place.best_access(to)?.lift is some(up) { lifts.push(up) }
  lifts
}

// Whether she can get from this platform to the hall.
pub fn Walker.can_leave(self, place: Station, platform: Platform) -> Bool {
  claim result == (not @step_free or rules.has_access(place, platform))

  not @step_free or place.best_access(platform) is not none
}

// The rule as a traveler would put it: the whole minutes that she has are at least her minimum,
// and are enough for the walk at her pace.
pub spec fn is_enough(walker: Walker, seconds: Int, from: Moment, until: Moment) -> Bool {
  whole_minutes = (until.micros() - from.micros()).floor_div(60_000_000)
  whole_minutes >= walker.min_minutes and whole_minutes * 60 * 100 >= seconds * walker.pace
}

pub fn Walker.required_minutes(self, seconds: WaySeconds) -> Int {
  claim 1 <= result <= 1_440

  max(@min_minutes, (seconds * @pace).ceil_div(60 * 100))
}

pub fn Walker.has_time(self, seconds: WaySeconds, from: Moment, until: Moment) -> Bool {
  claim result == is_enough(self, seconds, from, until)
  claim if result { from < until }

  until - from >= 1m * @required_minutes(seconds)
}

// Whether she has a way from one platform to the other, and the time for it.
pub fn Walker.can_walk(
  self,
  place: Station,
  from: Platform,
  to: Platform,
  since: Moment,
  until: Moment,
) -> Bool {
  claim result == rules.can_cross(self, place, from, to, since, until)

  @seconds_between(place, from, to) is some(seconds) and @has_time(seconds, since, until)
}

expect Walker { pace: 100, min_minutes: 0 }.required_minutes(120) == 2
expect Walker { pace: 100, min_minutes: 0 }.required_minutes(121) == 3
expect Walker { pace: 101, min_minutes: 0 }.required_minutes(120) == 3
expect Walker { pace: 50, min_minutes: 0 }.required_minutes(1) == 1
expect Walker { pace: 150, min_minutes: 7 }.required_minutes(120) == 7
