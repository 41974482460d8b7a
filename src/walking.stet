// How long one traveler needs to get from one platform to another.
import ./station { WalkSeconds }

// Her walking time as a percentage of the staff's, so 150 takes half as long again.
pub type Pace = Int where 50 <= it <= 500
pub type Minutes = Int where 0 <= it <= 1_440

pub data Walker { pace: Pace, min_minutes: Minutes }

// The rule as a traveler would put it: the whole minutes that she has are at least her minimum,
// and are enough for the walk at her pace.
pub spec fn is_enough(walker: Walker, seconds: Int, from: Moment, until: Moment) -> Bool {
  whole_minutes = (until.micros() - from.micros()).floor_div(60_000_000)
  whole_minutes >= walker.min_minutes and whole_minutes * 60 * 100 >= seconds * walker.pace
}

pub fn Walker.required_minutes(self, seconds: WalkSeconds) -> Int {
  claim 1 <= result <= 1_440

  max(@min_minutes, (seconds * @pace).ceil_div(60 * 100))
}

pub fn Walker.has_time(self, seconds: WalkSeconds, from: Moment, until: Moment) -> Bool {
  claim result == is_enough(self, seconds, from, until)
  claim if result { from < until }

  until - from >= 1m * @required_minutes(seconds)
}

expect Walker { pace: 100, min_minutes: 0 }.required_minutes(120) == 2
expect Walker { pace: 100, min_minutes: 0 }.required_minutes(121) == 3
expect Walker { pace: 101, min_minutes: 0 }.required_minutes(120) == 3
expect Walker { pace: 50, min_minutes: 0 }.required_minutes(1) == 1
expect Walker { pace: 150, min_minutes: 7 }.required_minutes(120) == 7
