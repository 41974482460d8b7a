// A drawn journey. `trip` is what the real code has saved, and `seen` is what the observer knows.
import random
import ./arrival
import ./drawn
import ./journey { Journey }
import ./judge { Answer }
import ./observer { Seen, Walk }
import ./replies { Advice }
import ./revision
import ./sample
import ./tally { Tally }
import ./timetable { Timetable }
import ./traveler { Profile }
import ./walking { Walker }
import ./wording

pub data World {
  rng: random.Rng,
  railway: Timetable,
  trip: Journey,
  profile: Profile,
  seen: Seen,
  has_lifts: Bool,  // If so, she mostly travels step-free.
  tally: Tally = Tally {},
}

pub const stations: List<Text> = ["a", "b", "c", "d", "e", "f", "g", "h", "i", "j", "k", "l"]
pub const trains = 24

pub fn World.new(seed: u64, has_lifts: Bool) -> World {
  var rng = random.new(seed)
  var timetable = drawn.random_railway(edit rng, stations, trains)
  if has_lifts { drawn.add_accesses(edit rng, edit timetable) }
  now = sample.at("09:20")
  ready_at = now + 1m * rng.below(3) * rng.below(10)
  place = observer.Place.on_foot(Walk { station: "a", near: [], to: none, since: ready_at })
  walker = Walker { pace: 100, min_minutes: 2, step_free: has_lifts }
  var seen = Seen { destination: "b", place, walker, now }

  // The journey with the most changes has the most to go wrong.
  seen.destination = stations[1..5].max_by(
    destination => Seen { ..seen, destination }.best(timetable)?.1 else 0
  ) else "b"
  trip = Journey("a", seen.destination, ready_at)
  var world = World { rng, railway: timetable, trip, profile: Profile {}, seen, has_lifts }
  world.change_profile()
  world
}

pub fn World.change_profile(edit self) {
  @profile = Profile {
    pace_percent: @rng.between(50, 150),
    min_change_minutes: @rng.below(4),
    threshold_minutes: @rng.choice([0, 2, 3, 10]) else 0,
    step_free: @has_lifts and @rng.chance(0.8),
  }

  @seen.threshold = 1m * @profile.threshold_minutes
  @seen.walker = Walker {
    pace: @profile.pace_percent,
    min_minutes: @profile.min_change_minutes,
    step_free: @profile.step_free,
  }
}

// She asks the real planner, and her relative looks before and after.
pub fn World.ask(edit self) -> Advice {
  now = @seen.now
  revised = revision.revise(@railway, @trip, @profile, now)
  answer = Answer {
    advice: replies.advice(@railway, revised, "en", wording.english()),
    saved_before: @trip,
    saved_after: revised.journey,
    estimate_before: arrival.expected(@railway, @trip, @profile, now).expected_arrival,
    estimate_after: arrival.expected(@railway, revised.journey, @profile, now).expected_arrival,
  }

  judge.expect_right_answer(@railway, edit @seen, answer, edit @tally)
  @trip = revised.journey
  answer.advice
}
