// A traveler's journey: where she is, where she's going, and the plan that she was last given.
import ./fallbacks { Fallback }
import ./itinerary { Itinerary, Leg }
import ./position { Change, Position, Situation, Walking }
import ./timetable { Timetable }
import ./traveler { Profile }
import ./walking { Walker }

// `plan_number` goes up with each new plan, so a client that lost a reply still notices one.
pub data Journey {
  destination: Text,
  position: Position,
  plan: List<Leg> = [],
  plan_number: Int = 0,
  fallbacks: List<Fallback> = [],
  exits_early: Bool = false,        // She's aboard, and gets off sooner than an earlier plan said.
  told_changes: List<Change> = [],  // Those of her plan, with the platforms that she last heard.
}

// She expects to be somewhere in the station `from` at `ready_at`.
pub fn Journey.new(from: Str, destination: Str, ready_at: Moment) -> Journey {
  walk = Walking { station: from, since: ready_at, is_forecast: true }
  Journey { destination, position: :walking(walk) }
}

pub fn Journey.situation(self, timetable: Timetable, profile: Profile, now: Moment) -> Situation {
  walker = Walker {
    pace: profile.pace_percent,
    min_minutes: profile.min_change_minutes,
    step_free: profile.step_free,
  }

  Situation {
    position: @position.as_reported(timetable),
    destination: @destination,
    walker,
    now,
    last_plan: @plan,
  }
}

// Her situation as it bears on the plan that she was last given.
pub fn Journey.following(self, timetable: Timetable, profile: Profile, now: Moment) -> Situation {
  Situation {
    ..@situation(timetable, profile, now),
    is_following: true,
    told_changes: @told_changes,
  }
}

// Returns none if she can no longer follow the plan that she was last given.
pub fn Journey.workable_plan(
  self,
  timetable: Timetable,
  profile: Profile,
  now: Moment,
) -> Itinerary? {
  itinerary.check(timetable, @following(timetable, profile, now), @plan)
}
