// What a drawn journey has run into. disruptions.tests makes sure that they meet all of it.

pub type Event =
  | kept_despite_a_gain
  | replaced_for_a_gain
  | mended_by_a_fallback
  | fallback_was_beaten
  | broke_without_a_fallback
  | no_route
  | exit_as_planned
  | exit_at_the_last_stop
  | aboard_with_no_exit
  | held_at_a_stop
  | canceled_too_late_to_hold
  | kept_by_an_allowance
  | replanned_as_her_train_leaves
  | seconds_short_on_foot
  | seconds_short_aboard
  | came_early
  | came_late
  | wrong_section
  | missed_train
  | late_confirmation
  | moved_after_she_got_off
  | arrived

// For journeys with lifts.
pub type LiftEvent =
  | plan_lost_to_a_lift
  | lift_broke_as_she_walked
  | only_with_stairs
  | rides_past_her_destination
  | two_lifts
  | exit_moved_by_stairs

pub data Tally { events: Set<Event> = Set(), lift_events: Set<LiftEvent> = Set() }
