// Judges each reply that she gets, by what the observer has seen. This calls none of the real code.
import ./journey { Journey }
import ./model
import ./observer { Seen, legs_of, station_of, stops_from }
import ./replies { Advice, Call, RideReply }
import ./tally { Tally }
import ./timetable { Timetable }
import ./walking { Walker }

// What she's sent when she asks, with her saved journey and her relative's estimate on either side.
pub data Answer {
  advice: Advice,
  saved_before: Journey,
  saved_after: Journey,
  estimate_before: Moment?,
  estimate_after: Moment?,
}

// The observer hears the answer too.
pub fn expect_right_answer(railway: Timetable, edit seen: Seen, answer: Answer, edit tally: Tally) {
  advice = answer.advice
  if seen.checks_her_platform(railway) { tally.events.add(:moved_after_she_got_off) }
  expect_right_plan(railway, seen, answer, edit tally)
  expect_right_fallbacks(railway, seen, advice)
  expect_right_instruction(seen, advice)
  expect_right_exit(railway, seen, answer, edit tally)
  seen.hears(advice)
  expect_right_stairs(railway, seen, advice, edit tally)
  note_lifts(railway, seen, advice, edit tally)
}

// She keeps a plan that works, or else its fallback, unless the best one gains enough.
fn expect_right_plan(railway: Timetable, seen: Seen, answer: Answer, edit tally: Tally) {
  advice = answer.advice
  rides = advice.plan.map(planned => planned.ride.value)
  expect_as_reported(railway, seen, rides)

  (legs, best) = (legs_of(rides), seen.best(railway))
  kept = seen.arrival_by(railway, seen.plan, is_following: true)
  to_beat = if kept is none { seen.mended(railway) else [] } else { seen.plan }
  promised = kept else seen.arrival_by(railway, to_beat)
  if promised is some(time) and time - (best?.0 else time) <= seen.threshold {
    expect (legs, advice.expected_arrival) == (to_beat, time)
    if kept is none { tally.events.add(:mended_by_a_fallback) }
    if kept is not none and (best?.0 else time) < time { tally.events.add(:kept_despite_a_gain) }
    if seen.arrival_by(railway, legs) is none { tally.events.add(:kept_by_an_allowance) }
  } else if best is some((time, count)) {
    expect (advice.expected_arrival, legs.size) == (time, count)
    expect seen.arrival_by(railway, legs) == time
    seen.expect_easiest_changes(railway, legs)
    if kept is not none { tally.events.add(:replaced_for_a_gain) }
    if kept is none and promised is not none { tally.events.add(:fallback_was_beaten) }
    if promised is none and not seen.plan.is_empty() { tally.events.add(:broke_without_a_fallback) }
  } else {
    expect legs.is_empty() and advice.instruction.kind is :no_route
    tally.events.add(:no_route)
  }

  a_moment_ago = Seen { ..seen, now: seen.now.round_down(1m) }
  if kept is none and a_moment_ago.arrival_by(railway, seen.plan, is_following: true) is not none {
    tally.events.add(
      if seen.place is :on_train(_) { :seconds_short_aboard } else { :seconds_short_on_foot }
    )
  }

  is_new = not legs.is_empty() and legs != seen.plan
  expect advice.plan_number == answer.saved_before.plan_number + if is_new { 1 } else { 0 }
  if is_new { expect not seen.could_skip_a_ride(railway, legs) }
  if is_new and Seen { ..seen, plan: [] }.arrival_by(railway, legs) is none {
    tally.events.add(:replanned_as_her_train_leaves)
  }

  expect answer.estimate_before == (kept else advice.expected_arrival)
}

// A train that she could miss has the best fallback that there is.
fn expect_right_fallbacks(railway: Timetable, seen: Seen, advice: Advice) {
  for at, planned in advice.plan {
    if at == 0 and seen.place is :on_train(_) {
      expect planned.fallback is none
      continue
    }

    missed = planned.ride.value.from
    late = Seen {
      ..seen,
      place: :on_platform(missed.station, missed.platform),
      now: missed.time + 1m,
    }

    expect planned.fallback.map(onward => (onward.expected_arrival, onward.rides.size))
      == late.best(railway)
    onward = planned.fallback else continue
    expect late.arrival_by(railway, legs_of(onward.rides)) == onward.expected_arrival
    late.expect_easiest_changes(railway, legs_of(onward.rides))
    expect_as_reported(railway, late, onward.rides)
  }
}

fn expect_right_instruction(seen: Seen, advice: Advice) {
  said = advice.instruction
  ride = advice.plan.first()?.ride.value else return
  details = said.details else panic("a plan's instruction has details")
  call = if seen.place is :on_train(_) { ride.to } else { ride.from }
  expect (said.station, details.platform, details.time) == (call.station, call.platform, call.time)
  expect details.section
    == if said.kind is :change_coaches { advice.plan[1].ride.value.section } else { ride.section }
  match seen.place {
    :on_train(_) => expect said.kind is :stay_aboard | :get_off | :get_off_early | :change_coaches
    :on_platform(_, platform) if platform == call.platform => expect said.kind is :board
    else => expect said.kind is :go_to_platform
  }
}

// With no route she's told where to get off, and that changes nothing else.
fn expect_right_exit(railway: Timetable, seen: Seen, answer: Answer, edit tally: Tally) {
  (advice, now, text) = (answer.advice, seen.now, answer.advice.instruction.text)
  if not advice.plan.is_empty() {
    expect advice.exit is none
    return
  }

  (was, saved) = (answer.saved_before, answer.saved_after)
  expect (saved.plan, saved.fallbacks) == (was.plan, was.fallbacks)
  expect answer.estimate_after is none
  stops = seen.stops_to_exit(railway) else {
    expect advice.exit is none and text.ends_with("ask the staff.")
    if seen.place is :on_train(_) { tally.events.add(:aboard_with_no_exit) }
    return
  }

  (before, end, minute) = (stops[..stops.size - 1], stops[stops.size - 1], now.round_down(1m))
  time = if before.is_empty() { minute } else { max(end.arrival, minute) }
  expect advice.exit == Call { station: end.station, platform: end.platform, time }

  stays = time > now and before.any(stop => not stop.is_canceled and stop.departure >= minute)
  words = if stays { "Stay aboard until" } else { "Get off at" }
  expect text.contains("ask the staff. {words} {end.station}, at ")
  by_stairs = Seen { ..seen, walker: Walker { ..seen.walker, step_free: false } }
  if by_stairs.stops_to_exit(railway) != stops { tally.lift_events.add(:exit_moved_by_stairs) }
  is_planned = seen.plan.first()?.to == end.station
  tally.events.add(if is_planned { :exit_as_planned } else { :exit_at_the_last_stop })
}

// She has heard this already, so with no route she's on her way to no platform.
fn expect_right_stairs(railway: Timetable, seen: Seen, advice: Advice, edit tally: Tally) {
  by_stairs = Seen { ..seen, walker: Walker { ..seen.walker, step_free: false } }
  arrival = if advice.plan.is_empty() { by_stairs.best(railway)?.0 } else { none }
  expect advice.arrival_with_stairs == arrival
  expect advice.instruction.text.starts_with("No step-free way") == (arrival is not none)
  if arrival is not none { tally.lift_events.add(:only_with_stairs) }
}

fn note_lifts(railway: Timetable, seen: Seen, advice: Advice, edit tally: Tally) {
  for planned in advice.plan {
    ride = planned.ride.value
    if ride.lifts.size == 2 { tally.lift_events.add(:two_lifts) }
    stops = stops_from(railway, ride.train, ride.section, ride.from.station)
    passed = stops[..stops.find_where(stop => stop.station == ride.to.station) else 0]
    if passed.any(stop => stop.station == seen.destination and stop.lets_off())
        and seen.walker.step_free {
      tally.lift_events.add(:rides_past_her_destination)
    }
  }
}

// Each ride that she's sent has the platforms and times that staff last reported.
fn expect_as_reported(railway: Timetable, seen: Seen, rides: [RideReply]) {
  for at, ride in rides {
    stops = stops_from(railway, ride.train, ride.section, ride.from.station)
    end = stops.first_where(stop => stop.station == ride.to.station) else panic("it calls there")
    expect (ride.from.platform, ride.from.time) == (stops[0].platform, stops[0].departure)
    expect ride.to.platform == end.platform
    expect ride.to.time == end.arrival or (at == 0 and seen.place is :on_train(_))
    expect ride.lifts == lifts_to(railway, seen, rides, at)
    if at == 0 { continue }
    left = rides[at - 1].to
    needed = model.change_time(
      station_of(railway, left.station),
      seen.walker,
      left.platform,
      ride.from.platform,
    )
    change = ride.change else panic("a later ride has a change")
    expect 1m * change.required_minutes == needed and change.minutes >= change.required_minutes
  }
}

fn lifts_to(railway: Timetable, seen: Seen, rides: [RideReply], at: Size) -> List<Text> {
  from: Str? = match seen.place {
    _ if at > 0 => rides[at - 1].to.platform
    :on_platform(_, platform) => platform
    :on_foot(walk) => walk.near.first()
    :on_train(_) | :done => return []
  }

  to = rides[at].from
  way = model.way(station_of(railway, to.station), seen.walker, from, to.platform)
  (way else panic("she has no way to this ride")).filter_map(access => access.lift)
}
