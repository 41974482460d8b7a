// Drawn journeys on which things go wrong. Staff report delays, platforms, cancellations, walking
// times, lifts and extra trains, and she sets off early or late, takes the wrong section, misses
// trains and confirms late. An observer judges every reply that she gets.
import random
import ./arrival
import ./drawn
import ./journey { Journey }
import ./judge { Answer }
import ./lifts
import ./model
import ./observer { Seen, Walk, station_of, stops_from }
import ./position { Aboard, Waiting }
import ./progress
import ./replies { Advice }
import ./revision
import ./running { Report }
import ./sample
import ./tally { Event, LiftEvent, Tally }
import ./timetable { Timetable }
import ./train { Stop }
import ./traveler { Profile }
import ./walking { Walker }
import ./wording

type World {
  rng: random.Rng,
  railway: Timetable,
  trip: Journey,
  profile: Profile,
  seen: Seen,
  has_lifts: Bool,  // If so, she mostly travels step-free.
  tally: Tally = Tally {},
}

const stations: List<Text> = ["a", "b", "c", "d", "e", "f", "g", "h", "i", "j", "k", "l"]
const trains = 24

fn World.new(seed: u64, has_lifts: Bool) -> World {
  var rng = random.new(seed)
  var timetable = drawn.random_railway(edit rng, stations, trains)
  if has_lifts { drawn.add_accesses(edit rng, edit timetable) }
  now = sample.at("09:20")
  ready_at = now + 1m * rng.below(3) * rng.below(10)
  place = observer.Place.on_foot(Walk { station: "a", near: [], to: none, since: ready_at })
  walker = Walker { pace: 100, min_minutes: 2, step_free: has_lifts }
  var seen = Seen { destination: "b", place, walker, now }

  // The journey with the most changes has the most to go wrong.
  seen.destination = stations[1..5].max_by(
    destination => Seen { ..seen, destination }.best(timetable)?.1 else 0
  ) else "b"
  trip = Journey("a", seen.destination, ready_at)
  var world = World { rng, railway: timetable, trip, profile: Profile {}, seen, has_lifts }
  world.change_profile()
  world
}

fn World.change_profile(edit self) {
  @profile = Profile {
    pace_percent: @rng.between(50, 150),
    min_change_minutes: @rng.below(4),
    threshold_minutes: @rng.choice([0, 2, 3, 10]) else 0,
    step_free: @has_lifts and @rng.chance(0.8),
  }

  @seen.threshold = 1m * @profile.threshold_minutes
  @seen.walker = Walker {
    pace: @profile.pace_percent,
    min_minutes: @profile.min_change_minutes,
    step_free: @profile.step_free,
  }
}

// Most reports are about a stop of her plan or of a fallback.
fn World.disrupt(edit self) {
  legs = @seen.plan + @seen.plan + @seen.fallbacks.flat_map(((_, onward)) => onward)
  var id = "T{@rng.below(trains)}", station = drawn.pick(edit @rng, stations)
  if @rng.chance(0.8) and @rng.choice(legs) is some(leg) {
    id = leg.train
    station = if @rng.chance(0.5) { leg.from } else { leg.to }
  }

  if @has_lifts and @rng.chance(0.4) {
    return @report_lift(station, drawn.pick(edit @rng, drawn.lift_ids), @rng.chance(0.8))
  }

  report: Report = match @rng.below(23) {
    0..=3 => :arrives_late(@rng.below(4) * @rng.below(7))
    4..=7 => :leaves_late(@rng.below(4) * @rng.below(7))
    8..=13 => :moves_to(drawn.pick(edit @rng, drawn.platforms))
    14..=16 => :cancels(@rng.chance(0.7), @rng.chance(0.3))
    17 => return @change_profile()
    18..=20 => return @add_extra_train(station)
    else => {
      var place = station_of(@railway, station)
      place.walk_seconds = @rng.between(1, 240)
      return @railway.stations.put(station, place)
    }
  }

  run = @railway.trains.get(id) else panic("it exists")
  section: Text? = if @rng.chance(0.2) { "A" } else { none }
  reported = running.with_report(run, station, section, report, @seen.now) catch _ { return }
  @railway.trains.put(id, reported)
}

fn World.report_lift(edit self, station: Str, lift: Str, is_working: Bool) {
  worked = @seen.arrival_by(@railway, @seen.plan, is_following: true) is not none
  reported = lifts.with_report(station_of(@railway, station), lift, is_working) else return
  @railway.stations.put(station, reported)
  if worked and @seen.arrival_by(@railway, @seen.plan, is_following: true) is none {
    is_here = @seen.place is :on_foot(walk) and walk.station == station
    @tally.lift_events.add(if is_here { :lift_broke_as_she_walked } else { :plan_lost_to_a_lift })
  }
}

// It serves a platform where she's to board, or her last one. Then a train may come back to her
// destination from the stop after it.
fn World.break_a_lift_on_her_way(edit self) {
  is_last = @rng.chance(0.6)
  leg = copy (if is_last { @seen.plan.last() } else { @rng.choice(@seen.plan) }) else return
  station = if is_last { leg.to } else { leg.from }
  stops = stops_from(@railway, leg.train, leg.section, station)
  stop = stops.first() else return
  way = model.way(station_of(@railway, station), @seen.walker, none, stop.platform)
  @report_lift(station, way?.first()?.lift else return, is_working: false)

  if station == @seen.destination and stops.get(1) is some(next) {
    place = station_of(@railway, station)
    platform = drawn.platforms.first_where(other => model.has_way_out(place, @seen.walker, other))
      else return
    calls = "A={next.station} {next.platform} 10:00, {station} {platform} 10:00"
    @add_train(calls, next.arrival + 1m * @rng.between(2, 6))
  }
}

// Her next train moves when she has just enough time for the new walk, or a few seconds too little.
fn World.move_her_train_late(edit self) {
  (railway, is_aboard) = (copy @railway, @seen.place is :on_train(_))
  next = @seen.plan.get(if is_aboard { 1 } else { 0 }) else return
  stop = stops_from(railway, next.train, next.section, next.from).first() else return
  from = if @seen.place is :on_train(seat) {
    stops_from(railway, seat.train, seat.section, next.from).first()?.platform else return
  } else {
    stop.platform
  }

  to = drawn.pick(edit @rng, drawn.platforms)
  walk = model.change_time(station_of(railway, next.from), @seen.walker, from, to)
  time = stop.departure - walk + 1s * @rng.between(-20, 59)
  if time < @seen.now { return }
  @seen.now = time
  sample.report(edit @railway, next.train, next.from, :moves_to(to))
  _ = @ask()
}

// Her connection is canceled, and she next asks about when her own train is due to leave there.
fn World.cancel_her_connection_late(edit self) {
  :on_train(seat) = copy @seen.place else return
  next = copy @seen.plan.get(1) else return
  stop = stops_from(@railway, seat.train, seat.section, next.from).first() else return
  @seen.now = max(@seen.now, stop.departure + 1s * @rng.between(-5, 65))
  sample.report(edit @railway, next.train, next.from, :cancels(true, false))
  _ = @ask()
}

// Staff report the platform of the train that she has already left.
fn World.move_the_train_she_left(edit self) {
  :on_foot(walk) = copy @seen.place else return
  seat = walk.left else return
  to = drawn.pick(edit @rng, drawn.platforms)
  sample.report(edit @railway, seat.train, walk.station, :moves_to(to))
}

// The rest of her section's run is canceled about when it's due to leave a stop.
fn World.cut_her_run_short(edit self) {
  :on_train(seat) = copy @seen.place else return
  stops = stops_from(@railway, seat.train, seat.section, seat.boarded_at)
  at = stops.find_where(stop => stop.departure + 1m > @seen.now) else return
  next = stops.get(at + 1) else return
  gone = stops[at].departure + 1m
  @seen.now = max(@seen.now, gone + 1s * @rng.between(-2, 1))
  run = @railway.trains.get(seat.train) else panic("it exists")
  cut = running.with_report(run, next.station, seat.section, :cancels(true, true), @seen.now)
  @railway.trains.put(seat.train, cut)
  if @seen.now >= gone { @tally.events.add(:canceled_too_late_to_hold) }

  @seen.now += 1s * @rng.below(180)
  exit = @ask().plan.first()?.ride.value.to.station
  if exit == stops[at].station and @seen.now >= gone { @tally.events.add(:held_at_a_stop) }
}

// It reaches her destination a little before her plan does, so the gain is close to her threshold.
fn World.add_extra_train(edit self, from: Str) {
  promised = @seen.arrival_by(@railway, @seen.plan, is_following: true) else return
  if from == @seen.destination { return }
  time = promised.round_down(1m) - 1m * @rng.below(5)
  @add_train("A={from} 1 10:00, {@seen.destination} 1 10:00", time)
}

// It makes all of its calls at `time`.
fn World.add_train(edit self, calls: Str, time: Moment) {
  var run = sample.train_of("Extra", calls)
  run.sections[0].stops = run.sections[0].stops.map(stop => Stop {
    ..stop,
    planned_arrival: time,
    planned_departure: time,
    arrival: time,
    departure: time,
  })

  @railway.trains.put("X{@railway.trains.size()}", run)
}

// She asks the real planner, and her relative looks before and after.
fn World.ask(edit self) -> Advice {
  now = @seen.now
  revised = revision.revise(@railway, @trip, @profile, now)
  answer = Answer {
    advice: replies.advice(@railway, revised, "en", wording.english()),
    saved_before: @trip,
    saved_after: revised.journey,
    estimate_before: arrival.expected(@railway, @trip, @profile, now).expected_arrival,
    estimate_after: arrival.expected(@railway, revised.journey, @profile, now).expected_arrival,
  }

  judge.expect_right_answer(@railway, edit @seen, answer, edit @tally)
  @trip = revised.journey
  answer.advice
}

// She acts on the plan that she last heard, more or less.
fn World.act(edit self) {
  (railway, now) = (@railway, @seen.now)
  leg = copy @seen.plan.first() else return
  if @seen.place is :on_train(seat) {
    stops = stops_from(railway, seat.train, seat.section, seat.boarded_at)
    var stop = stops.first_where(stop => stop.station == leg.to) else stops[stops.size - 1]
    if @rng.chance(0.03) {
      stop = stops.last_where(passed => passed.arrival <= now) else stop
    }

    if now < stop.arrival and stop.station != seat.boarded_at { return }
    if now - stop.arrival > 1m { @tally.events.add(:late_confirmation) }
    @trip = progress.arrived(railway, @trip, @profile, stop.station, now)
    return @seen.gets_off(seat, stop)
  }

  station = match @seen.place {
    :on_foot(walk) => walk.station
    :on_platform(station, _) => station
    else => return
  }

  section = if @rng.chance(0.25) { drawn.pick(edit @rng, ["A", "B"]) } else { leg.section }
  stop = stops_from(railway, leg.train, section, station).first() else return
  if now >= stop.departure + 2m {
    @tally.events.add(:missed_train)
  } else if now >= stop.arrival {
    if section != leg.section { @tally.events.add(:wrong_section) }
    seat = Aboard { train: leg.train, section, boarded_at: station }
    @trip = progress.boarded(@trip, seat)
    @seen.boards(seat)
  } else if @rng.chance(0.3) {
    platform = if @rng.chance(0.8) { stop.platform } else { drawn.pick(edit @rng, drawn.platforms) }
    @trip = progress.reached_platform(railway, @trip, @profile, Waiting { station, platform }, now)
    @seen.reaches(station, platform)
  }
}

// She says that she has come to the station where she's on foot, which she may have said before.
fn World.come_in(edit self) {
  :on_foot(walk) = copy @seen.place else return
  if not @seen.has_confirmed {
    @tally.events.add(if @seen.now < walk.since { :came_early } else { :came_late })
  }

  @trip = progress.arrived(@railway, @trip, @profile, walk.station, @seen.now)
  @seen.comes_in()
}

fn travel(seed: u64, has_lifts: Bool = false) -> World {
  var world = World(seed, has_lifts), due = world.seen.now
  unrest = world.rng.between(2, 6)
  for _ in 0..60 {
    if world.rng.chance(0.7) { due = world.ask().instruction.details?.time else due }

    if world.rng.chance(0.15) { world.move_her_train_late() }
    if world.rng.chance(0.3) { world.move_the_train_she_left() }
    if world.rng.chance(0.1) { world.cancel_her_connection_late() }
    if world.rng.chance(0.1) { world.cut_her_run_short() }
    if has_lifts and world.rng.chance(0.3) { world.break_a_lift_on_her_way() }

    // Most steps end close to the time of her instruction, where seconds count.
    now = world.seen.now + 1s * world.rng.below(50)
    world.seen.now = if world.rng.chance(0.4) {
      max(now, due + 1s * world.rng.between(-150, 90))
    } else {
      now
    }

    for _ in 0..world.rng.below(unrest) { world.disrupt() }
    if world.rng.chance(0.2) { world.come_in() }
    if world.rng.chance(0.6) { world.act() }
    if world.seen.place is :done {
      expect world.trip.position == :arrived(world.seen.now)
      world.tally.events.add(:arrived)
      break
    }
  }

  world
}

test "whatever goes wrong, each reply has the plan, fallbacks and instruction that the rules ask for" (
  seed: u64,
) {
  set_time_limit(120s)
  _ = travel(seed)
}

test "the drawn journeys run into every kind of trouble" {
  set_time_limit(120s)
  journeys = List.filled_by(100, seed => travel(u64(seed)).tally.events)
  expect Event.all.filter(event => journeys.count(events => events.has(event)) < 3) == []
}

test "each reply is as the rules ask if she travels step-free, and lifts break down" (seed: u64) {
  set_time_limit(120s)
  _ = travel(seed, has_lifts: true)
}

// The journeys above mostly end where a train does, so she can seldom ride past her destination.
fn lose_lifts(seed: u64) -> Set<LiftEvent> {
  var world = World(seed, has_lifts: true)
  start = copy world
  for destination in stations[1..] {
    world = World { ..copy start, rng: world.rng, tally: world.tally }
    world.seen.destination = destination
    world.trip.destination = destination
    _ = world.ask()
    for _ in 0..3 {
      world.break_a_lift_on_her_way()
      _ = world.ask()
    }
  }

  world.tally.lift_events
}

test "wherever she's going, she gets the right plan as the lifts on her way break" (seed: u64) {
  set_time_limit(120s)
  _ = lose_lifts(seed)
}

test "the drawn step-free journeys run into every kind of trouble with lifts" {
  set_time_limit(120s)
  journeys = List.filled_by(50, seed => travel(u64(seed), has_lifts: true).tally.lift_events)
    + List.filled_by(20, seed => lose_lifts(u64(seed)))
  expect LiftEvent.all.filter(event => journeys.count(events => events.has(event)) < 3) == []
}

// The journeys above seldom lose a ride far down the line, where a fallback has most to keep.
test "whichever ride is canceled, she gets the right plan in its place" (seed: u64) {
  set_time_limit(120s)
  start = World(seed, has_lifts: false)
  for destination in stations[1..] {
    var world = copy start
    world.seen.destination = destination
    world.trip.destination = destination
    _ = world.ask()
    for leg in world.seen.plan {
      var broken = copy world
      sample.report(edit broken.railway, leg.train, leg.to, :cancels(true, false))
      _ = broken.ask()
    }
  }
}
