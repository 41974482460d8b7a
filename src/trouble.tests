// What goes wrong on a drawn journey. Staff report delays, platforms, cancellations, walking times,
// lifts and extra trains, often just when it matters.
import ./drawn
import ./lifts
import ./model
import ./observer { station_of, stops_from }
import ./running { Report }
import ./sample
import ./train { Stop }
import ./world { World, stations, trains }

// Most reports are about a stop of her plan or of a fallback.
pub fn disrupt(edit world: World) {
  legs = world.seen.plan + world.seen.plan + world.seen.fallbacks.flat_map(((_, onward)) => onward)
  var id = "T{world.rng.below(trains)}", station = drawn.pick(edit world.rng, stations)
  if world.rng.chance(0.8) and world.rng.choice(legs) is some(leg) {
    id = leg.train
    station = if world.rng.chance(0.5) { leg.from } else { leg.to }
  }

  if world.has_lifts and world.rng.chance(0.4) {
    return report_lift(
      edit world,
      station,
      drawn.pick(edit world.rng, drawn.lift_ids),
      world.rng.chance(0.8),
    )
  }

  report: Report = match world.rng.below(23) {
    0..=3 => :arrives_late(world.rng.below(4) * world.rng.below(7))
    4..=7 => :leaves_late(world.rng.below(4) * world.rng.below(7))
    8..=13 => :moves_to(drawn.pick(edit world.rng, drawn.platforms))
    14..=16 => :cancels(world.rng.chance(0.7), world.rng.chance(0.3))
    17 => return world.change_profile()
    18..=20 => return add_extra_train(edit world, station)
    else => {
      var place = station_of(world.railway, station)
      place.walk_seconds = world.rng.between(1, 240)
      return world.railway.stations.put(station, place)
    }
  }

  run = world.railway.trains.get(id) else panic("it exists")
  section: Text? = if world.rng.chance(0.2) { "A" } else { none }
  reported = running.with_report(run, station, section, report, world.seen.now) catch _ { return }
  world.railway.trains.put(id, reported)
}

fn report_lift(edit world: World, station: Str, lift: Str, is_working: Bool) {
  worked = world.seen.arrival_by(world.railway, world.seen.plan, is_following: true) is not none
  reported = lifts.with_report(station_of(world.railway, station), lift, is_working) else return
  world.railway.stations.put(station, reported)
  if worked and world.seen.arrival_by(world.railway, world.seen.plan, is_following: true) is none {
    is_here = world.seen.place is :on_foot(walk) and walk.station == station
    world.tally.lift_events.add(
      if is_here { :lift_broke_as_she_walked } else { :plan_lost_to_a_lift }
    )
  }
}

// It serves a platform where she's to board, or her last one. Then a train may come back to her
// destination from the stop after it.
pub fn break_a_lift_on_her_way(edit world: World) {
  is_last = world.rng.chance(0.6)
  leg = copy (if is_last { world.seen.plan.last() } else { world.rng.choice(world.seen.plan) })
    else return
  station = if is_last { leg.to } else { leg.from }
  stops = stops_from(world.railway, leg.train, leg.section, station)
  stop = stops.first() else return
  way = model.way(station_of(world.railway, station), world.seen.walker, none, stop.platform)
  report_lift(edit world, station, way?.first()?.lift else return, is_working: false)

  if station == world.seen.destination and stops.get(1) is some(next) {
    place = station_of(world.railway, station)
    platform = drawn.platforms.first_where(
      other => model.has_way_out(place, world.seen.walker, other)
    ) else return
    calls = "A={next.station} {next.platform} 10:00, {station} {platform} 10:00"
    add_train(edit world, calls, next.arrival + 1m * world.rng.between(2, 6))
  }
}

// Her next train moves when she has just enough time for the new walk, or a few seconds too little.
pub fn move_her_train_late(edit world: World) {
  (railway, is_aboard) = (copy world.railway, world.seen.place is :on_train(_))
  next = world.seen.plan.get(if is_aboard { 1 } else { 0 }) else return
  stop = stops_from(railway, next.train, next.section, next.from).first() else return
  from = if world.seen.place is :on_train(seat) {
    stops_from(railway, seat.train, seat.section, next.from).first()?.platform else return
  } else {
    stop.platform
  }

  to = drawn.pick(edit world.rng, drawn.platforms)
  walk = model.change_time(station_of(railway, next.from), world.seen.walker, from, to)
  time = stop.departure - walk + 1s * world.rng.between(-20, 59)
  if time < world.seen.now { return }
  world.seen.now = time
  sample.report(edit world.railway, next.train, next.from, :moves_to(to))
  _ = world.ask()
}

// Her connection is canceled, and she next asks about when her own train is due to leave there.
pub fn cancel_her_connection_late(edit world: World) {
  :on_train(seat) = copy world.seen.place else return
  next = copy world.seen.plan.get(1) else return
  stop = stops_from(world.railway, seat.train, seat.section, next.from).first() else return
  world.seen.now = max(world.seen.now, stop.departure + 1s * world.rng.between(-5, 65))
  sample.report(edit world.railway, next.train, next.from, :cancels(true, false))
  _ = world.ask()
}

// Staff report the platform of the train that she has already left.
pub fn move_the_train_she_left(edit world: World) {
  :on_foot(walk) = copy world.seen.place else return
  seat = walk.left else return
  to = drawn.pick(edit world.rng, drawn.platforms)
  sample.report(edit world.railway, seat.train, walk.station, :moves_to(to))
}

// The rest of her section's run is canceled about when it's due to leave a stop.
pub fn cut_her_run_short(edit world: World) {
  :on_train(seat) = copy world.seen.place else return
  stops = stops_from(world.railway, seat.train, seat.section, seat.boarded_at)
  at = stops.find_where(stop => stop.departure + 1m > world.seen.now) else return
  next = stops.get(at + 1) else return
  gone = stops[at].departure + 1m
  world.seen.now = max(world.seen.now, gone + 1s * world.rng.between(-2, 1))
  run = world.railway.trains.get(seat.train) else panic("it exists")
  cut = running.with_report(run, next.station, seat.section, :cancels(true, true), world.seen.now)
  world.railway.trains.put(seat.train, cut)
  if world.seen.now >= gone { world.tally.events.add(:canceled_too_late_to_hold) }

  world.seen.now += 1s * world.rng.below(180)
  exit = world.ask().plan.first()?.ride.value.to.station
  if exit == stops[at].station and world.seen.now >= gone {
    world.tally.events.add(:held_at_a_stop)
  }
}

// It reaches her destination a little before her plan does, so the gain is close to her threshold.
fn add_extra_train(edit world: World, from: Str) {
  promised = world.seen.arrival_by(world.railway, world.seen.plan, is_following: true) else return
  if from == world.seen.destination { return }
  time = promised.round_down(1m) - 1m * world.rng.below(5)
  add_train(edit world, "A={from} 1 10:00, {world.seen.destination} 1 10:00", time)
}

// It makes all of its calls at `time`.
fn add_train(edit world: World, calls: Str, time: Moment) {
  var run = sample.train_of("Extra", calls)
  run.sections[0].stops = run.sections[0].stops.map(stop => Stop {
    ..stop,
    planned_arrival: time,
    planned_departure: time,
    arrival: time,
    departure: time,
  })

  world.railway.trains.put("X{world.railway.trains.size()}", run)
}
