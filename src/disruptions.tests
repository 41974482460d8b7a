// Drawn journeys on which things go wrong. trouble.tests draws what staff report, passenger.tests
// draws what she does, and judge.tests judges every reply that she gets.
import ./passenger
import ./sample
import ./tally { Event, LiftEvent }
import ./trouble
import ./world { World, stations }

fn travel(seed: u64, has_lifts: Bool = false) -> World {
  var world = World(seed, has_lifts), due = world.seen.now
  unrest = world.rng.between(2, 6)
  for _ in 0..60 {
    if world.rng.chance(0.7) { due = world.ask().instruction.details?.time else due }

    if world.rng.chance(0.15) { trouble.move_her_train_late(edit world) }
    if world.rng.chance(0.3) { trouble.move_the_train_she_left(edit world) }
    if world.rng.chance(0.1) { trouble.cancel_her_connection_late(edit world) }
    if world.rng.chance(0.1) { trouble.cut_her_run_short(edit world) }
    if has_lifts and world.rng.chance(0.3) { trouble.break_a_lift_on_her_way(edit world) }

    // Most steps end close to the time of her instruction, where seconds count.
    now = world.seen.now + 1s * world.rng.below(50)
    world.seen.now = if world.rng.chance(0.4) {
      max(now, due + 1s * world.rng.between(-150, 90))
    } else {
      now
    }

    for _ in 0..world.rng.below(unrest) { trouble.disrupt(edit world) }
    if world.rng.chance(0.2) { passenger.come_in(edit world) }
    if world.rng.chance(0.6) { passenger.act(edit world) }
    if world.seen.place is :done {
      expect world.trip.position == :arrived(world.seen.now)
      world.tally.events.add(:arrived)
      break
    }
  }

  world
}

test "whatever goes wrong, each reply has the plan, fallbacks and instruction that the rules ask for" (
  seed: u64,
) {
  set_time_limit(120s)
  _ = travel(seed)
}

test "the drawn journeys run into every kind of trouble" {
  set_time_limit(120s)
  journeys = List.filled_by(100, seed => travel(u64(seed)).tally.events)
  expect Event.all.filter(event => journeys.count(events => events.has(event)) < 3) == []
}

test "each reply is as the rules ask if she travels step-free, and lifts break down" (seed: u64) {
  set_time_limit(120s)
  _ = travel(seed, has_lifts: true)
}

// The journeys above mostly end where a train does, so she can seldom ride past her destination.
fn lose_lifts(seed: u64) -> Set<LiftEvent> {
  var world = World(seed, has_lifts: true)
  start = copy world
  for destination in stations[1..] {
    world = World { ..copy start, rng: world.rng, tally: world.tally }
    world.seen.destination = destination
    world.trip.destination = destination
    _ = world.ask()
    for _ in 0..3 {
      trouble.break_a_lift_on_her_way(edit world)
      _ = world.ask()
    }
  }

  world.tally.lift_events
}

test "wherever she's going, she gets the right plan as the lifts on her way break" (seed: u64) {
  set_time_limit(120s)
  _ = lose_lifts(seed)
}

test "the drawn step-free journeys run into every kind of trouble with lifts" {
  set_time_limit(120s)
  journeys = List.filled_by(50, seed => travel(u64(seed), has_lifts: true).tally.lift_events)
    + List.filled_by(20, seed => lose_lifts(u64(seed)))
  expect LiftEvent.all.filter(event => journeys.count(events => events.has(event)) < 3) == []
}

// The journeys above seldom lose a ride far down the line, where a fallback has most to keep.
test "whichever ride is canceled, she gets the right plan in its place" (seed: u64) {
  set_time_limit(120s)
  start = World(seed, has_lifts: false)
  for destination in stations[1..] {
    var world = copy start
    world.seen.destination = destination
    world.trip.destination = destination
    _ = world.ask()
    for leg in world.seen.plan {
      var broken = copy world
      sample.report(edit broken.railway, leg.train, leg.to, :cancels(true, false))
      _ = broken.ask()
    }
  }
}
