// What she does on a drawn journey. She sets off early or late, takes the wrong section, misses
// trains and confirms late. Each step goes to the real code and to the observer.
import ./drawn
import ./observer { stops_from }
import ./position { Aboard, Waiting }
import ./progress
import ./world { World }

// She acts on the plan that she last heard, more or less.
pub fn act(edit world: World) {
  (railway, now) = (world.railway, world.seen.now)
  leg = copy world.seen.plan.first() else return
  if world.seen.place is :on_train(seat) {
    stops = stops_from(railway, seat.train, seat.section, seat.boarded_at)
    var stop = stops.first_where(stop => stop.station == leg.to) else stops[stops.size - 1]
    if world.rng.chance(0.03) {
      stop = stops.last_where(passed => passed.arrival <= now) else stop
    }

    if now < stop.arrival and stop.station != seat.boarded_at { return }
    if now - stop.arrival > 1m { world.tally.events.add(:late_confirmation) }
    world.trip = progress.arrived(railway, world.trip, world.profile, stop.station, now)
    return world.seen.gets_off(seat, stop)
  }

  station = match world.seen.place {
    :on_foot(walk) => walk.station
    :on_platform(station, _) => station
    else => return
  }

  section = if world.rng.chance(0.25) {
    drawn.pick(edit world.rng, ["A", "B"])
  } else {
    leg.section
  }

  stop = stops_from(railway, leg.train, section, station).first() else return
  if now >= stop.departure + 2m {
    world.tally.events.add(:missed_train)
  } else if now >= stop.arrival {
    if section != leg.section { world.tally.events.add(:wrong_section) }
    seat = Aboard { train: leg.train, section, boarded_at: station }
    world.trip = progress.boarded(world.trip, seat)
    world.seen.boards(seat)
  } else if world.rng.chance(0.3) {
    platform = if world.rng.chance(0.8) {
      stop.platform
    } else {
      drawn.pick(edit world.rng, drawn.platforms)
    }

    world.trip = progress.reached_platform(
      railway,
      world.trip,
      world.profile,
      Waiting { station, platform },
      now,
    )
    world.seen.reaches(station, platform)
  }
}

// She says that she has come to the station where she's on foot, which she may have said before.
pub fn come_in(edit world: World) {
  :on_foot(walk) = copy world.seen.place else return
  if not world.seen.has_confirmed {
    world.tally.events.add(if world.seen.now < walk.since { :came_early } else { :came_late })
  }

  world.trip =
    progress.arrived(world.railway, world.trip, world.profile, walk.station, world.seen.now)
  world.seen.comes_in()
}
