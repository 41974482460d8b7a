// Finds the earliest arrival, and among those the one with the fewest rides. It goes through the
// departures once, in order of time, noting which trips she could be on and where she could get
// off.
import ./changes
import ./itinerary { Itinerary, Leg }
import ./network { Hop, Network }
import ./position { Aboard, Situation }
import ./rules
import ./station { Platform, Station }
import ./train { Stop }

// The way onto a trip that takes the fewest rides so far. `after` is a position in
// `Search.alightings`.
data Boarding { stop: Size, rides: Int, after: Size? }

// A way to get off a train, at the end of `leg`.
data Alighting { leg: Leg, platform: Platform, time: Moment, rides: Int, after: Size? }

// A station that she can get to, and the positions in `Search.alightings` of the ways there.
data Reached { place: Station, alightings: List<Size> = [] }

type Search {
  situation: Situation,
  boardings: List<Boarding?> = [],  // by trip
  alightings: List<Alighting> = [],
  reached: Map<Text, Reached> = Map(),
  best: Size? = none,
}

// Each of its changes is the easiest between those two sections. Returns none if the network has no
// way to her destination.
pub fn best_itinerary(edit trains: Network, situation: Situation) -> Itinerary? {
  claim identical(trains.timetable, (old trains).timetable)
  claim if result is some(plan) {
    plan.situation == situation and rules.is_as_reported(trains.timetable, plan)
  }

  legs = try propose(edit trains, situation)
  fastest = itinerary.check(trains.timetable, situation, legs)
    else panic("the search proposed a plan that she can't follow")
  eased = changes.easiest(trains.timetable, fastest)
  if eased == legs { return fastest }
  itinerary.check(trains.timetable, situation, eased)
    else panic("a change was moved to where she can't make it")
}

fn propose(edit trains: Network, situation: Situation) -> List<Leg>? {
  var search = Search { situation }
  match situation.position {
    :aboard(seat) => search.add_own_alightings(trains, seat)
    :walking(walk) => search.reached[walk.station] = Reached {
      place: trains.timetable.station(walk.station),
    }
    :waiting(wait) => search.reached[wait.station] = Reached {
      place: trains.timetable.station(wait.station),
    }
    :arrived(_) => return none
  }

  for hour in max(trains.hour_of(situation.now), 0)..network.hours_ahead {
    trains.load_through(hour)
    search.boardings.grow_to(trains.trips.size, none)
    for hop in trains.hops_by_hour[hour] {
      if search.best is some(best) and search.alightings[best].time < hop.departure {
        return search.legs_to(best)
      }

      search.follow(trains, hop)
    }
  }

  search.legs_to(try search.best)
}

// Staff may have removed her train, or changed it so that it no longer has her section or her stop.
// Then she can get off nowhere, until she says where she is.
fn Search.add_own_alightings(edit self, trains: Network, seat: Aboard) {
  run = trains.timetable.trains.get(seat.train) else return
  section = run.section(seat.section) else return
  boarded = section.find_stop(seat.boarded_at) else return
  for at, stop in section.stops {
    time = @situation.step_off_time(section, boarded, at) else continue
    leg = seat.leg_to(stop.station)
    @add_alighting(trains, Alighting { leg, platform: stop.platform, time, rides: 1, after: none })
  }
}

fn Search.follow(edit self, trains: Network, hop: Hop) {
  trip = trains.trips[hop.trip]
  stops = trip.section.stops
  if stops[hop.stop].lets_on() { @try_boarding(hop, stops[hop.stop]) }

  boarding = @boardings[hop.trip] else return
  next = stops[hop.stop + 1]
  if not next.lets_off() or @has_alighting_as_good(next, boarding.rides) { return }
  leg = Leg {
    train: trip.train,
    section: trip.section.name,
    from: stops[boarding.stop].station,
    to: next.station,
  }

  @add_alighting(trains, Alighting {
    leg,
    platform: next.platform,
    time: next.arrival,
    rides: boarding.rides,
    after: boarding.after,
  })
}

fn Search.try_boarding(edit self, hop: Hop, stop: Stop) {
  here = @reached.get(stop.station) else return
  edit boarding = @boardings[hop.trip]
  if boarding?.rides != 1 and @situation.can_catch(here.place, stop) {
    boarding = Boarding { stop: hop.stop, rides: 1, after: none }
  }

  for index in here.alightings {
    off = @alightings[index]
    if boarding is some(known) and known.rides <= off.rides + 1 { continue }
    if @situation.walker.can_walk(
      here.place, off.platform, stop.platform, off.time, stop.departure,
    ) {
      boarding = Boarding { stop: hop.stop, rides: off.rides + 1, after: index }
    }
  }
}

// Alightings on different platforms aren't compared, since the later one may have the shorter walk.
fn Search.has_alighting_as_good(self, stop: Stop, rides: Int) -> Bool {
  here = @reached.get(stop.station) else return false
  here.alightings.any(index => {
    off = @alightings[index]
    off.time <= stop.arrival and off.rides <= rides and off.platform == stop.platform
  })
}

fn Search.add_alighting(edit self, trains: Network, take off: Alighting) {
  (index, id) = (@alightings.size, off.leg.to)
  edit here = @reached.get_or_insert_by(id, () => Reached { place: trains.timetable.station(id) })

  // She never changes at her destination, so a platform there is no use unless she can leave it.
  is_destination = id == @situation.destination
  if is_destination and not @situation.walker.can_leave(here.place, off.platform) { return }

  here.alightings.push(index)
  is_better = if @best is some(best) {
    (off.time, off.rides) < (@alightings[best].time, @alightings[best].rides)
  } else {
    true
  }

  if is_destination and is_better { @best = index }
  @alightings.push(off)
}

fn Search.legs_to(self, last: Size) -> List<Leg> {
  var legs = List<Leg>(), next: Size? = last
  while next is some(index) {
    legs.push(@alightings[index].leg)
    next = @alightings[index].after
  }

  legs.reversed()
}
