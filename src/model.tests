// A slow planner that tries every sequence of rides. It's written from the rules in NOTES.md, and
// calls none of the real planner's code.
import random
import ./instruction
import ./journey { Journey }
import ./network { Network }
import ./position { Aboard, Situation }
import ./progress
import ./revision
import ./sample
import ./search
import ./station { Access, Station, Walk }
import ./timetable { Timetable }
import ./train { Section, Stop, Train }
import ./traveler { Profile }
import ./walking { Walker }

// When she arrives, and after how many rides.
pub type Outcome = (Moment, Int)

pub const platforms: List<Text> = ["1", "2", "3"]

pub fn better(a: Outcome?, b: Outcome?) -> Outcome? {
  if a is some(first) and b is some(second) and second < first { b } else { a else b }
}

fn staff_seconds(place: Station, from: Str, to: Str) -> Int {
  listed = place.walks.first_where(walk => walk.from == from and walk.to == to)
    else place.walks.first_where(walk => walk.from == to and walk.to == from)
  listed?.seconds else place.walk_seconds
}

// Those that work, in the order in which she prefers them.
fn accesses_to(place: Station, platform: Str) -> List<Access> {
  place.accesses
    .filter(access => access.platforms.any(listed => listed == platform))
    .filter(access => not place.broken_lifts.any(broken => access.lift == broken))
    .sorted_by(access => access.extra_seconds * 2 + if access.lift is none { 0 } else { 1 })
}

// The accesses that she takes, if she has a way. She's in the hall if `from` is none.
pub fn way(place: Station, walker: Walker, from: Str?, to: Str) -> List<Access>? {
  if not walker.step_free or from == to { return [] }
  start = from else return [try accesses_to(place, to).first()]
  for access in place.accesses {
    if [start, to].all(end => access.platforms.any(listed => listed == end)) { return [] }
  }

  [try accesses_to(place, start).first(), try accesses_to(place, to).first()]
}

// A walk with no way takes longer than any railway here runs.
pub fn change_time(place: Station, walker: Walker, from: Str?, to: Str) -> Duration {
  accesses = way(place, walker, from, to) else return 1_000h
  var seconds = staff_seconds(place, from else "the hall", to)
  if from is none {
    for start in platforms { seconds = max(seconds, staff_seconds(place, start, to)) }
  }

  seconds += accesses.sum(access => access.extra_seconds)
  var minutes = Int(walker.min_minutes)
  while minutes * 6_000 < seconds * walker.pace { minutes += 1 }

  1m * minutes
}

pub fn has_way_out(place: Station, walker: Walker, platform: Str) -> Bool {
  not walker.step_free or not accesses_to(place, platform).is_empty()
}

// She has just got off a train on this platform, unless she has taken none yet.
pub fn onward(
  railway: Timetable,
  her: Situation,
  id: Str,
  platform: Str,
  so_far: Outcome,
) -> Outcome? {
  place = railway.stations.get(id) else panic("it exists")
  if id == her.destination {
    return if has_way_out(place, her.walker, platform) { so_far } else { none }
  }

  (time, rides) = so_far
  var best: Outcome? = none
  for run in railway.trains.all().values() {
    for section in run.sections {
      for at, stop in section.stops {
        if stop.station != id or not stop.may_board or stop.is_canceled { continue }
        is_there = rides == 0 and stop.platform == platform
        needed = if is_there { 0s } else { change_time(place, her.walker, platform, stop.platform) }
        if time + needed > stop.departure { continue }
        for end in section.stops[at + 1..] {
          if end.is_canceled or not end.may_alight { continue }
          best =
            better(best, onward(railway, her, end.station, end.platform, (end.arrival, rides + 1)))
        }
      }
    }
  }

  best
}

// Whether a section has left `stop` by now. It stays there if it had nowhere left to go in its
// minute.
pub fn has_left(stop: Stop, later: [Stop], now: Moment) -> Bool {
  could_go_on = later.any(next => {
    not next.is_canceled or (next.canceled_at else stop.departure).round_down(1m) > stop.departure
  })

  could_go_on and stop.departure < now
}

// In the `planned` stations her train is there for all of the minute in which it leaves.
pub fn from_aboard(
  railway: Timetable,
  her: Situation,
  stops: [Stop],
  planned: [Text] = [],
) -> Outcome? {
  var best: Outcome? = none
  for at, stop in stops {
    clock = if planned.has(stop.station) { her.now.round_down(1m) } else { her.now }
    if has_left(stop, stops[at + 1..], clock) { continue }
    if at > 0 and (stop.is_canceled or not stop.may_alight) { continue }
    off = if at == 0 { her.now } else { max(her.now, stop.arrival) }
    best = better(best, onward(railway, her, stop.station, stop.platform, (off, 1)))
  }

  best
}

pub fn pick(edit rng: random.Rng, names: [Text]) -> Text { names[rng.below(names.size)] }

fn random_stops(edit rng: random.Rng, stations: [Text], start: Moment) -> List<Stop> {
  var stops = List<Stop>(), time = start
  for station in stations {
    arrival = time + 1m * rng.below(10)
    time = arrival + 1m * rng.below(5)
    platform = pick(edit rng, platforms)
    stops.push(Stop {
      station,
      platform,
      planned_platform: platform,
      planned_arrival: arrival,
      planned_departure: time,
      arrival,
      departure: time,
      may_board: rng.chance(0.9),
      may_alight: rng.chance(0.9),
      is_canceled: rng.chance(0.05),
    })
  }

  stops
}

// Each train divides at its second stop. They run across the turn of an hour.
pub fn random_railway(edit rng: random.Rng, ids: [Text], trains: Int = 10) -> Timetable {
  var railway = Timetable {}
  for id in ids {
    walks: List<Walk> = [("1", "2"), ("2", "1"), ("3", "1")].map(((from, to)) => Walk {
      from,
      to,
      seconds: rng.between(1, 900),
    })

    railway.stations.put(id, Station { name: id, walk_seconds: rng.between(1, 150), walks })
  }

  for number in 0..trains {
    var route = copy ids
    rng.shuffle(edit route)
    trunk = random_stops(
      edit rng,
      route[..2],
      sample.at("09:30") + 1m * rng.below(40 + 2 * (trains - 10)),
    )
    var sections = List<Section>()
    for (name, branch) in [("A", route[2..4]), ("B", route[4..5])] {
      sections.push(Section {
        name,
        stops: trunk + random_stops(edit rng, branch, trunk[1].departure),
      })
    }

    railway.trains.put("T{number}", Train { name: "T", sections })
  }

  railway
}

// Each train runs some way along one line, in either direction, so most pairs share several stops.
pub fn random_line(edit rng: random.Rng, ids: [Text], trains: Int) -> Timetable {
  var railway = random_railway(edit rng, ids, trains: 0)
  for number in 0..trains {
    first = rng.below(ids.size - 4)
    var route = copy ids[first..first + 5]
    if rng.chance(0.3) { route.reverse() }
    stops = random_stops(edit rng, route, sample.at("09:30") + 1m * (10 * first + rng.below(30)))
    railway.trains.put("T{number}", Train { name: "T", sections: [Section { name: "A", stops }] })
  }

  railway
}

pub const lift_ids: List<Text> = ["K", "L", "M"]

// Accesses often tie, share a lift or leave a platform out, and some of their lifts are broken.
pub fn add_accesses(edit rng: random.Rng, edit railway: Timetable) {
  for (id, place) in railway.stations.all().to_list() {
    var accesses = List<Access>()
    for _ in 0..rng.between(2, 7) {
      var joined = copy platforms
      rng.shuffle(edit joined)
      accesses.push(Access {
        platforms: if rng.chance(0.2) { [joined[0], joined[1]] } else { [joined[0]] },
        extra_seconds: 30 * rng.below(4),
        lift: if rng.chance(0.75) { pick(edit rng, lift_ids) } else { none },
      })
    }

    broken_lifts = accesses.filter_map(access => access.lift).filter(_ => rng.chance(0.1))
    railway.stations.put(id, Station { ..place, accesses: Frozen.of(accesses), broken_lifts })
  }
}

// Few railways have a change that only a later train onto a nearer platform makes, so try many.
test "the search finds the best of all the plans that she could follow" (seed: u64) {
  var rng = random.new(seed)
  for _ in 0..8 { compare_on_a_railway(edit rng, step_free: false) }
}

test "so it does if she travels step-free" (seed: u64) {
  var rng = random.new(seed)
  for _ in 0..8 { compare_on_a_railway(edit rng, step_free: true) }
}

fn compare_on_a_railway(edit rng: random.Rng, step_free: Bool) {
  ids: List<Text> = ["a", "b", "c", "d", "e", "f", "g", "h"]
  var railway = random_railway(edit rng, ids)
  add_accesses(edit rng, edit railway)
  for destination in ids[1..] {
    walker = Walker { pace: rng.between(50, 200), min_minutes: rng.below(4), step_free }
    (now, platform) = (sample.at("09:25") + 20s * rng.below(120), pick(edit rng, platforms))
    var her = Situation { position: sample.waiting("a", platform), destination, walker, now }
    expect found(railway, her) == onward(railway, her, "a", platform, (now, 0))

    id = "T{rng.below(10)}"
    run = railway.trains.get(id) else panic("it exists")
    section = run.sections[rng.below(2)]
    stops = section.stops[rng.below(2)..]
    her.position = sample.aboard(id, section.name, stops[0].station)
    expect found(railway, her) == from_aboard(railway, her, stops)
  }
}

fn found(railway: Timetable, her: Situation) -> Outcome? {
  var trains = Network(railway, her.now)
  plan = try search.best_itinerary(edit trains, her)
  (plan.arrival(), plan.rides.size)
}

// She asks twice a minute, and does just what she's told, at the time that she's told.
fn expect_to_arrive_as_promised(railway: Timetable, profile: Profile, from: Str, to: Str) {
  var now = sample.at("09:20")
  var trip = Journey(from, to, now)
  var promised = revision.revise(railway, trip, profile, now).itinerary?.arrival() else return
  var plans = 1
  while trip.position is not :arrived(_) {
    revised = revision.revise(railway, trip, profile, now)
    trip = revised.journey

    // Boarding puts her on another platform, from which a better train may be within reach.
    if trip.plan_number > plans {
      sooner = revised.itinerary?.arrival() else panic("a new plan has an arrival")
      expect trip.plan[0].from == trip.plan[0].to
      expect promised - sooner > 1m * profile.threshold_minutes
      promised = sooner
      plans += 1
    }

    expect trip.plan_number == plans and now <= promised
    (next, leg) = (instruction.next(railway, revised), trip.plan[0])
    if next.details is some(details) and now < details.time {
      now += 30s
    } else if next.kind is :go_to_platform {
      seat = Aboard { train: leg.train, section: leg.section, boarded_at: next.station }
      trip = progress.boarded(trip, seat)
    } else {
      off = if leg.from == leg.to { instruction.Kind.get_off_early } else { :get_off }
      expect next.kind == off or next.kind is :change_coaches
      trip = progress.arrived(railway, trip, profile, next.station, now)
    }
  }

  expect trip.position == :arrived(promised)
}

test "if nothing is reported, following the instructions gets her there as promised" (seed: u64) {
  var rng = random.new(seed)
  ids: List<Text> = ["a", "b", "c", "d", "e", "f", "g", "h"]
  var railway = random_railway(edit rng, ids)
  profile = Profile { pace_percent: rng.between(50, 200), min_change_minutes: rng.below(4) }
  destination = pick(edit rng, ids[1..])
  expect_to_arrive_as_promised(railway, profile, "a", destination)

  add_accesses(edit rng, edit railway)
  expect_to_arrive_as_promised(railway, Profile { ..profile, step_free: true }, "a", destination)
}

// Her only way is through "a", where she hasn't time to walk from one train to the other.
test "so it does if she has to ride out and back to reach her platform" (seed: u64) {
  var rng = random.new(seed)
  var railway = random_railway(edit rng, ["a", "b", "c", "d", "e"], 20)
  for id in ["home", "away"] {
    railway.stations.put(id, Station { name: id, walk_seconds: 60 })
  }

  far = Walk { from: "west", to: "east", seconds: 3_600 }
  railway.stations.put("a", Station { name: "a", walk_seconds: rng.between(1, 150), walks: [far] })
  railway.trains.put("in", sample.train_of("in", "A=home 1 09:25, a west 09:{rng.between(35, 59)}"))
  railway.trains.put("on", sample.train_of("on", "A=a east 10:{rng.between(15, 34)}, away 1 11:00"))
  profile = Profile { pace_percent: rng.between(100, 200), min_change_minutes: rng.below(4) }
  expect_to_arrive_as_promised(railway, profile, "home", "away")
}
