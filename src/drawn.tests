// Railways that are drawn at random.
import random
import ./sample
import ./station { Access, Station, Walk }
import ./timetable { Timetable }
import ./train { Section, Stop, Train }

pub const platforms: List<Text> = ["1", "2", "3"]

pub fn pick(edit rng: random.Rng, names: [Text]) -> Text { names[rng.below(names.size)] }

fn random_stops(edit rng: random.Rng, stations: [Text], start: Moment) -> List<Stop> {
  var stops = List<Stop>(), time = start
  for station in stations {
    arrival = time + 1m * rng.below(10)
    time = arrival + 1m * rng.below(5)
    platform = pick(edit rng, platforms)
    stops.push(Stop {
      station,
      platform,
      planned_platform: platform,
      planned_arrival: arrival,
      planned_departure: time,
      arrival,
      departure: time,
      may_board: rng.chance(0.9),
      may_alight: rng.chance(0.9),
      is_canceled: rng.chance(0.05),
    })
  }

  stops
}

// Each train divides at its second stop. They run across the turn of an hour.
pub fn random_railway(edit rng: random.Rng, ids: [Text], trains: Int = 10) -> Timetable {
  var railway = Timetable {}
  for id in ids {
    walks: List<Walk> = [("1", "2"), ("2", "1"), ("3", "1")].map(((from, to)) => Walk {
      from,
      to,
      seconds: rng.between(1, 900),
    })

    railway.stations.put(id, Station { name: id, walk_seconds: rng.between(1, 150), walks })
  }

  for number in 0..trains {
    var route = copy ids
    rng.shuffle(edit route)
    trunk = random_stops(
      edit rng,
      route[..2],
      sample.at("09:30") + 1m * rng.below(40 + 2 * (trains - 10)),
    )
    var sections = List<Section>()
    for (name, branch) in [("A", route[2..4]), ("B", route[4..5])] {
      sections.push(Section {
        name,
        stops: trunk + random_stops(edit rng, branch, trunk[1].departure),
      })
    }

    railway.trains.put("T{number}", Train { name: "T", sections })
  }

  railway
}

// Each train runs some way along one line, in either direction, so most pairs share several stops.
pub fn random_line(edit rng: random.Rng, ids: [Text], trains: Int) -> Timetable {
  var railway = random_railway(edit rng, ids, trains: 0)
  for number in 0..trains {
    first = rng.below(ids.size - 4)
    var route = copy ids[first..first + 5]
    if rng.chance(0.3) { route.reverse() }
    stops = random_stops(edit rng, route, sample.at("09:30") + 1m * (10 * first + rng.below(30)))
    railway.trains.put("T{number}", Train { name: "T", sections: [Section { name: "A", stops }] })
  }

  railway
}

pub const lift_ids: List<Text> = ["K", "L", "M"]

// Accesses often tie, share a lift or leave a platform out, and some of their lifts are broken.
pub fn add_accesses(edit rng: random.Rng, edit railway: Timetable) {
  for (id, place) in railway.stations.all().to_list() {
    var accesses = List<Access>()
    for _ in 0..rng.between(2, 7) {
      var joined = copy platforms
      rng.shuffle(edit joined)
      accesses.push(Access {
        platforms: if rng.chance(0.2) { [joined[0], joined[1]] } else { [joined[0]] },
        extra_seconds: 30 * rng.below(4),
        lift: if rng.chance(0.75) { pick(edit rng, lift_ids) } else { none },
      })
    }

    broken_lifts = accesses.filter_map(access => access.lift).filter(_ => rng.chance(0.1))
    railway.stations.put(id, Station { ..place, accesses: Frozen.of(accesses), broken_lifts })
  }
}
