// A small railway for tests, and a short way to write its trains.
import time
import ./itinerary { Leg }
import ./position { Aboard, Position, Situation, Waiting }
import ./running { Report }
import ./station { Access, Accesses, Station, Walk }
import ./timetable { Timetable }
import ./train { Section, Stop, Train }
import ./walking { Pace, Walker }

// The day on which scenes run.
pub const date = "2027-03-01"

// A time of that day such as "10:04" or "10:04:30", as JSON has it. It's in UTC, and Swiss clocks
// are an hour ahead.
pub fn stamp(clock: Str) -> Text {
  seconds = if clock.size == 5 { ":00" } else { "" }
  "{date}T{clock}{seconds}.000Z"
}

pub fn at(clock: Str) -> Moment { time.parse(stamp(clock)) else panic("that isn't a time") }

// Reads a stop such as "bern 4 10:00 10:04". The departure may be left out.
fn stop_of(line: Str) -> Stop {
  words = line.words().list()
  (arrival, departure) = (at(words[2]), at(words[words.size - 1]))
  Stop {
    station: words[0],
    platform: words[1],
    planned_platform: words[1],
    planned_arrival: arrival,
    planned_departure: departure,
    arrival,
    departure,
  }
}

// Reads sections such as "A=bern 4 10:00, thun 1 10:20", with a semicolon between them.
pub fn train_of(name: Str, sections: Str) -> Train {
  Train {
    name,
    sections: sections.split(';').map(line => {
      (section, stops) = line.trim().cut('=')
      Section { name: section, stops: (stops else "").split(',').map(stop => stop_of(stop)) }
    }),
  }
}

// Any walk takes two minutes, apart from those listed in Bern.
pub fn with_trains(trains: [(Str, Str)]) -> Timetable {
  var railway = Timetable {}
  for name in ["Zurich", "Olten", "Bern", "Thun", "Spiez", "Brig", "Zweisimmen"] {
    walks: List<Walk> = if name == "Bern" {
      [Walk { from: "4", to: "9", seconds: 300 }]
    } else {
      []
    }

    railway.stations.put(name.lower_ascii(), Station { name, walk_seconds: 120, walks })
  }

  for (id, sections) in trains { put_train(edit railway, id, sections) }

  railway
}

// Any walk there takes two minutes, and it has only stairs.
pub fn add_station(edit timetable: Timetable, name: Str) {
  timetable.stations.put(name.lower_ascii(), Station { name, walk_seconds: 120 })
}

pub fn put_train(edit timetable: Timetable, id: Str, sections: Str) {
  timetable.trains.put(id, train_of(id, sections))
}

pub fn set_accesses(edit timetable: Timetable, id: Str, accesses: Str) {
  timetable.stations.put(id, Station { ..timetable.station(id), accesses: accesses_of(accesses) })
}

// IC1 meets RE1 in Bern with six minutes for a walk of five. RE1 and RE2 divide in Spiez. S1 is
// another way to Thun and Spiez, from Olten.
pub fn railway() -> Timetable {
  with_trains([
    ("IC1", "A=zurich 31 09:30, olten 7 10:00 10:02, bern 4 10:30"),
    ("S1", "A=olten 8 10:10, thun 2 11:10 11:11, spiez 2 11:20 11:21, zweisimmen 1 11:55"),
    (
      "RE1",
      "front=bern 9 10:36, thun 1 10:55 10:56, spiez 3 11:05 11:09, brig 1 12:00;"
        + "rear=bern 9 10:36, thun 1 10:55 10:56, spiez 3 11:05 11:12, zweisimmen 1 11:45",
    ),
    (
      "RE2",
      "front=bern 9 11:36, thun 1 11:55 11:56, spiez 3 12:05 12:09, brig 1 13:00;"
        + "rear=bern 9 11:36, thun 1 11:55 11:56, spiez 3 12:05 12:12, zweisimmen 1 12:45",
    ),
  ])
}

// A way from Zurich to Thun, with six minutes for the walk of five in Bern, and another an hour
// later.
pub fn hourly() -> Timetable {
  with_trains([
    ("IC10", "A=zurich 31 09:30, olten 7 10:00 10:02, bern 4 10:30"),
    ("IC11", "A=zurich 31 10:30, olten 7 11:00 11:02, bern 4 11:30"),
    ("RE10", "A=bern 9 10:36, thun 1 10:55"),
    ("RE11", "A=bern 9 11:36, thun 1 11:55"),
  ])
}

// From Zurich to Thun by lifts and ramps. Spiez has only stairs.
pub fn with_lifts() -> Timetable {
  var railway = with_trains([
    ("IC10", "A=zurich 31 09:30, olten 7 10:00 10:02, bern 4 10:30"),
    ("IR", "A=olten 8 10:04, thun 2 11:20"),
    ("RE10", "A=bern 9 10:36, thun 1 10:55"),
    ("S1", "A=bern 9 10:38, thun 1 11:02, spiez 1 11:12"),
    ("S2", "A=bern 9 10:45, thun 2 11:09"),
    ("R1", "A=thun 1 11:05, spiez 1 11:12"),
    ("R2", "A=spiez 1 11:15, thun 2 11:25"),
  ])
  for (id, accesses) in [
    ("zurich", "31 60 Z"),
    ("olten", "7+8 60 O"),
    ("bern", "4 60 B4, 9 60 B9, 9 240"),
    ("thun", "1 30 T1, 2 0"),
  ] {
    set_accesses(edit railway, id, accesses)
  }

  railway
}

// From Zurich to Thun, with five minutes in Bern. The walk there takes two, but eight from platform
// 12. Platform 4 needs the lift B4, and 12 and Fribourg have only stairs.
pub fn through_bern() -> Timetable {
  var railway = with_trains([
    ("IC", "A=zurich 31 09:30, olten 7 10:00 10:02, bern 4 10:30, fribourg 2 10:56"),
    ("RE", "A=bern 9 10:35, thun 1 10:59"),
    ("RE2", "A=bern 9 11:35, thun 1 11:59"),
  ])
  add_station(edit railway, "Fribourg")
  far = Walk { from: "12", to: "9", seconds: 480 }
  railway.stations.put("bern", Station { name: "Bern", walk_seconds: 120, walks: [far] })
  for (id, accesses) in [
    ("zurich", "31 0"),
    ("olten", "7 0"),
    ("bern", "4 0 B4, 9 0"),
    ("thun", "1 0"),
  ] {
    set_accesses(edit railway, id, accesses)
  }

  railway
}

// Reads accesses such as "7+8 60 O, 9 240": the platforms, the extra seconds and any lift.
pub fn accesses_of(text: Str) -> Frozen<Accesses> {
  accesses = text.split(',').map(access => {
    words = access.words().list()
    Access {
      platforms: words[0].split('+').map(platform => copy platform),
      extra_seconds: words[1].to_int() else panic("that isn't a number"),
      lift: words.get(2),
    }
  })

  Frozen.of(accesses)
}

pub fn report(edit timetable: Timetable, id: Str, station: Str, news: Report, now: Str = "09:00") {
  run = timetable.trains.get(id) else panic("there's no such train")
  timetable.trains.put(id, running.with_report(run, station, none, news, at(now)))
}

// Reads legs such as "IC1 A zurich bern, RE1 front bern brig".
pub fn legs(text: Str) -> List<Leg> {
  text.split(',').map(leg => {
    words = leg.words().list()
    Leg { train: words[0], section: words[1], from: words[2], to: words[3] }
  })
}

pub fn aboard(train: Str, section: Str, boarded_at: Str) -> Position {
  :aboard(Aboard { train, section, boarded_at })
}

pub fn waiting(station: Str, platform: Str) -> Position { :waiting(Waiting { station, platform }) }

pub fn situation(position: Position, now: Str, destination: Str, pace: Pace = 100) -> Situation {
  Situation { position, destination, walker: Walker { pace, min_minutes: 2 }, now: at(now) }
}
