// The railway as staff have described it. Anyone who is signed in may read all of it.
import server/store
import ./station { Station }
import ./train { Stop, Train }

data TrainIndexes { hour: store.Index<Moment> }

// A train is found by the start of each hour in which it leaves a stop.
TrainIndexes is store.Indexes<Text, Train> {
  fn add_keys(edit self, _id: Text, train: Train) {
    for section in train.sections {
      for stop in section.stops { @hour.add(stop.departure.round_down(1h)) }
    }
  }
}

pub type Timetable {
  pub stations: store.Table<Text, Station> = store.Table(),
  pub trains: store.Table<Text, Train, store.InMemory, TrainIndexes> = store.Table(),
}

pub Timetable is store.Tables

// The ids of the trains that leave any stop in the hour that starts at `hour`.
pub fn Timetable.trains_in_hour(self, hour: Moment) -> List<Text> {
  @trains.all_with_key(it => it.hour, hour).keys()
}

// For an id that `trains_in_hour` returned.
pub fn Timetable.train(self, id: Str) -> Train {
  @trains.get(id) else panic("an index lists only rows that exist")
}

pub fn Timetable.has_stations_of(self, train: Train) -> Bool {
  train.sections.all(section => section.stops.all(stop => @stations.has(stop.station)))
}

// For an id that was checked when it was saved.
pub fn Timetable.station(self, id: Str) -> Station {
  @stations.get(id) else panic("a station is never removed")
}

pub fn Timetable.stop(self, train: Str, section_name: Str, station: Str) -> Stop? {
  run = try @trains.get(train)
  section = try run.section(section_name)
  section.stops[try section.find_stop(station)]
}
