// The timetable as a list of departures in order of time. It's read an hour at a time, as searches
// reach that far, so a short journey doesn't pay for the whole day.
import ./timetable { Timetable }
import ./train { Section }

// The hour that it starts in, and a whole day after that.
pub const hours_ahead = 25

// One section's run.
pub data Trip { train: Text, section: Section }

// A trip's move from one of its stops to the next.
pub data Hop { departure: Moment, trip: Size, stop: Size }

pub type Network {
  pub readonly timetable: read Timetable,
  pub readonly trips: List<Trip> = [],
  // An hour's hops are complete and in order once `load_through` has been given that hour.
  pub readonly hops_by_hour: List<List<Hop>>,
  first_hour: Moment,
  hours_loaded: Size = 0,
  loaded_trains: Set<Text> = Set(),
}

pub fn Network.new(timetable: Timetable, start: Moment) -> Network {
  Network {
    timetable,
    hops_by_hour: List.filled(hours_ahead, List<Hop>()),
    first_hour: start.round_down(1h),
  }
}

// Which of `hops_by_hour` a time falls in. It's out of range for one that the network doesn't
// cover.
pub fn Network.hour_of(self, time: Moment) -> Int {
  (time - @first_hour).micros().floor_div(1h.micros())
}

pub fn Network.load_through(edit self, hour: Size) {
  while @hours_loaded <= hour {
    for id in @timetable.trains_in_hour(@first_hour + 1h * @hours_loaded) {
      if not @loaded_trains.has(id) { @add_train(id) }
    }

    // The sort is stable, so a trip's hops stay in order even if they're in the same minute.
    @hops_by_hour[@hours_loaded].sort_by_int(hop => hop.departure.micros())
    @hours_loaded += 1
  }
}

fn Network.add_train(edit self, id: Str) {
  @loaded_trains.add(id)
  var run = @timetable.train(id)
  for section in take run.sections {
    for stop in 0..section.stops.size - 1 {
      departure = section.stops[stop].departure
      hour = @hour_of(departure)
      if 0 <= hour < hours_ahead {
        @hops_by_hour[hour].push(Hop { departure, trip: @trips.size, stop })
      }
    }

    @trips.push(Trip { train: id, section })
  }
}
