// The routes for trains' timetables.
import error
import json { Json }
import server/http { Request, Response, SignedIn, Staff }
import server/verbs { Verbs }
import ./running
import ./state { database }
import ./station { Id, Name, Platform }
import ./train { Section, SectionName, Stop, Train }

pub fn add_routes(edit router: http.Router<Text>) {
  router.read("GET /trains/:id", show)
  router.with(http.Options { max_body: 1 << 20 }, group => group.write("PUT /trains/:id", save))
  router.write("DELETE /trains/:id", remove)
  router.read("GET /stations/:id/departures", list_departures)
}

// The last year leaves room for any delay in a date that can still be written.
const start_of_9999 = Moment.from_seconds(253_370_764_800)

pub type Minute = Moment
  where it == it.round_down(1m) and Moment.epoch() <= it < start_of_9999,
    "must be a whole minute in the years 1970 to 9998"

// If only one of the times is given, it stands for both.
data NewStop {
  station: Id,
  platform: Platform,
  arrival: Minute?,
  departure: Minute?,
  may_board: Bool = true,
  may_alight: Bool = true,
}

type NewStops = List<NewStop> where 2 <= it.size <= 200
data NewSection { name: SectionName, stops: NewStops }

type NewSections = List<NewSection> where 1 <= it.size <= 8
data NewTrain is Json { name: Name, sections: NewSections, clear_reports: Bool = false }

fn NewStop.to_stop(self) -> Stop {
  arrival = @arrival else @departure else fail error.bad_request("a stop needs a time")
  departure = @departure else arrival
  Stop {
    station: @station,
    platform: @platform,
    planned_platform: @platform,
    planned_arrival: arrival,
    planned_departure: departure,
    arrival,
    departure,
    may_board: @may_board,
    may_alight: @may_alight,
  }
}

fn NewSection.to_section(self) -> Section {
  stops = @stops.map(stop => stop.to_stop())
  error.check(train.runs_forward(stops), "a section's times can't go backward")
  error.check(are_distinct(stops.map(stop => stop.station)), "a section calls at a station twice")
  Section { name: @name, stops }
}

fn NewTrain.to_train(self) -> Train {
  error.check(are_distinct(@sections.map(section => section.name)), "two sections share a name")
  Train { name: @name, sections: @sections.map(section => section.to_section()) }
}

fn are_distinct(names: [Text]) -> Bool { Set.of(names).size == names.size }

fn show(_: SignedIn<Text>, id: Id) -> Train {
  error.found(database.state().timetable.trains.get(id))
}

fn save(staff: Staff<Text>, request: Request, id: Id, new: NewTrain) -> Response {
  run = new.to_train()
  database.write(request, staff, (state, _) => {
    error.check(state.timetable.has_stations_of(run), "the train calls at an unknown station")
    saved = match state.timetable.trains.get(id) {
      some(earlier) if not new.clear_reports => sent_again(run, earlier)
      else => run
    }

    state.timetable.trains.put(id, saved)
    http.empty(204)
  })
}

fn sent_again(run: Train, earlier: Train) -> Train {
  running.with_earlier_reports(run, earlier) catch _ {
    fail error.conflict(
      "a train with reports can't gain a section or a station, and a section with reports has to keep its name, stations and times, unless you send clear_reports",
      code: "has_reports",
    )
  }
}

fn remove(staff: Staff<Text>, request: Request, id: Id) -> Response {
  database.write(request, staff, (state, _) => {
    if not state.timetable.trains.has(id) { fail error.not_found() }
    state.timetable.trains.remove(id)
    http.empty(204)
  })
}

data Departure { train: Text, name: Text, section: Text, platform: Text, time: Moment, to: Text }
data Departures is Json { departures: List<Departure> }

// Lists the last hour too, so that a traveler can find the train that she has already boarded.
fn list_departures(_: SignedIn<Text>, request: Request, id: Id) -> Departures {
  now = Clock.now()
  database.read(request, state => {
    if not state.timetable.stations.has(id) { fail error.not_found() }
    var departures = List<Departure>()
    for offset in -1..=1 {
      hour = now.round_down(1h) + 1h * offset
      for train_id in state.timetable.trains_in_hour(hour) {
        run = state.timetable.train(train_id)
        for section in run.sections {
          at = section.find_stop(id) else continue
          last = section.stops.find_last_where(later => later.lets_off()) else continue
          stop = section.stops[at]
          if at >= last or not stop.lets_on() or stop.departure.round_down(1h) != hour { continue }
          departures.push(Departure {
            train: train_id,
            name: run.name,
            section: section.name,
            platform: stop.platform,
            time: stop.departure,
            to: section.stops[last].station,
          })
        }
      }
    }

    departures.retain(departure => now - 1h <= departure.time <= now + 1h)
    Departures { departures: departures.sorted_by(departure => departure.time) }
  })
}
