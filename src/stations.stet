// The routes for stations, their walking times and their lifts.
import error
import json { Json }
import server/http { Request, Response, SignedIn, Staff }
import server/verbs { Verbs }
import ./lifts { Lift }
import ./state { database }
import ./station { Id, Station }

pub fn add_routes(edit router: http.Router<Text>) {
  router.read("GET /stations", list)
  router.read("GET /stations/:id", show)
  router.with(http.Options { max_body: 1 << 20 }, group => {
    // allow(mass-assignment): staff supply every field of a station.
    group.write("PUT /stations/:id", save)
  })

  router.read("GET /stations/:id/lifts", list_lifts)
  router.write("PUT /stations/:id/lifts/:lift", report_lift)
}

data Wanted is http.Query { from: Text = "" }
data Listed { id: Text, name: Text }
data Page is Json { stations: List<Listed>, next: Text? }

fn list(_: SignedIn<Text>, request: Request, wanted: Wanted) -> Page {
  database.read(request, state => {
    page = state.timetable.stations.all()
      .page(wanted.from, 200, (id, station) => { Listed { id, name: station.name } })

    Page { stations: page.items, next: page.next }
  })
}

fn show(_: SignedIn<Text>, id: Id) -> Station {
  error.found(database.state().timetable.stations.get(id))
}

fn save(staff: Staff<Text>, request: Request, id: Id, station: Station) -> Response {
  database.write(request, staff, (state, _) => {
    saved = match state.timetable.stations.get(id) {
      some(earlier) => lifts.with_earlier_reports(station, earlier)
        else fail error.conflict("a broken lift can't be left out", code: "has_reports")
      none => station
    }

    state.timetable.stations.put(id, saved)
    http.empty(204)
  })
}

data Lifts is Json { lifts: List<Lift> }

fn list_lifts(_: SignedIn<Text>, id: Id) -> Lifts {
  Lifts { lifts: lifts.list(error.found(database.state().timetable.stations.get(id))) }
}

data LiftReport is Json { is_working: Bool }

fn report_lift(
  staff: Staff<Text>,
  request: Request,
  id: Id,
  lift: Id,
  sent: LiftReport,
) -> Response {
  database.write(request, staff, (state, _) => {
    place = error.found(state.timetable.stations.get(id))
    state.timetable.stations.put(id, error.found(lifts.with_report(place, lift, sent.is_working)))
    http.empty(204)
  })
}
