// The routes for stations and their walking times.
import error
import json { Json }
import server/http { Request, Response, SignedIn, Staff }
import server/verbs { Verbs }
import ./state { database }
import ./station { Id, Station }

pub fn add_routes(edit router: http.Router<Text>) {
  router.read("GET /stations", list)
  router.read("GET /stations/:id", show)
  router.with(http.Options { max_body: 1 << 20 }, group => {
    // allow(mass-assignment): staff supply every field of a station.
    group.write("PUT /stations/:id", save)
  })
}

data Wanted is http.Query { from: Text = "" }
data Listed { id: Text, name: Text }
data Page is Json { stations: List<Listed>, next: Text? }

fn list(_: SignedIn<Text>, request: Request, wanted: Wanted) -> Page {
  database.read(request, state => {
    page = state.timetable.stations.all()
      .page(wanted.from, 200, (id, station) => { Listed { id, name: station.name } })

    Page { stations: page.items, next: page.next }
  })
}

fn show(_: SignedIn<Text>, id: Id) -> Station {
  error.found(database.state().timetable.stations.get(id))
}

fn save(staff: Staff<Text>, request: Request, id: Id, station: Station) -> Response {
  database.write(request, staff, (state, _) => {
    state.timetable.stations.put(id, station)
    http.empty(204)
  })
}
