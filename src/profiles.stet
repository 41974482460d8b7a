// The routes for a traveler's own settings.
import server/http { Request, Response, SignedIn }
import server/verbs { Verbs }
import ./access
import ./state { database }
import ./traveler { Profile }

pub fn add_routes(edit router: http.Router<Text>) {
  router.read("GET /profile", show)
  router.write("PATCH /profile", change)
}

fn show(caller: SignedIn<Text>) -> Profile {
  access.own_record(database.state(), access.viewer_for(caller)).profile
}

fn change(caller: SignedIn<Text>, request: Request, patch: http.Patch<Profile>) -> Response {
  database.write(request, caller, (state, tx) => {
    var own = access.own_record(state, access.writer_for(tx))
    own.profile = patch.applied_to(own.profile)
    state.save_traveler(tx, own)
    http.json_of(200, own.profile)
  })
}
