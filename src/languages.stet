// The routes for instruction templates, and the choice of a language.
import error
import server/http { Request, Response, SignedIn, Staff }
import server/verbs { Verbs }
import ./state { database, State }
import ./traveler { Language }
import ./wording { Templates }

pub fn add_routes(edit router: http.Router<Text>) {
  router.read("GET /templates/:language", show)

  // allow(mass-assignment): staff supply every template.
  router.write("PUT /templates/:language", save)
}

// Tries a tag such as "de-ch", then "de", and then English. Returns the language that it found too.
pub fn closest(state: State, wanted: Str) -> (Text, Templates) {
  for language in [wanted, wanted.cut('-').0, "en"] {
    if state.templates.get(language) is some(templates) { return (language, templates) }
  }

  ("en", wording.english())
}

fn show(_: SignedIn<Text>, language: Language) -> Templates {
  (found, templates) = closest(database.state(), language)
  if found != language { fail error.not_found() }
  templates
}

fn save(
  staff: Staff<Text>,
  request: Request,
  language: Language,
  templates: Templates,
) -> Response {
  database.write(request, staff, (state, _) => {
    state.templates.put(language, templates)
    http.empty(204)
  })
}
