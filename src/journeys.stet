// The routes for a traveler's journey. She has one at a time.
import error
import json { Json }
import server/http { Request, Response, SignedIn }
import server/saved_state { Tx }
import server/verbs { Verbs }
import ./access { Viewer }
import ./journey { Journey }
import ./languages
import ./pace
import ./position { Aboard, Waiting }
import ./progress
import ./replies { Advice }
import ./revision
import ./state { database, State }
import ./station { Id, Platform }
import ./train { SectionName }
import ./traveler { Traveler }
import ./wording { Templates }

// For a route that may search the timetable. Crossing the country takes about 0.1 s, which is too
// close to the default limit.
pub const searching = http.Options { cpu: 2s }

pub fn add_routes(edit router: http.Router<Text>) {
  router.write("PUT /journey", begin)
  router.read("GET /journey", show)
  router.write("DELETE /journey", end)
  router.with(searching, group => group.write("POST /journey/instruction", instruct))
  router.write("POST /journey/boarding", confirm_boarding)
  router.write("POST /journey/arrival", confirm_arrival)
  router.write("POST /journey/platform", confirm_platform)
}

data NewJourney is Json { from: Id, to: Id, ready_at: Moment? }

fn begin(caller: SignedIn<Text>, request: Request, new: NewJourney) -> Response {
  error.check(new.from != new.to, "a journey has to lead to another station")
  database.write(request, caller, (state, tx) => {
    for id in [new.from, new.to] { check_station(state, id) }

    trip = Journey(new.from, new.to, max(new.ready_at else tx.now, tx.now))
    own = access.own_record(state, access.writer_for(tx))
    state.replace_journey(tx, own, trip)
    http.json_of(200, replies.whereabouts(trip))
  })
}

fn show(caller: SignedIn<Text>) -> replies.Whereabouts {
  own = access.own_record(database.state(), access.viewer_for(caller))
  replies.whereabouts(error.found(own.journey))
}

fn end(caller: SignedIn<Text>, request: Request) -> Response {
  database.write(request, caller, (state, tx) => {
    (own, _) = traveling(state, tx)
    state.replace_journey(tx, own, none)
    http.empty(204)
  })
}

// This is a write, since the plan that she's told of is the one that the next has to beat. The
// search runs before the change, so that it doesn't hold up other writers.
fn instruct(caller: SignedIn<Text>, request: Request) -> Response {
  now = Clock.now()
  (seen, proposed, reply) = database.read(request, state => {
    viewer = access.viewer_for(caller)
    (told, advice) = advise(state, viewer, now)
    (access.own_record(state, viewer), told, advice)
  })

  if seen.journey == proposed { return http.json_of(200, reply) }

  database.write(request, caller, (state, tx) => {
    own = access.own_record(state, access.writer_for(tx))
    if own == seen {
      state.save_traveler(tx, Traveler { ..own, journey: proposed })
      return http.json_of(200, reply)
    }

    // Another of her requests came in between.
    (told, advice) = advise(state, access.writer_for(tx), tx.now)
    state.save_traveler(tx, Traveler { ..own, journey: told })
    http.json_of(200, advice)
  })
}

// The journey to save, and what to send her. Fails with 404 if she has no journey.
fn advise(state: State, viewer: Viewer, now: Moment) -> (Journey, Advice) {
  (language, templates) =
    languages.closest(state, access.own_record(state, viewer).profile.language)
  advise_in(state, viewer, now, language, templates)
}

fn advise_in(
  state: State,
  viewer: Viewer,
  now: Moment,
  language: Str,
  templates: Templates,
) -> (Journey, Advice) {
  spec saved = access.own_record(state, viewer)

  // She's sent the revision of her own saved journey, by her own profile and the saved timetable.
  claim succeeds == (saved.journey is not none)
  claim if succeeds and saved.journey is some(trip) {
    revised = revision.revise(state.timetable, trip, saved.profile, now)
    result.0 == revised.journey
      and result.1.tells(state.timetable, revised, templates)
      and revised.is_for(state.timetable, trip, saved.profile, now)
  }

  own = access.own_record(state, viewer)
  revised = revision.revise(state.timetable, error.found(own.journey), own.profile, now)
  (revised.journey, replies.advice(state.timetable, revised, language, templates))
}

data Boarding is Json { train: Id, section: SectionName, station: Id }

fn confirm_boarding(caller: SignedIn<Text>, request: Request, sent: Boarding) -> Response {
  database.write(request, caller, (state, tx) => {
    (own, trip) = traveling(state, tx)
    if state.timetable.stop(sent.train, sent.section, sent.station) is none {
      fail error.bad_request("no such section calls there", code: "no_such_stop")
    }

    seat = Aboard { train: sent.train, section: sent.section, boarded_at: sent.station }
    save_progress(edit state, tx, own, progress.boarded(trip, seat))
  })
}

data Arrival is Json { station: Id }

fn confirm_arrival(caller: SignedIn<Text>, request: Request, sent: Arrival) -> Response {
  database.write(request, caller, (state, tx) => {
    (own, trip) = traveling(state, tx)
    check_station(state, sent.station)
    moved = progress.arrived(state.timetable, trip, own.profile, sent.station, tx.now)
    save_progress(edit state, tx, own, moved)
  })
}

data OnPlatform is Json { station: Id, platform: Platform }

fn confirm_platform(caller: SignedIn<Text>, request: Request, sent: OnPlatform) -> Response {
  database.write(request, caller, (state, tx) => {
    (own, trip) = traveling(state, tx)
    check_station(state, sent.station)
    wait = Waiting { station: sent.station, platform: sent.platform }
    moved = progress.reached_platform(state.timetable, trip, own.profile, wait, tx.now)
    save_progress(edit state, tx, own, moved)
  })
}

// The record and the journey of whoever a change is for. Fails with 404 if she has no journey.
fn traveling(state: State, tx: Tx) -> (Traveler, Journey) {
  own = access.own_record(state, access.writer_for(tx))
  (own, error.found(own.journey))
}

fn save_progress(edit state: State, tx: Tx, take own: Traveler, moved: Journey) -> Response {
  before = error.found(own.journey).situation(state.timetable, own.profile, tx.now)
  own.profile.pace_percent = pace.learn(state.timetable, before, moved.position)
  own.journey = moved
  state.save_traveler(tx, own)
  http.json_of(200, replies.whereabouts(moved))
}

fn check_station(state: State, id: Str) {
  error.check(state.timetable.stations.has(id), "there's no such station", code: "no_such_station")
}
