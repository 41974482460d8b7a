// The set-up and the steps that the server's tests share. A scene starts just after 09:00.
import json { Json }
import server/scenarios { Reply, TestClient, anonymous, as_user, wait }
import ./main
import ./sample { at, stamp }
import ./timetable { Timetable }
import ./train { Train }
import ./wording

// Runs the real server, on a simulated network, disk and clock.
pub fn with_server(scene: fn()) {
  scenarios.run(main.main, settings: ["ADMIN_NAME=admin", "ADMIN_PASSWORD=admin password"], scene)
}

// This and the scenes below are given the admin, who has supplied the railway, and Ann.
pub fn on_railway(railway: Timetable, scene: fn(TestClient, TestClient)) {
  with_server(() => scene(supply(railway), sign_up("ann")))
}

// She has started her journey, and hasn't asked for an instruction yet.
pub fn in_zurich(
  railway: Timetable,
  destination: Str = "thun",
  profile: Str = `{}`,
  ready_at: Str? = none,
  scene: fn(TestClient, TestClient),
) {
  on_railway(railway, (admin, ann) => {
    expect ann.patch("/profile", profile).status() == 200
    start_journey(ann, "zurich", destination, ready_at)
    scene(admin, ann)
  })
}

// The plan from Zurich to Thun that she's first given, on this railway and with this profile.
pub data Route { railway: Timetable, profile: Text = `{}`, trains: Text, arrival: Text }

pub const step_free = `{"step_free":true}`

pub fn by_ic10() -> Route {
  Route { railway: sample.hourly(), trains: "IC10 RE10", arrival: "10:55" }
}

pub fn by_ic(profile: Str = `{}`) -> Route {
  Route { railway: sample.through_bern(), profile, trains: "IC RE", arrival: "10:59" }
}

pub fn by_lifts() -> Route {
  Route { railway: sample.with_lifts(), profile: step_free, trains: "IC10 S1", arrival: "11:02" }
}

// She boarded the route's first train at 09:30, and it's now 09:40.
pub fn under_way(route: Route, scene: fn(TestClient, TestClient)) {
  in_zurich(route.railway, profile: route.profile, (admin, ann) => {
    expect_first_plan(ann, route)
    wait_until("09:30")
    expect board(ann, route.trains.cut(' ').0, "A", "zurich").status() == 200
    expect_first_plan(ann, route)
    wait_until("09:40")
    scene(admin, ann)
  })
}

pub fn sign_up(name: Str) -> TestClient {
  as_user(name).with_login(anonymous().post("/join", "name={name}&password={name}+password", :form))
}

pub fn log_in(name: Str) -> TestClient {
  as_user(name)
    .with_login(anonymous().post("/login", "name={name}&password={name}+password", :form))
}

data SentStop { station: Text, platform: Text, arrival: Moment, departure: Moment }
data SentSection { name: Text, stops: List<SentStop> }
data SentTrain is Json { name: Text, sections: List<SentSection> }

pub fn train_json(run: Train) -> Text {
  sections = run.sections.map(section => SentSection {
    name: section.name,
    stops: section.stops.map(stop => SentStop {
      station: stop.station,
      platform: stop.platform,
      arrival: stop.arrival,
      departure: stop.departure,
    }),
  })

  json.encode(SentTrain { name: run.name, sections })
}

pub fn supply_railway() -> TestClient { supply(sample.railway()) }

// Returns the admin who supplied it.
fn supply(railway: Timetable) -> TestClient {
  admin = log_in("admin")
  for (id, place) in railway.stations.all().to_list() {
    expect admin.put("/stations/{id}", json.encode(place)).status() == 204
  }

  for (id, run) in railway.trains.all().to_list() {
    expect admin.put("/trains/{id}", train_json(run)).status() == 204
  }

  admin
}

// She expects to be in the station `from` at `ready_at`, or else is there now.
pub fn start_journey(ann: TestClient, from: Str, to: Str, ready_at: Str? = none) {
  var body = json.object().put("from", from).put("to", to)
  if ready_at is some(clock) { body = body.put("ready_at", stamp(clock)) }
  expect ann.put("/journey", body.finish()).status() == 200
}

pub fn ask(ann: TestClient) -> Reply { ann.post("/journey/instruction", "") }

pub fn hear(ann: TestClient) -> Text { ask(ann).text_at("instruction.text") }

pub fn pace_of(ann: TestClient) -> Int { ann.get("/profile").int_at("pace_percent") }

pub fn cancel(admin: TestClient, train: Str, station: Str, is_canceled: Bool = true) {
  body = json.object().put("station", station).put("onward", true).put("is_canceled", is_canceled)
  expect admin.post("/trains/{train}/cancellations", body.finish()).status() == 204
}

pub fn move(admin: TestClient, train: Str, station: Str, platform: Str) {
  body = json.object().put("station", station).put("platform", platform).finish()
  expect admin.post("/trains/{train}/platforms", body).status() == 204
}

pub fn delay(admin: TestClient, train: Str, station: Str, minutes: Int) {
  body = json.object().put("station", station).put("minutes", minutes).finish()
  expect admin.post("/trains/{train}/delays", body).status() == 204
}

pub fn report_lift(staff: TestClient, station: Str, lift: Str, is_working: Bool) -> Reply {
  body = json.object().put("is_working", is_working).finish()
  staff.put("/stations/{station}/lifts/{lift}", body)
}

pub fn break_lift(admin: TestClient, station: Str, lift: Str) {
  expect report_lift(admin, station, lift, false).status() == 204
}

pub fn repair_lift(admin: TestClient, station: Str, lift: Str) {
  expect report_lift(admin, station, lift, true).status() == 204
}

// A wait is in whole milliseconds, so without the extra one it could end just short.
pub fn wait_until(clock: Str) { wait(at(clock) - Clock.now() + 1ms) }

pub fn board(ann: TestClient, train: Str, section: Str, station: Str) -> Reply {
  body = json.object().put("train", train).put("section", section).put("station", station)
  ann.post("/journey/boarding", body.finish())
}

pub fn arrive(ann: TestClient, station: Str) -> Reply {
  ann.post("/journey/arrival", json.object().put("station", station).finish())
}

// Every route has her do this.
pub fn get_off_in_bern(ann: TestClient) {
  wait_until("10:30")
  expect arrive(ann, "bern").status() == 200
}

pub fn reach(ann: TestClient, station: Str, platform: Str) -> Reply {
  body = json.object().put("station", station).put("platform", platform)
  ann.post("/journey/platform", body.finish())
}

pub fn invite(ann: TestClient) -> Reply { ann.post("/journey/invitations", `{"name":"Mum"}`) }

pub fn look(invited: Reply) -> Reply { anonymous().get("/arrivals/{invited.text_at("token")}") }

pub fn expect_arrival(ann: TestClient, clock: Str) {
  expect ask(ann).text_at("expected_arrival") == stamp(clock)
}

// Such as "IC RE".
fn trains_of(advice: Reply) -> Text {
  List.filled_by(advice.int_at("plan.size"), i => advice.text_at("plan.{i}.train")).join(" ")
}

// Her relative looks first, and so before her plan is revised.
pub fn expect_trains(ann: TestClient, trains: Str, arrival: Str) {
  expect look(invite(ann)).text_at("expected_arrival") == stamp(arrival)
  advice = ask(ann)
  expect (trains_of(advice), advice.text_at("expected_arrival")) == (trains, stamp(arrival))
}

pub fn expect_first_plan(ann: TestClient, route: Route) {
  advice = ask(ann)
  expect trains_of(advice) == route.trains
  expect advice.text_at("expected_arrival") == stamp(route.arrival)
  expect advice.int_at("plan_number") == 1 and advice.json_at("exit") == "null"
}

// She has no way to Thun, and her relative has no estimate, before she asks or after. Returns what
// she's sent.
pub fn expect_no_route(ann: TestClient) -> Reply {
  invited = invite(ann)
  no_estimate = `{"destination":"Thun","expected_arrival":null,"has_arrived":false}`
  expect look(invited).body == no_estimate

  advice = ask(ann)
  expect advice.text_at("instruction.kind") == "no_route"
  expect advice.text_at("instruction.station") == "Thun"
  expect not advice.json_at("instruction").contains("details")
  expect advice.json_at("plan") == "[]" and advice.json_at("expected_arrival") == "null"
  expect look(invited).body == no_estimate
  advice
}

pub const german: Text = json.encode(wording.Templates {
  go_to_platform: `Gehen Sie in {station} zu Gleis {platform}. {train} fährt um {time}.`,
  board: `Steigen Sie in den Zugteil {section} von {train} ein.`,
  stay_aboard: `Bleiben Sie bis {station} im Zug.`,
  get_off: `Steigen Sie um {time} in {station} aus.`,
  get_off_early: `Steigen Sie schon in {station} aus.`,
  change_coaches: `Wechseln Sie in {station} in den Zugteil {section}.`,
  arrived: `Willkommen in {station}.`,
  no_route: `Keine Verbindung nach {station}.`,
})

// It only sets down in Olten, only picks up in Bern, and runs past midnight.
pub fn night_train() -> Text {
  body = `{"name":"Night","sections":[{"name":"A","stops":[`
    + `{"station":"zurich","platform":"1","departure":"{date}T22:00:00Z"},`
    + `{"station":"olten","platform":"1","arrival":"{date}T22:30:00Z","may_board":false},`
    + `{"station":"bern","platform":"1","departure":"{date}T23:00:00Z","may_alight":false},`
    + `{"station":"brig","platform":"1","arrival":"{end}"}]}]}`
  body.replace(`{date}`, sample.date).replace(`{end}`, "{at("00:30") + 24h}")
}
