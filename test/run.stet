// Runs the built server with a timetable of Switzerland's size: 1,600 stations on a grid, and a day
// of 11,520 trains. It also sends the largest station and train that the server accepts, and plans
// with and without stairs.
import exec
import json { Json }
import settings
import tasks
import unix
import web

data Login is Json { name: Text, password: Text }
data Session is Json { token: Text }

data Walk { from: Text, to: Text, seconds: Int }
data Access { platforms: List<Text>, extra_seconds: Int, lift: Text }
data Station is Json { name: Text, walk_seconds: Int, walks: List<Walk>, accesses: List<Access> }
data Stop { station: Text, platform: Text, arrival: Moment, departure: Moment }
data Section { name: Text, stops: List<Stop> }
data Train is Json { name: Text, sections: List<Section> }

data Fallback { expected_arrival: Moment }
data Call { station: Text }
data Ride { train: Text, to: Call, lifts: List<Text>, fallback: Fallback? }

data Advice is Json {
  expected_arrival: Moment?,
  arrival_with_stairs: Moment?,
  exit: Call?,
  plan_number: Int,
  plan: List<Ride>,
}

const side = 40

// Starts the server, and waits until it says that it's ready.
fn start() -> exec.Child {
  program = settings.program("PROGRAM") else panic("PROGRAM isn't set")
  options = exec.Start {
    settings: [
      exec.EnvVar { name: "ADMIN_NAME", value: "admin" },
      exec.EnvVar { name: "ADMIN_PASSWORD", value: "a long password" },
    ],
    output: :pipe,
    overrides: exec.any_environment(),
  }

  :started(server) = exec.start(program, options) else panic("the server didn't start")
  if Exec.stream(server, :output)?.next() is none { panic("the server didn't start") }
  server
}

fn sign_in(path: Url, name: Str) -> web.Client {
  url = settings.url("URL") else panic("URL isn't set")
  var api = web.Client { site: web.site(url) }
  token =
    api.post_json<Session>(path, json.encode(Login { name, password: "a long password" })).token
  api.auth = web.bearer_from_secret(copy token, url)
  api
}

fn put<T: Json>(api: web.Client, path: Url, body: T) {
  _ = api.request(path, web.Request { method: "PUT", body: :json(json.encode(body)) })
}

fn post<T: Json>(api: web.Client, path: Url, body: T) {
  _ = api.request(path, web.Request { method: "POST", body: :json(json.encode(body)) })
}

fn station_with(platforms: Int) -> Station {
  var walks = List<Walk>()
  for from in 0..platforms {
    for to in 0..platforms {
      walks.push(Walk { from: "{from}", to: "{to}", seconds: 60 + 10 * (from - to).abs() })
    }
  }

  // Trains use platforms 0 to 3, and no access joins two of those.
  (count, width) = if platforms == 50 { (200, 32) } else { (platforms, 1) }
  accesses = List.filled_by(count, n => Access {
    platforms: List.filled_by(width, at => if at == width - 1 { "{n % 4}" } else { "{4 + at}" }),
    extra_seconds: 30 + count - n,
    lift: "L{n}",
  })

  Station { name: "Station", walk_seconds: 120, walks, accesses }
}

fn stops_along(stations: [Text], platform: Int, start: Moment) -> List<Stop> {
  List.filled_by(stations.size, at => Stop {
    station: stations[at],
    platform: "{platform}",
    arrival: start + 4m * at,
    departure: start + 4m * at + 1m,
  })
}

// Each row and column has three lines end to end, served hourly in both directions.
fn grid_train(number: Int, first_hour: Moment) -> Train {
  (heading, part, line, hour) = (number % 4, number / 4 % 3, number / 12 % side, number / 12 / side)
  var stations = List.filled_by(14, at => {
    if heading < 2 { "{line}-{part * 13 + at}" } else { "{part * 13 + at}-{line}" }
  })

  if heading % 2 == 1 { stations.reverse() }
  stops = stops_along(stations, heading, first_hour + 1h * hour + 1m * (number % 480 * 7 % 60))
  var sections: List<Section> = [Section { name: "A", stops }]
  if line % 5 == 0 { sections.push(Section { name: "B", stops: stops[..8] }) }
  Train { name: "R{number}", sections }
}

fn supply_timetable(admin: web.Client) {
  put(admin, "/stations/island", station_with(1))
  _ = tasks.map_index(side * side, max_tasks: 16, n => {
    put(admin, "/stations/{n / side}-{n % side}", station_with(if n % 100 == 0 { 50 } else { 4 }))
  })

  first_hour = Clock.now().round_down(1h)
  _ = tasks.map_index(24 * 12 * side, max_tasks: 16, n => {
    put(admin, "/trains/R{n}", grid_train(n, first_hour))
  })

  stops = stops_along(List.filled_by(200, n => "{n / side}-{n % side}"), 1, first_hour + 2h)
  sections = List.filled_by(8, n => Section { name: "{n}", stops })
  var longest = Train { name: "Longest", sections }
  put(admin, "/trains/longest", longest)

  // Its cancellations outlast a correction.
  canceled = web.Request { method: "POST", body: :json(`{"station":"0-1","onward":true}`) }
  _ = admin.request("/trains/longest/cancellations", canceled)
  for edit section in longest.sections { section.stops[199].platform = "2" }
  began = Clock.monotonic()
  put(admin, "/trains/longest", longest)
  Console.print("correcting the longest train took {Clock.monotonic() - began}")
  shown = admin.get("/trains/longest")
  if shown.body.utf8_lossy().count(`"is_canceled":true`) != 8 * 199 {
    panic("a cancellation is lost")
  }
}

data NewJourney is Json { from: Text, to: Text }

fn ask(traveler: web.Client) -> Advice {
  began = Clock.monotonic()
  advice = traveler.post_json<Advice>("/journey/instruction", "\{\}")
  Console.print("a plan of {advice.plan.size} rides took {Clock.monotonic() - began}")
  advice
}

data Lift is Json { is_working: Bool }
data Lifts is Json { lifts: List<Lift> }

// Her destination is one of the largest stations, and then all of its lifts break.
fn travel_step_free(admin: web.Client, bo: web.Client) {
  _ = bo.request("/profile", web.Request { method: "PATCH", body: :json(`{"step_free":true}`) })
  put(bo, "/journey", NewJourney { from: "0-0", to: "37-20" })
  across = ask(bo)
  if across.plan.first()?.lifts.size != 1 { panic("there's no plan by the lift") }

  _ = tasks.map_index(200, max_tasks: 16, n => {
    put(admin, "/stations/37-20/lifts/L{n}", Lift { is_working: false })
  })

  put(admin, "/stations/37-20", station_with(50))
  if bo.get_json<Lifts>("/stations/37-20/lifts").lifts.count(lift => not lift.is_working) != 200 {
    panic("an outage is lost")
  }

  stranded = ask(bo)
  if stranded.expected_arrival is not none { panic("a plan needs a broken lift") }
  if stranded.arrival_with_stairs is none { panic("there's no way by the stairs") }
}

data Boarding is Json { train: Text, section: Text, station: Text }
data Cancellation is Json { station: Text, is_canceled: Bool, onward: Bool = true }

// She's on the longest train, with no way to the island. Then staff restore all but its last stop.
fn ride_with_no_route(admin: web.Client, cy: web.Client) {
  put(cy, "/journey", NewJourney { from: "0-0", to: "island" })
  post(cy, "/journey/boarding", Boarding { train: "longest", section: "7", station: "0-0" })
  if ask(cy).exit?.station != "0-0" { panic("she isn't told to step off a canceled train") }

  post(admin, "/trains/longest/cancellations", Cancellation { station: "0-1", is_canceled: false })
  post(admin, "/trains/longest/cancellations", Cancellation { station: "4-39", is_canceled: true })
  if ask(cy).exit?.station != "4-38" { panic("her exit isn't her section's last stop") }
}

// Each of the longest train's stops has to be looked at, to see whether she can leave its platform.
fn ride_step_free_with_no_route(bo: web.Client) {
  put(bo, "/journey", NewJourney { from: "0-0", to: "island" })
  post(bo, "/journey/boarding", Boarding { train: "longest", section: "7", station: "0-0" })
  if ask(bo).exit?.station != "4-38" { panic("her exit isn't the last one with an access") }
}

// Two trains meet in 198 stations, and she has longest in the last. No other calls at either end.
fn change_between_long_trains(admin: web.Client, di: web.Client) {
  for id in ["west", "east"] { put(admin, "/stations/{id}", station_with(4)) }
  shared = List.filled_by(198, n => "{10 + n / side}-{n % side}")
  start = Clock.now().round_down(1h) + 2h
  first = stops_along(["west"] + shared, 1, start)
  var second = stops_along(shared + ["east"], 2, start + 10m)
  for edit stop in second[197..] {
    stop = Stop { ..stop, arrival: stop.arrival + 5m, departure: stop.departure + 5m }
  }

  for (name, stops) in [("first", first), ("second", second)] {
    put(admin, "/trains/{name}", Train { name, sections: [Section { name: "A", stops }] })
  }

  put(di, "/journey", NewJourney { from: "west", to: "east" })
  if ask(di).plan.first()?.to.station != shared[197] { panic("she has a tighter change") }
}

fn main() {
  var server = start()
  admin = sign_in("/login", "admin")
  supply_timetable(admin)
  bo = sign_in("/join", "bo")
  travel_step_free(admin, bo)
  ride_with_no_route(admin, sign_in("/join", "cy"))
  ride_step_free_with_no_route(bo)
  change_between_long_trains(admin, sign_in("/join", "di"))
  ann = sign_in("/join", "ann")
  _ = ann.get("/stations/0-0/departures")

  // No train calls at the island, so this searches the whole day.
  put(ann, "/journey", NewJourney { from: "0-0", to: "island" })
  if ask(ann).expected_arrival is not none { panic("there's a plan to the island") }

  put(ann, "/journey", NewJourney { from: "0-0", to: "39-39" })
  across = ask(ann)
  if across.plan.size < 2 { panic("there's no plan across the country") }
  if across.plan.any(ride => ride.fallback is none) { panic("a ride has no fallback") }

  if tasks.map_index(32, _ => ask(ann)).any(advice => advice.plan_number != across.plan_number) {
    panic("the plan changed for no reason")
  }

  // The timetable and her plan are really on the disk.
  _ = exec.stop(server, :kill, 0s)
  server = start()
  if ask(ann) != across { panic("the plan is lost") }

  // On Windows, :term is a kill.
  stopped = exec.stop(server, :term, 10s)
  if stopped is not :exited(0) and Process.system() is not :windows {
    panic("the server didn't stop cleanly")
  }
}
