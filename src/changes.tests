// Where she changes between two trains that meet in several stations.
import random
import server/scenarios { Reply }
import ./drawn
import ./network { Network }
import ./observer { Seen }
import ./position { Aboard, Situation }
import ./sample { stamp }
import ./scenes { ask, in_zurich, wait_until }
import ./search
import ./walking { Walker }

with scenarios

// IR comes back from Bern through Olten, on its way to Luzern.
fn with_luzern() -> Timetable {
  var railway = sample.through_bern()
  sample.add_station(edit railway, "Luzern")
  for (id, calls) in [
    ("IR", "A=bern 9 10:32, olten 8 11:00 11:02, luzern 1 11:40"),
    ("IC3", "A=zurich 31 11:30, olten 7 12:00 12:02, bern 4 12:30, fribourg 2 12:56"),
    ("IR3", "A=bern 9 12:32, olten 8 13:00 13:02, luzern 1 13:40"),
  ] {
    sample.put_train(edit railway, id, calls)
  }

  railway
}

// The two trains of the rides at `path`, and the station between them.
fn change_in(advice: Reply, path: Str) -> Text {
  expect advice.int_at("{path}.size") == 2
  ["0.train", "0.to.station", "1.train"].map(field => advice.text_at("{path}.{field}")).join(" ")
}

test "she changes where she has the most time, in her plan and in its fallback" {
  in_zurich(with_luzern(), "luzern", (_, ann) => {
    advice = ask(ann)
    expect change_in(advice, "plan") == "IC olten IR"
    expect advice.int_at("plan.1.change.minutes") == 62
    expect advice.text_at("expected_arrival") == stamp("11:40")
    expect change_in(advice, "plan.0.fallback.rides") == "IC3 olten IR3"
    expect advice.text_at("plan.0.fallback.expected_arrival") == stamp("13:40")
  })
}

test "a plan that she's following isn't altered for an easier change" {
  in_zurich(with_luzern(), "luzern", (admin, ann) => {
    expect admin.post("/trains/IR/cancellations", `{"station":"olten"}`).status() == 204
    expect change_in(ask(ann), "plan") == "IC bern IR"

    wait_until("09:10")
    scenes.cancel(admin, "IR", "olten", is_canceled: false)
    advice = ask(ann)
    expect change_in(advice, "plan") == "IC bern IR" and advice.int_at("plan_number") == 1
  })
}

fn change_between(first: Str, second: Str, her: Situation) -> Text? {
  railway = sample.with_trains([("first", first), ("second", second)])
  var trains = Network(railway, her.now)
  search.best_itinerary(edit trains, her)?.rides.first()?.end().station
}

test "it's her minutes to spare that count, and on a tie she changes at the first station" {
  // She needs five minutes in Bern, and two in Olten.
  (departure, station) = each(("11:00", "olten"), ("11:01", "bern"))
  first = "A=zurich 1 09:30, olten 7 10:20, bern 4 10:30"
  second = "A=olten 8 10:47, bern 9 {departure}, brig 1 12:00"
  her = sample.situation(sample.waiting("zurich", "1"), "09:00", "brig")
  expect change_between(first, second, her) == station
}

test "where her train is standing, her whole minutes count from now" {
  (now, station) = each(("10:01", "olten"), ("10:01:01", "thun"))
  first = "A=zurich 1 09:30, olten 7 10:00 10:05, thun 1 10:30"
  second = "A=olten 8 10:11, thun 2 10:40, brig 1 12:00"
  her = sample.situation(sample.aboard("first", "A", "zurich"), now, "brig")
  expect change_between(first, second, her) == station
}

test "moving a later change can open a better station for an earlier one" {
  railway = sample.with_trains([
    ("first", "A=zurich 1 09:30, olten 1 10:00, thun 1 10:20"),
    ("second", "A=olten 2 10:05, bern 2 10:30, thun 2 10:50, spiez 2 11:00"),
    ("third", "A=bern 3 10:40, spiez 3 11:30, brig 3 12:00"),
  ])
  her = sample.situation(sample.waiting("zurich", "1"), "09:00", "brig")
  var trains = Network(railway, her.now)
  expect search.best_itinerary(edit trains, her)?.legs()
    == sample.legs("first A zurich thun, second A thun spiez, third A spiez brig")
}

// Returns how many plans had a choice of stations for each of two changes in a row.
fn judge_a_line(seed: u64) -> Int {
  var rng = random.new(seed), choices = 0
  ids: List<Text> = ["a", "b", "c", "d", "e", "f", "g", "h", "i", "j"]
  var railway = drawn.random_line(edit rng, ids, trains: 16)
  drawn.add_accesses(edit rng, edit railway)
  for (train, run) in railway.trains.all().to_list() {
    start = run.sections[0].stops[0]
    seat = Aboard { train, section: "A", boarded_at: start.station }
    now = start.departure + 1s * rng.between(-300, 600)
    walker = Walker {
      pace: rng.between(50, 150),
      min_minutes: rng.below(4),
      step_free: rng.chance(0.3),
    }

    destination = drawn.pick(edit rng, ids[5..])
    var trains = Network(railway, now)
    her = Situation { position: :aboard(seat), destination, walker, now }
    legs = search.best_itinerary(edit trains, her)?.legs() else continue

    seen = Seen { destination, place: :on_train(seat), walker, now }
    seen.expect_easiest_changes(railway, legs)
    if legs.size > 2 and [0, 1].all(at => seen.places_to_change(railway, legs, at).size > 1) {
      choices += 1
    }
  }

  choices
}

test "on any line, each change is the easiest, though moving one gives the next other choices" (
  seed: u64,
) {
  _ = judge_a_line(seed)
}

test "the drawn lines often give her such choices" {
  expect List.filled_by(200, seed => judge_a_line(u64(seed))).sum() >= 20
}
