import random
import ./drawn
import ./model { Outcome }
import ./sample { aboard, at, legs, railway, situation, waiting }
import ./timetable { Timetable }
import ./walking { Walker }

fn best(timetable: Timetable, her: Situation) -> List<Leg>? {
  var trains = Network(timetable, her.now)
  best_itinerary(edit trains, her)?.legs()
}

test "she's put in the section that goes her way" {
  start = waiting("zurich", "31")
  expect best(railway(), situation(start, "09:20", "brig"))
    == legs("IC1 A zurich bern, RE1 front bern brig")
  expect best(railway(), situation(start, "09:20", "zweisimmen"))
    == legs("IC1 A zurich bern, RE1 rear bern zweisimmen")
}

test "a slower walker is sent another way" {
  expect best(railway(), situation(waiting("zurich", "31"), "09:20", "zweisimmen", pace: 150))
    == legs("IC1 A zurich olten, S1 A olten zweisimmen")
}

test "a stop that her train has left is no longer a way out" {
  her = situation(aboard("IC1", "A", "zurich"), "10:03", "zweisimmen", pace: 150)
  expect best(railway(), her) == legs("IC1 A zurich bern, RE2 rear bern zweisimmen")
}

test "in the wrong section she changes coaches where there's time, or else takes the next train" {
  wrong = aboard("RE1", "rear", "bern")
  expect best(railway(), situation(wrong, "10:30", "brig"))
    == legs("RE1 rear bern bern, RE1 front bern brig")
  expect best(railway(), situation(wrong, "10:40", "brig"))
    == legs("RE1 rear bern spiez, RE1 front spiez brig")
  expect best(railway(), situation(wrong, "10:40", "brig", pace: 250))
    == legs("RE1 rear bern spiez, RE2 front spiez brig")
}

test "the search looks a day ahead" {
  var her = situation(waiting("bern", "9"), "12:00", "brig")
  expect best(railway(), her) is none
  her.now = at("12:00") - 24h
  expect best(railway(), her) == legs("RE1 front bern brig")
  her.now = at("09:00") - 24h
  expect best(railway(), her) is none
}

test "there's no plan from a train that staff have removed" {
  expect best(railway(), situation(aboard("gone", "A", "bern"), "10:00", "brig")) is none
}

test "of two plans that arrive together, the one with fewer rides wins" {
  her = situation(waiting("zurich", "1"), "09:00", "brig")
  timetable = sample.with_trains([
    ("first", "A=zurich 1 09:10, olten 1 09:20"),
    ("second", "A=olten 1 09:25, thun 1 09:40"),
    ("direct", "A=zurich 1 09:30, thun 1 09:50"),
    ("last", "A=thun 1 10:00, brig 1 11:00"),
  ])
  expect best(timetable, her) == legs("direct A zurich thun, last A thun brig")

  var tied = timetable
  tied.trains.put("through", sample.train_of("IC", "A=zurich 1 10:00, spiez 1 11:00, brig 1 11:00"))
  expect best(tied, her) == legs("through A zurich brig")
}

// Few railways have a change that only a later train onto a nearer platform makes, so try many.
test "the search finds the best of all the plans that she could follow" (seed: u64) {
  var rng = random.new(seed)
  for _ in 0..8 { compare_on_a_railway(edit rng, step_free: false) }
}

test "the search finds the best of all the step-free plans that she could follow" (seed: u64) {
  var rng = random.new(seed)
  for _ in 0..8 { compare_on_a_railway(edit rng, step_free: true) }
}

fn compare_on_a_railway(edit rng: random.Rng, step_free: Bool) {
  ids: List<Text> = ["a", "b", "c", "d", "e", "f", "g", "h"]
  var railway = drawn.random_railway(edit rng, ids)
  drawn.add_accesses(edit rng, edit railway)
  for destination in ids[1..] {
    walker = Walker { pace: rng.between(50, 200), min_minutes: rng.below(4), step_free }
    (now, platform) = (at("09:25") + 20s * rng.below(120), drawn.pick(edit rng, drawn.platforms))
    var her = Situation { position: waiting("a", platform), destination, walker, now }
    expect found(railway, her) == model.onward(railway, her, "a", platform, (now, 0))

    id = "T{rng.below(10)}"
    run = railway.trains.get(id) else panic("it exists")
    section = run.sections[rng.below(2)]
    stops = section.stops[rng.below(2)..]
    her.position = aboard(id, section.name, stops[0].station)
    expect found(railway, her) == model.from_aboard(railway, her, stops)
  }
}

fn found(railway: Timetable, her: Situation) -> Outcome? {
  var trains = Network(railway, her.now)
  plan = try best_itinerary(edit trains, her)
  (plan.arrival(), plan.rides.size)
}
