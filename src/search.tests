import ./sample { aboard, at, legs, railway, situation, waiting }
import ./timetable { Timetable }

fn best(timetable: Timetable, her: Situation) -> List<Leg>? {
  var trains = Network(timetable, her.now)
  best_itinerary(edit trains, her)?.legs()
}

test "she's put in the section that goes her way" {
  start = waiting("zurich", "31")
  expect best(railway(), situation(start, "09:20", "brig"))
    == legs("IC1 A zurich bern, RE1 front bern brig")
  expect best(railway(), situation(start, "09:20", "zweisimmen"))
    == legs("IC1 A zurich bern, RE1 rear bern zweisimmen")
}

test "a slower walker is sent another way" {
  expect best(railway(), situation(waiting("zurich", "31"), "09:20", "zweisimmen", pace: 150))
    == legs("IC1 A zurich olten, S1 A olten zweisimmen")
}

test "a stop that her train has left is no longer a way out" {
  her = situation(aboard("IC1", "A", "zurich"), "10:03", "zweisimmen", pace: 150)
  expect best(railway(), her) == legs("IC1 A zurich bern, RE2 rear bern zweisimmen")
}

test "in the wrong section she changes coaches where there's time, or else takes the next train" {
  wrong = aboard("RE1", "rear", "bern")
  expect best(railway(), situation(wrong, "10:30", "brig"))
    == legs("RE1 rear bern bern, RE1 front bern brig")
  expect best(railway(), situation(wrong, "10:40", "brig"))
    == legs("RE1 rear bern spiez, RE1 front spiez brig")
  expect best(railway(), situation(wrong, "10:40", "brig", pace: 250))
    == legs("RE1 rear bern spiez, RE2 front spiez brig")
}

test "the search looks a day ahead" {
  var her = situation(waiting("bern", "9"), "12:00", "brig")
  expect best(railway(), her) is none
  her.now = at("12:00") - 24h
  expect best(railway(), her) == legs("RE1 front bern brig")
  her.now = at("09:00") - 24h
  expect best(railway(), her) is none
}

test "there's no plan from a train that staff have removed" {
  expect best(railway(), situation(aboard("gone", "A", "bern"), "10:00", "brig")) is none
}

test "of two plans that arrive together, the one with fewer rides wins" {
  her = situation(waiting("zurich", "1"), "09:00", "brig")
  timetable = sample.with_trains([
    ("first", "A=zurich 1 09:10, olten 1 09:20"),
    ("second", "A=olten 1 09:25, thun 1 09:40"),
    ("direct", "A=zurich 1 09:30, thun 1 09:50"),
    ("last", "A=thun 1 10:00, brig 1 11:00"),
  ])
  expect best(timetable, her) == legs("direct A zurich thun, last A thun brig")

  var tied = timetable
  tied.trains.put("through", sample.train_of("IC", "A=zurich 1 10:00, spiez 1 11:00, brig 1 11:00"))
  expect best(tied, her) == legs("through A zurich brig")
}
