import ./sample

fn with_walks(walks: [(Platform, Platform, WalkSeconds)]) -> Station {
  Station {
    name: "Bern",
    walk_seconds: 300,
    walks: walks.map(((from, to, seconds)) => Walk { from, to, seconds }),
  }
}

test "a walk applies both ways, unless the way back is listed" {
  bern = with_walks([("1", "2", 60), ("1", "3", 90), ("3", "1", 200)])
  expect bern.seconds_between("1", "2") == 60 and bern.seconds_between("2", "1") == 60
  expect bern.seconds_between("1", "3") == 90 and bern.seconds_between("3", "1") == 200
}

test "a walk that isn't listed takes the station's own time" {
  bern = with_walks([("1", "2", 60)])
  expect bern.seconds_between("2", "3") == 300 and bern.seconds_between("1", "1") == 300
}

test "a walk that's listed twice takes the longer time" {
  expect with_walks([("1", "2", 60), ("1", "2", 90)]).seconds_between("1", "2") == 90
  expect with_walks([("1", "2", 90), ("1", "2", 60)]).seconds_between("1", "2") == 90
}

test "the longest walk to a platform isn't one that only leads away from it" {
  bern = with_walks([("1", "2", 900), ("2", "1", 400), ("1", "3", 500)])
  expect ["1", "2", "3", "4"].map(platform => bern.longest_walk_to(platform))
    == [500, 900, 500, 300]
}

test "she takes the quickest access that works, then one without a lift, and then the first" {
  accesses = sample.accesses_of("1 90, 1 60 A, 1+2 60 B, 2 60, 2+3 30 C, 4 0 C")
  bern = Station { ..with_walks([]), accesses, broken_lifts: ["C"] }
  expect bern.best_access("1") == accesses[1] and bern.best_access("2") == accesses[3]
  expect bern.best_access(each("3", "4", "5")) is none
}

test "platforms are level if one access lists both, whether or not it works" {
  accesses = sample.accesses_of("1+2 60 A, 2+3 60 A")
  bern = Station { ..with_walks([]), accesses, broken_lifts: ["A"] }
  expect bern.is_level("2", "1") and bern.is_level("5", "5") and not bern.is_level("1", "3")
}
