fn with_walks(walks: [(Platform, Platform, WalkSeconds)]) -> Station {
  Station {
    name: "Bern",
    walk_seconds: 300,
    walks: walks.map(((from, to, seconds)) => Walk { from, to, seconds }),
  }
}

test "a walk applies both ways, unless the way back is listed" {
  bern = with_walks([("1", "2", 60), ("1", "3", 90), ("3", "1", 200)])
  expect bern.seconds_between("1", "2") == 60 and bern.seconds_between("2", "1") == 60
  expect bern.seconds_between("1", "3") == 90 and bern.seconds_between("3", "1") == 200
}

test "a walk that isn't listed takes the station's own time" {
  bern = with_walks([("1", "2", 60)])
  expect bern.seconds_between("2", "3") == 300 and bern.seconds_between("1", "1") == 300
}

test "a walk that's listed twice takes the longer time" {
  expect with_walks([("1", "2", 60), ("1", "2", 90)]).seconds_between("1", "2") == 90
  expect with_walks([("1", "2", 90), ("1", "2", 60)]).seconds_between("1", "2") == 90
}

test "the longest walk to a platform isn't one that only leads away from it" {
  bern = with_walks([("1", "2", 900), ("2", "1", 400), ("1", "3", 500)])
  expect ["1", "2", "3", "4"].map(platform => bern.longest_walk_to(platform))
    == [500, 900, 500, 300]
}
