// She got off IC on platform 4 in Bern at 10:30, for RE on platform 9, under an earlier release.
import ./position { Position }
import ./sample { at }

const on_ic = Aboard { train: "IC", section: "A", boarded_at: "zurich" }

fn to_re() -> OldConnection {
  OldConnection {
    change: Change { station: "bern", from: "4", to: "9" },
    train: "RE",
    section: "A",
    left: on_ic,
    left_on: "4",
    got_off: at("10:30"),
  }
}

fn as_reported(walk: Walking, platform: Platform) -> Walking {
  var railway = sample.through_bern()
  sample.report(edit railway, "IC", "bern", :moves_to(platform))
  :walking(moved) = Position.walking(walk).as_reported(railway) else panic("she's still on foot")
  moved
}

test "a saved walk keeps the platforms that she may be on, and what a miss goes by" {
  saved = WalkingV2 {
    station: "bern",
    near: ["12", "9"],
    to: "10",
    since: at("10:31"),
    connection: OldConnection { ..to_re(), told_otherwise: at("10:31") },
    alighting: OldAlighting { seat: on_ic, given_up: ["9", "12"] },
  }

  connection = Connection {
    train: "RE",
    section: "A",
    got_off_at: at("10:30"),
    got_off_on: "4",
    told_otherwise: at("10:31"),
  }

  expect Walking.upgrade(saved) == Walking {
    station: "bern",
    from: "12",
    given_up: ["9", "12"],
    to: "10",
    since: at("10:31"),
    left: on_ic,
    change: ToldChange { from: "4", to: "9", is_under_way: false, connection },
  }
}

test "a saved change is the one that she was told of again, once staff take their report back" {
  connection: OldConnection? = each(none, to_re())
  alighting = OldAlighting { seat: on_ic, told_from: "4" }
  walk = Walking.upgrade(WalkingV2 {
    station: "bern",
    near: ["12"],
    to: "9",
    since: at("10:30"),
    connection,
    alighting,
  })

  expect not walk.is_told_change() and as_reported(walk, "4").is_told_change()
}

test "a saved walk that didn't start on a train keeps its platforms, or has none" {
  (station, since) = ("bern", at("10:30"))
  expect Walking.upgrade(WalkingV2 { station, near: ["4", "9"], to: "1", since })
    == Walking { station, from: "4", given_up: ["9"], to: "1", since }
  expect Walking.upgrade(WalkingV2 { station, since, is_forecast: true })
    == Walking { station, since, is_forecast: true }
}

fn upgraded_twice(saved: WalkingV1) -> Walking { Walking.upgrade(WalkingV2.upgrade(saved)) }

test "a change that the first releases saved follows reports too" {
  connection = to_re()
  saved = WalkingV1 { station: "bern", near: ["4", "9"], to: "1", since: at("10:31"), connection }
  walk = as_reported(upgraded_twice(saved), "12")
  expect walk.from == "12" and walk.given_up == ["9"]
}

test "a change that they saved with no connection is still the one that she was told of" {
  saved = WalkingV1 {
    station: "bern",
    near: ["4"],
    to: "9",
    since: at("10:30"),
    is_told_change: true,
  }

  expect upgraded_twice(saved).is_told_change()
}
