import ./position { Walking }
import ./sample { aboard, at, railway, waiting }

// The walk from platform 4 to platform 9 in Bern takes five minutes at the standard pace.
fn set_off() -> Walking {
  Walking { station: "bern", from: "4", to: "9", since: at("10:30") }
}

fn after(position: Position, now: Str, walk: Walking = set_off()) -> Pace {
  learn(railway(), sample.situation(:walking(walk), now, "brig"), position)
}

test "a slow walk moves her pace halfway, and a fast one a quarter of the way" {
  expect after(waiting("bern", "9"), "10:40") == 150
  expect after(waiting("bern", "9"), "10:35") == 100
  expect after(waiting("bern", "9"), "10:33") == 90
}

test "a boarding shows that she's faster, but a wait for the train doesn't make her slower" {
  expect after(aboard("RE1", "front", "bern"), "10:33") == 90
  expect after(aboard("RE1", "front", "bern"), "10:36") == 100
}

test "a time that nobody would walk in is ignored" {
  expect after(waiting("bern", "9"), each("10:00", "10:30", "10:32:26", "10:55:01")) == 100
}

test "a walk with an unknown start or another end is ignored" {
  walk = each(
    Walking { ..set_off(), from: none },
    Walking { ..set_off(), given_up: ["1"] },
    Walking { ..set_off(), from: "9" },
    Walking { ..set_off(), to: "1" },
    Walking { ..set_off(), to: none },
    Walking { ..set_off(), station: "olten" },
  )
  expect after(waiting("bern", "9"), "10:38", walk) == 100
}
