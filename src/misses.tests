// She gets off IC10 in Bern for RE10, and may miss it. These run on the real server.
import tasks
import server/scenarios { TestClient, kill, start }
import ./scenes {
  ask, board, by_ic10, cancel, delay, get_off_in_bern, move, pace_of, reach, under_way, wait_until,
}

with scenarios

// She has got off in Bern at 10:30, and is on her way to RE10, which is `late` minutes late.
fn walking_to_re10(late: Int = 0, scene: fn(TestClient, TestClient)) {
  under_way(by_ic10(), (admin, ann) => {
    delay(admin, "RE10", "bern", late)
    _ = ask(ann)
    get_off_in_bern(ann)
    expect next_train(ann) == "RE10"
    scene(admin, ann)
  })
}

fn next_train(ann: TestClient) -> Text { ask(ann).text_at("plan.0.train") }

fn pace_after_boarding(ann: TestClient, train: Str, clock: Str) -> Int {
  wait_until(clock)
  expect board(ann, train, "A", "bern").status() == 200
  _ = ask(ann)
  pace_of(ann)
}

test "a missed change slows her pace by a quarter, once" {
  (asks, restarts) = (each(false, true), each(false, true))
  walking_to_re10((admin, ann) => {
    wait_until("10:39")
    if asks { expect next_train(ann) == "RE11" }
    if restarts {
      kill()
      start([])
    }

    expect pace_after_boarding(ann, "RE11", "11:35") == 125
    expect pace_after_boarding(ann, "RE11", "11:35:10") == 125

    // From IC11 she has the same walk again, once RE11 is late enough for it.
    delay(admin, "RE11", "bern", 30)
    _ = board(ann, "IC11", "A", "olten")
    expect ask(ann).int_at("plan.1.change.required_minutes") == 7
  })
}

test "it counts once if she confirms twice while she asks" {
  walking_to_re10((_, ann) => {
    wait_until("11:35")
    statuses = simulate(only: [], () => tasks.map_index(3, i => {
      if i == 0 { ask(ann).status() } else { board(ann, "RE11", "A", "bern").status() }
    }))

    expect statuses == [200, 200, 200] and pace_of(ann) == 125
  })
}

test "it's no miss if she only confirms that train late" {
  walking_to_re10((_, ann) => {
    wait_until("10:39")
    expect next_train(ann) == "RE11"
    expect pace_after_boarding(ann, "RE10", "10:39:10") == 100
  })
}

test "it's no miss if that train was canceled" {
  walking_to_re10((admin, ann) => {
    wait_until("10:33")
    cancel(admin, "RE10", "bern")
    expect next_train(ann) == "RE11"
    expect pace_after_boarding(ann, "RE11", "11:35") == 100
  })
}

test "it's no miss if she was told something else before that train's minute was over" {
  (clock, pace) = each(("10:36:59", 100), ("10:37", 125))
  walking_to_re10((admin, ann) => {
    wait_until(clock)
    move(admin, "RE10", "bern", "10")
    expect next_train(ann) == "RE11"
    move(admin, "RE10", "bern", "9")
    expect pace_after_boarding(ann, "RE11", "11:35") == pace
  })
}

test "it goes by the timetable as it is when she boards" {
  change = each(0..5)
  walking_to_re10((admin, ann) => {
    wait_until("10:39")
    expect next_train(ann) == "RE11"
    match change {
      0 => delay(admin, "RE10", "bern", 3)  // It was still there when she was sent away.
      1 => move(admin, "IC10", "bern", "5")
      2 => expect admin.delete("/trains/RE10").status() == 204
      3 => expect admin.delete("/trains/IC10").status() == 204
      else => cancel(admin, "RE10", "thun")
    }

    expect pace_after_boarding(ann, "RE11", "11:35") == [100, 100, 100, 125, 125][change]
  })
}

test "it's no miss until that train's minute is over" {
  (clock, pace) = each(("10:36:59", 100), ("10:37", 125))
  walking_to_re10((_, ann) => expect pace_after_boarding(ann, "RE11", clock) == pace)
}

test "if she confirms the platform, only her timed walk counts" {
  walking_to_re10((_, ann) => {
    wait_until("10:37")
    _ = reach(ann, "bern", "9")
    expect next_train(ann) == "RE11"
    expect pace_after_boarding(ann, "RE11", "11:35") == 120
  })
}

test "it's no miss if she had more than five minutes to spare" {
  (late, pace) = each((4, 125), (5, 100))
  walking_to_re10(late, (_, ann) => expect pace_after_boarding(ann, "RE11", "11:35") == pace)
}
