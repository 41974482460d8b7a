import ./sample { at }

fn can_catch(position: Position, now: Str, platform: Platform, departure: Str) -> Bool {
  bern = sample.railway().stations.get("bern") else panic("it's in the sample")
  run = sample.train_of("RE", "A=bern {platform} {departure}, thun 1 23:00")
  walker = Walker { pace: 100, min_minutes: 0 }
  situation = Situation { position, destination: "thun", walker, now: at(now) }
  situation.can_catch(bern, run.sections[0].stops[0])
}

test "on a platform she can catch a train there at once, and any other after the walk" {
  position = Position.waiting(Waiting { station: "bern", platform: "4" })
  expect can_catch(position, "10:00", "4", "10:00")
  expect not can_catch(position, "10:00:01", "4", "10:00")
  expect can_catch(position, "10:00", "9", "10:05")
  expect not can_catch(position, "10:00:01", "9", "10:05")
  expect not can_catch(:waiting(Waiting { station: "olten", platform: "4" }), "09:00", "4", "10:00")
}

test "a walk that she has begun counts from when she set off" {
  position = Position.walking(Walking { station: "bern", from: "4", to: "9", since: at("10:00") })
  expect can_catch(position, "10:04", "9", "10:05")
  expect not can_catch(position, "10:01", "9", "10:04")
  expect not can_catch(position, "10:07", "9", "10:06")
}

test "a different walk counts from now, and from the farther end of the one she gives up" {
  position = Position.walking(Walking { station: "bern", from: "1", to: "4", since: at("10:00") })
  expect can_catch(position, "10:01", "9", "10:06")
  expect not can_catch(position, "10:01", "9", "10:05")
}

test "from an unknown place in the station she's given the longest walk to that platform" {
  position = Position.walking(Walking { station: "bern", since: at("10:00") })
  expect can_catch(position, "08:00", "9", "10:05") and can_catch(position, "08:00", "1", "10:02")
  expect not can_catch(position, "08:00", "9", "10:04")
}

fn times_off(section: Section, boarded: Size, now: Str) -> List<Moment?> {
  her = sample.situation(sample.aboard("IC", "A", section.stops[boarded].station), now, "brig")
  List.filled_by(section.stops.size, stop => her.step_off_time(section, boarded, stop))
}

test "she can leave only at a stop that her section hasn't left, and that lets people off" {
  var run = sample.train_of("IC", "A=zurich 1 09:30, olten 1 10:00 10:02, bern 1 10:30")
  edit section = run.sections[0]
  expect times_off(section, 0, "09:25") == [at("09:25"), at("10:00"), at("10:30")]
  expect times_off(section, 1, "09:25") == [none, at("09:25"), at("10:30")]
  expect times_off(section, 0, "10:01") == [none, at("10:01"), at("10:30")]
  expect times_off(section, 0, "10:02:01") == [none, none, at("10:30")]
  expect times_off(section, 0, "11:00") == [none, none, at("11:00")]

  section.stops[2].is_canceled = true
  expect times_off(section, 0, "10:10") == [none, at("10:10"), none]

  section.stops[1].may_alight = false
  expect times_off(section, 0, "09:45") == [none, none, none]
}

test "a section is held only if each later stop was canceled before its minute was over" {
  var run = sample.train_of("IC", "A=olten 1 10:00 10:02, bern 1 10:30, thun 1 10:50")
  edit section = run.sections[0]
  for edit stop in section.stops[1..] { stop.is_canceled = true }

  // The other stop's cancellation has no time, like those that earlier releases saved.
  (time, is_held) = each(("09:00", true), ("10:02:59", true), ("10:03", false))
  section.stops[each(1, 2)].canceled_at = at(time)
  expect times_off(section, 0, "10:20") == [if is_held { at("10:20") } else { none }, none, none]
}

const on_ic = Aboard { train: "IC", section: "A", boarded_at: "zurich" }

test "a report moves where she got off, even if that wasn't known, and not where she was sent" {
  from: Platform? = each(none, "4")
  off = Walking { station: "bern", from, since: at("10:30"), left: on_ic }
  walk = off.sent_to("4", at("10:30")).sent_to("9", at("10:31"))

  platform: Platform = each("12", "4")
  var railway = sample.through_bern()
  sample.report(edit railway, "IC", "bern", :moves_to(platform))
  expect Position.walking(walk).as_reported(railway)
    == :walking(Walking { ..walk, from: platform, given_up: ["4"] })
}
