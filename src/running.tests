import ./sample { at }

fn dividing() -> Train {
  sample.railway().trains.get("RE1") else panic("it's in the sample")
}

fn reported(run: Train, station: Str, section: Text?, news: Report) -> Train {
  with_report(run, station, section, news, at("09:00"))
}

fn delays(section: Section) -> List<(Int, Int)> {
  section.stops.map(
    stop => (
      (stop.arrival - stop.planned_arrival).seconds() / 60,
      (stop.departure - stop.planned_departure).seconds() / 60,
    )
  )
}

test "a delay holds from its stop onward, in every section that calls there" {
  run = reported(dividing(), "thun", none, :arrives_late(7))
  for section in run.sections { expect delays(section) == [(0, 0), (7, 7), (7, 7), (7, 7)] }
}

test "one section can be held after the train has divided" {
  run = reported(dividing(), "spiez", "rear", :leaves_late(9))
  expect run.sections[0] == dividing().sections[0]
  expect delays(run.sections[1]) == [(0, 0), (0, 0), (0, 9), (9, 9)]
}

test "a new delay replaces the older ones from its stop onward, and isn't added to them" {
  var run = reported(dividing(), "spiez", none, :arrives_late(2))
  for _ in 0..2 { run = reported(run, "thun", none, :arrives_late(20)) }

  expect delays(run.sections[0]) == [(0, 0), (20, 20), (20, 20), (20, 20)]
  expect reported(run, "thun", none, :arrives_late(0)) == dividing()
}

test "a train can't make up so much time that it arrives before it left" {
  run = reported(dividing(), "thun", none, :arrives_late(20))
  expect reported(run, "spiez", none, :arrives_late(0)) fails :times_go_backward
  expect reported(run, "spiez", none, :arrives_late(15)).sections[0].stops[2].arrival == at("11:20")
}

test "a platform changes at one stop, and a cancellation covers one or all that are left" {
  moved = reported(dividing(), "thun", none, :moves_to("5"))
  expect moved.sections[1].stops.map(stop => stop.platform) == ["9", "5", "3", "1"]

  onward = each(false, true)
  run = reported(dividing(), "spiez", none, :cancels(true, onward))
  expect run.sections[0].stops.map(stop => stop.lets_off()) == [true, true, false, not onward]
  expect reported(run, "spiez", none, :cancels(false, onward)) == dividing()
}

test "each stop keeps the time at which it was first canceled, even if that wasn't saved" {
  var run = with_report(dividing(), "spiez", none, :cancels(true, false), at("10:00"))
  run.sections[0].stops[3].is_canceled = true
  run = with_report(run, "thun", none, :cancels(true, true), at("10:20"))
  expect run.sections[0].stops.map(stop => stop.canceled_at)
    == [none, at("10:20"), at("10:00"), none]
}

test "a report has to name a stop of the section" {
  expect reported(dividing(), "brig", "rear", :arrives_late(1)) fails :no_such_stop
  expect reported(dividing(), "thun", "middle", :arrives_late(1)) fails :no_such_stop
}

fn any_report() -> Report {
  each(Report.arrives_late(7), :leaves_late(7), :moves_to("5"), :cancels(true, false))
}

test "a correction has the same effect as if staff had made it before their report" {
  (station, news) = (each("bern", "spiez", "zweisimmen"), any_report())
  var resent = dividing()
  resent.name = "RE 1"
  edit stop = resent.sections[1].stops[each(0..4)]
  match each(0..4) {
    0 => stop.may_board = false
    1 => stop.may_alight = false
    2 => stop = Stop { ..stop, platform: "12", planned_platform: "12" }
    else => {}
  }

  is_replaced = news is :moves_to(_) and stop.station == station and stop.platform == "12"
  if each(false, true) { resent.sections.reverse() }
  expect with_earlier_reports(resent, reported(dividing(), station, "rear", news))
    == if is_replaced { resent } else { reported(resent, station, "rear", news) }
}

test "a section can be retimed, cut short or left out only while it has no reports" {
  var resent = dividing()
  edit stops = resent.sections[1].stops
  match each(0..4) {
    0 => stops[2] = Stop { ..stops[2], arrival: at("11:06"), planned_arrival: at("11:06") }
    1 => stops[2] = Stop { ..stops[2], departure: at("11:13"), planned_departure: at("11:13") }
    2 => stops.truncate(3)
    else => resent.sections.truncate(1)
  }

  news = any_report()
  expect with_earlier_reports(
    resent,
    reported(dividing(), "thun", "rear", news),
  ) fails HasReports {}
  expect with_earlier_reports(resent, reported(dividing(), "thun", "front", news))
    == reported(resent, "thun", "front", news)
}

test "a section can be rerouted, extended, renamed or added only while the train has no reports" {
  var resent = dividing()
  edit stops = resent.sections[1].stops
  match each(0..5) {
    0 => stops[3].station = "olten"
    1 => stops[3].station = "brig"  // The other section already calls there.
    2 => stops.push(Stop { ..stops[3], station: "olten" })
    3 => resent.sections[1].name = "back"
    else => resent.sections.push(Section { name: "middle", stops })
  }

  earlier = reported(dividing(), "thun", each("front", "rear"), any_report())
  expect with_earlier_reports(resent, earlier) fails HasReports {}
  expect with_earlier_reports(resent, dividing()) == resent
}

test "a section whose reports were withdrawn can be changed again" {
  (news, withdrawal) = each(
    (Report.arrives_late(7), Report.arrives_late(0)),
    (:moves_to("5"), :moves_to("1")),
    (:cancels(true, true), :cancels(false, true)),
  )
  earlier = reported(reported(dividing(), "thun", none, news), "thun", none, withdrawal)
  other = sample.train_of("RE1", "A=bern 9 10:40, thun 1 11:00")
  expect with_earlier_reports(other, earlier) == other
}
