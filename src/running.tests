import ./sample { at }

fn dividing() -> Train {
  sample.railway().trains.get("RE1") else panic("it's in the sample")
}

fn delays(section: Section) -> List<(Int, Int)> {
  section.stops.map(
    stop => (
      (stop.arrival - stop.planned_arrival).seconds() / 60,
      (stop.departure - stop.planned_departure).seconds() / 60,
    )
  )
}

test "a delay holds from its stop onward, in every section that calls there" {
  run = with_report(dividing(), "thun", none, :arrives_late(7))
  for section in run.sections { expect delays(section) == [(0, 0), (7, 7), (7, 7), (7, 7)] }
}

test "one section can be held after the train has divided" {
  run = with_report(dividing(), "spiez", "rear", :leaves_late(9))
  expect run.sections[0] == dividing().sections[0]
  expect delays(run.sections[1]) == [(0, 0), (0, 0), (0, 9), (9, 9)]
}

test "a new delay replaces the older ones from its stop onward, and isn't added to them" {
  var run = with_report(dividing(), "spiez", none, :arrives_late(2))
  for _ in 0..2 { run = with_report(run, "thun", none, :arrives_late(20)) }

  expect delays(run.sections[0]) == [(0, 0), (20, 20), (20, 20), (20, 20)]
  expect with_report(run, "thun", none, :arrives_late(0)) == dividing()
}

test "a train can't make up so much time that it arrives before it left" {
  run = with_report(dividing(), "thun", none, :arrives_late(20))
  expect with_report(run, "spiez", none, :arrives_late(0)) fails :times_go_backward
  expect with_report(run, "spiez", none, :arrives_late(15)).sections[0].stops[2].arrival
    == at("11:20")
}

test "a platform changes at one stop, and a cancellation covers one or all that are left" {
  moved = with_report(dividing(), "thun", none, :moves_to("5"))
  expect moved.sections[1].stops.map(stop => stop.platform) == ["9", "5", "3", "1"]

  onward = each(false, true)
  run = with_report(dividing(), "spiez", none, :cancels(true, onward))
  expect run.sections[0].stops.map(stop => stop.lets_off()) == [true, true, false, not onward]
  expect with_report(run, "spiez", none, :cancels(false, onward)) == dividing()
}

test "a report has to name a stop of the section" {
  expect with_report(dividing(), "brig", "rear", :arrives_late(1)) fails :no_such_stop
  expect with_report(dividing(), "thun", "middle", :arrives_late(1)) fails :no_such_stop
}

test "a new timetable clears the reports only of a section that it changes" {
  var reported = dividing(), resent = dividing()
  for news in [Report.arrives_late(7), :moves_to("5"), :cancels(true, false)] {
    reported = with_report(reported, "thun", none, news)
  }

  expect with_earlier_reports(resent, reported) == reported
  resent.sections[1].stops[1].may_board = false
  expect with_earlier_reports(resent, reported).sections
    == [reported.sections[0], resent.sections[1]]
}
