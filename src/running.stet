// What staff report about a train as it runs.
import ./station { Platform }
import ./train { Section, Stop, Train }
import ./walking { Minutes }

pub type Report =
  // A delay is counted from the timetable, and holds for the rest of the run.
  | arrives_late(Minutes)
  | leaves_late(Minutes)
  | moves_to(Platform)
  | cancels(is_canceled: Bool, onward: Bool)

pub type ReportError = no_such_stop | times_go_backward

// A stop after a report, which is about this stop or else about an earlier one of its section.
spec fn after_report(stop: Stop, is_named: Bool, report: Report, now: Moment) -> Stop {
  match report {
    :arrives_late(minutes) | :leaves_late(minutes) => Stop {
      ..stop,
      arrival: if is_named and report is :leaves_late(_) {
        stop.arrival
      } else {
        stop.planned_arrival + 1m * minutes
      },
      departure: stop.planned_departure + 1m * minutes,
    }
    :moves_to(platform) => if is_named { Stop { ..stop, platform } } else { stop }
    // Saying it again changes nothing.
    :cancels(is_canceled, onward) => if (is_named or onward) and is_canceled != stop.is_canceled {
      Stop { ..stop, is_canceled, canceled_at: if is_canceled { now } else { none } }
    } else {
      stop
    }
  }
}

spec fn shows_report(before: [Stop], after: [Stop], at: Int, report: Report, now: Moment) -> Bool {
  after.size == before.size and every i in 0..before.size {
    after[i] == if i < at { before[i] } else { after_report(before[i], i == at, report, now) }
  }
}

// Applies a report to the named section, or else to every section that calls at the station.
pub fn with_report(
  run: Train,
  station: Str,
  only_section: Text?,
  report: Report,
  now: Moment,
) -> Train {
  claim if succeeds {
    result.name == run.name
      and result.sections.size == run.sections.size
      and every i, before in run.sections {
        after = result.sections[i]
        named = before.stops.find_where(stop => stop.station == station)
        if named is some(at) and (only_section else before.name) == before.name {
          after.name == before.name and shows_report(before.stops, after.stops, at, report, now)
        } else {
          after == before
        }
      }
  }

  var sections = List<Section>(), is_found = false
  for section in run.sections {
    is_meant = only_section is none or only_section == section.name
    if is_meant and section.find_stop(station) is some(at) {
      stops = reported_stops(section.stops, at, report, now)
      if not train.runs_forward(stops) { fail ReportError.times_go_backward }
      sections.push(Section { name: section.name, stops })
      is_found = true
    } else {
      sections.push(section)
    }
  }

  if not is_found { fail ReportError.no_such_stop }
  Train { name: run.name, sections }
}

fn reported_stops(take stops: List<Stop>, at: Size, report: Report, now: Moment) -> List<Stop> {
  claim shows_report(old stops, result, at, report, now)

  for i in at..stops.size {
    edit stop = stops[i]
    match report {
      :arrives_late(minutes) | :leaves_late(minutes) => {
        if i > at or report is :arrives_late(_) {
          stop.arrival = stop.planned_arrival + 1m * minutes
        }

        stop.departure = stop.planned_departure + 1m * minutes
      }
      :moves_to(platform) => if i == at { stop.platform = platform }
      :cancels(is_canceled, onward) => if (i == at or onward) and stop.is_canceled != is_canceled {
        stop.is_canceled = is_canceled
        stop.canceled_at = if is_canceled { now } else { none }
      }
    }
  }

  stops
}

pub data HasReports {}

spec fn as_planned(stop: Stop) -> Stop {
  Stop {
    ..stop,
    platform: stop.planned_platform,
    arrival: stop.planned_arrival,
    departure: stop.planned_departure,
    is_canceled: false,
    canceled_at: none,
  }
}

spec fn is_reported(section: Section) -> Bool {
  section.stops.any(stop => Stop { ..stop, canceled_at: none } != as_planned(stop))
}

spec fn is_planned_as(section: Section, sent: Section) -> Bool {
  (section.name, section.stops.size) == (sent.name, sent.stops.size)
    and every i, stop in sent.stops { as_planned(section.stops[i]) == as_planned(stop) }
}

// Whether `stop` still has all that was reported of `was`. Only another planned platform ends a
// reported one.
spec fn keeps_reports(was: Stop, stop: Stop) -> Bool {
  (stop.station, stop.arrival, stop.departure) == (was.station, was.arrival, was.departure)
    and (stop.planned_arrival, stop.planned_departure)
      == (was.planned_arrival, was.planned_departure)
    and (stop.is_canceled, stop.canceled_at) == (was.is_canceled, was.canceled_at)
    and if stop.planned_platform == was.planned_platform { stop.platform == was.platform }
}

// Staff may send a timetable again, which mustn't make a late or canceled train look punctual. So a
// section with the same name, stations and planned times keeps its reports.
pub fn with_earlier_reports(run: Train, earlier: Train) -> Train {
  // Whatever is sent, no report is lost.
  claim every name: Text {
    if succeeds and earlier.section(name) is some(known) and is_reported(known) {
      result.section(name) is some(kept)
        and kept.stops.size == known.stops.size
        and every i, was in known.stops { keeps_reports(was, kept.stops[i]) }
    }
  }

  // Nor is there a new way round one. While there's any, each section calls only where it did.
  claim if succeeds and earlier.sections.any(known => is_reported(known)) {
    every section in result.sections {
      earlier.section(section.name) is some(known) and every stop in section.stops {
        any was in known.stops { was.station == stop.station }
      }
    }
  }

  // A train with no reports is never refused.
  claim if fails { earlier.sections.any(known => is_reported(known)) }

  // Apart from its reports, it's the train that was sent.
  claim if succeeds {
    result.name == run.name
      and result.sections.size == run.sections.size
      and every i, sent in run.sections { is_planned_as(result.sections[i], sent) }
  }

  if is_refused(run, earlier) { fail HasReports {} }
  sections = run.sections.map(sent => {
    known = earlier.section(sent.name) else return sent
    if is_same_run(sent, known) { corrected(known, sent) } else { sent }
  })

  Train { name: run.name, sections }
}

// A train is refused if it would lose a report, or get round one by a call that the report missed.
fn is_refused(run: Train, earlier: Train) -> Bool {
  if not earlier.sections.any(known => has_reports(known)) { return false }
  earlier.sections.any(known => loses_reports(run, known))
    or run.sections.any(sent => adds_calls(sent, earlier))
}

// Whether this section has reports, and is left out or is sent with other stations or times.
fn loses_reports(run: Train, known: Section) -> Bool {
  has_reports(known) and not (run.section(known.name) is some(sent) and is_same_run(sent, known))
}

fn has_reports(section: Section) -> Bool {
  section.stops.any(stop => {
    stop.is_canceled
      or stop.platform != stop.planned_platform
      or (stop.arrival, stop.departure) != (stop.planned_arrival, stop.planned_departure)
  })
}

// Whether this section is new to the train, or has a station that's new to it.
fn adds_calls(sent: Section, earlier: Train) -> Bool {
  known = earlier.section(sent.name) else return true
  sent.stops.any(stop => known.find_stop(stop.station) is none)
}

fn is_same_run(sent: Section, known: Section) -> Bool {
  sent.stops.size == known.stops.size and every i, stop in sent.stops {
    was = known.stops[i]
    stop.station == was.station
      and (stop.planned_arrival, stop.planned_departure)
        == (was.planned_arrival, was.planned_departure)
  }
}

// Takes from `sent` all that may differ between two plans of the same run.
fn corrected(known: Section, sent: Section) -> Section {
  require is_same_run(sent, known)
  claim is_planned_as(result, sent)
  claim every i, was in known.stops { keeps_reports(was, result.stops[i]) }

  stops = List.filled_by(known.stops.size, i => {
    (was, stop) = (known.stops[i], sent.stops[i])
    Stop {
      ..was,
      platform: if stop.planned_platform == was.planned_platform {
        was.platform
      } else {
        stop.platform
      },
      planned_platform: stop.planned_platform,
      may_board: stop.may_board,
      may_alight: stop.may_alight,
    }
  })

  Section { name: sent.name, stops }
}
