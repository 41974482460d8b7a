// What staff report about a train as it runs.
import ./station { Platform }
import ./train { Section, Stop, Train }
import ./walking { Minutes }

pub type Report =
  // A delay is counted from the timetable, and holds for the rest of the run.
  | arrives_late(Minutes)
  | leaves_late(Minutes)
  | moves_to(Platform)
  | cancels(is_canceled: Bool, onward: Bool)

pub type ReportError = no_such_stop | times_go_backward

// A stop after a report, which is about this stop or else about an earlier one of its section.
spec fn after_report(stop: Stop, is_named: Bool, report: Report) -> Stop {
  match report {
    :arrives_late(minutes) | :leaves_late(minutes) => Stop {
      ..stop,
      arrival: if is_named and report is :leaves_late(_) {
        stop.arrival
      } else {
        stop.planned_arrival + 1m * minutes
      },
      departure: stop.planned_departure + 1m * minutes,
    }
    :moves_to(platform) => if is_named { Stop { ..stop, platform } } else { stop }
    :cancels(is_canceled, onward) => if is_named or onward {
      Stop { ..stop, is_canceled }
    } else {
      stop
    }
  }
}

spec fn shows_report(before: [Stop], after: [Stop], at: Int, report: Report) -> Bool {
  after.size == before.size and every i in 0..before.size {
    after[i] == if i < at { before[i] } else { after_report(before[i], i == at, report) }
  }
}

// Applies a report to the named section, or else to every section that calls at the station.
pub fn with_report(run: Train, station: Str, only_section: Text?, report: Report) -> Train {
  claim if succeeds {
    result.name == run.name
      and result.sections.size == run.sections.size
      and every i, before in run.sections {
        after = result.sections[i]
        named = before.stops.find_where(stop => stop.station == station)
        if named is some(at) and (only_section else before.name) == before.name {
          after.name == before.name and shows_report(before.stops, after.stops, at, report)
        } else {
          after == before
        }
      }
  }

  var sections = List<Section>(), is_found = false
  for section in run.sections {
    is_meant = only_section is none or only_section == section.name
    if is_meant and section.find_stop(station) is some(at) {
      stops = reported_stops(section.stops, at, report)
      if not train.runs_forward(stops) { fail ReportError.times_go_backward }
      sections.push(Section { name: section.name, stops })
      is_found = true
    } else {
      sections.push(section)
    }
  }

  if not is_found { fail ReportError.no_such_stop }
  Train { name: run.name, sections }
}

fn reported_stops(take stops: List<Stop>, at: Size, report: Report) -> List<Stop> {
  claim shows_report(old stops, result, at, report)

  for i in at..stops.size {
    edit stop = stops[i]
    match report {
      :arrives_late(minutes) | :leaves_late(minutes) => {
        if i > at or report is :arrives_late(_) {
          stop.arrival = stop.planned_arrival + 1m * minutes
        }

        stop.departure = stop.planned_departure + 1m * minutes
      }
      :moves_to(platform) => if i == at { stop.platform = platform }
      :cancels(is_canceled, onward) => if i == at or onward { stop.is_canceled = is_canceled }
    }
  }

  stops
}

// Whether `stop` still has all that was reported of `was`. Only another planned platform ends a
// reported one.
spec fn keeps_reports(was: Stop, stop: Stop) -> Bool {
  (stop.station, stop.arrival, stop.departure) == (was.station, was.arrival, was.departure)
    and (stop.planned_arrival, stop.planned_departure)
      == (was.planned_arrival, was.planned_departure)
    and stop.is_canceled == was.is_canceled
    and if stop.planned_platform == was.planned_platform { stop.platform == was.platform }
}

// Staff may send a timetable again, which mustn't make a late or canceled train look punctual. So a
// section that's planned as it was before keeps its reports.
pub fn with_earlier_reports(take run: Train, earlier: Train) -> Train {
  // Whatever is sent, no report is lost.
  claim every name: Text {
    if succeeds
        and earlier.section(name) is some(known)
        and known.stops.any(was => was != as_planned(was)) {
      result.section(name) is some(kept)
        and kept.stops.size == known.stops.size
        and every i, was in known.stops { keeps_reports(was, kept.stops[i]) }
    }
  }

  for edit section in run.sections {
    known = earlier.section(section.name) else continue
    if known.stops.map(stop => as_planned(stop)) == section.stops { section = known }
  }

  run
}

fn as_planned(stop: Stop) -> Stop {
  Stop {
    ..stop,
    platform: stop.planned_platform,
    arrival: stop.planned_arrival,
    departure: stop.planned_departure,
    is_canceled: false,
  }
}
