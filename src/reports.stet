// The routes by which staff report delays, new platforms and canceled stops.
import error
import json { Json }
import server/http { Request, Response, Staff }
import server/verbs { Verbs }
import ./running { Report }
import ./state { database }
import ./station { Id, Platform }
import ./train { SectionName }
import ./walking { Minutes }

pub fn add_routes(edit router: http.Router<Text>) {
  router.write("POST /trains/:id/delays", report_delay)
  router.write("POST /trains/:id/platforms", report_platform)
  router.write("POST /trains/:id/cancellations", report_cancellation)
}

data Delay is Json {
  station: Id,
  section: SectionName?,
  minutes: Minutes,
  departure_only: Bool = false,
}

fn report_delay(staff: Staff<Text>, request: Request, id: Id, sent: Delay) -> Response {
  report: Report = if sent.departure_only {
    :leaves_late(sent.minutes)
  } else {
    :arrives_late(sent.minutes)
  }

  save(staff, request, id, sent.station, sent.section, report)
}

data NewPlatform is Json { station: Id, section: SectionName?, platform: Platform }

fn report_platform(staff: Staff<Text>, request: Request, id: Id, sent: NewPlatform) -> Response {
  save(staff, request, id, sent.station, sent.section, :moves_to(sent.platform))
}

data Cancellation is Json {
  station: Id,
  section: SectionName?,
  onward: Bool = false,
  is_canceled: Bool = true,
}

fn report_cancellation(
  staff: Staff<Text>,
  request: Request,
  id: Id,
  sent: Cancellation,
) -> Response {
  save(staff, request, id, sent.station, sent.section, :cancels(sent.is_canceled, sent.onward))
}

fn save(
  staff: Staff<Text>,
  request: Request,
  id: Str,
  station: Str,
  section: Text?,
  report: Report,
) -> Response {
  database.write(request, staff, (state, tx) => {
    run = error.found(state.timetable.trains.get(id))
    reported = running.with_report(run, station, section, report, tx.now) catch e {
      fail match e {
        :no_such_stop => error.conflict("no such section calls there", code: "no_such_stop")
        :times_go_backward =>
          error.conflict("correct the earlier delay first", code: "times_go_backward")
      }
    }

    state.timetable.trains.put(id, reported)
    http.empty(204)
  })
}
