// One dated run of a train. Each section has its own stops, which is how a train divides.
import json { Json }
import server/store
import ./station { Id, Name, Platform }

// As it's shown to travelers, such as "A" or "1-4".
pub type SectionName = Text where 1 <= it.size <= 32

// `platform`, `arrival` and `departure` are what's expected now, which is all that a plan looks at.
pub data Stop {
  station: Id,
  platform: Platform,
  planned_platform: Platform,
  planned_arrival: Moment,
  planned_departure: Moment,
  arrival: Moment,
  departure: Moment,
  may_board: Bool = true,
  may_alight: Bool = true,
  is_canceled: Bool = false,
  canceled_at: Moment? = none,  // A cancellation that was saved without this counts as in time.
}

pub Stop is store.Row
pub Stop is Json { skip canceled_at }

pub fn Stop.lets_on(self) -> Bool { @may_board and not @is_canceled }
pub fn Stop.lets_off(self) -> Bool { @may_alight and not @is_canceled }

// The timetable is in whole minutes, so a train may still be there until the one in which it leaves
// is over.
pub fn Stop.is_minute_over(self, now: Moment) -> Bool { @departure < now.round_down(1m) }

pub data Section { name: SectionName, stops: List<Stop> } where runs_forward(stops)

pub data Train is Json { name: Name, sections: List<Section> }

pub fn runs_forward(stops: [Stop]) -> Bool {
  stops.all(stop => stop.arrival <= stop.departure)
    and every i in 1..stops.size { stops[i - 1].departure <= stops[i].arrival }
}

// A section calls at a station at most once, so the station identifies the stop.
pub fn Section.find_stop(self, station: Str) -> Size? {
  @stops.find_where(stop => stop.station == station)
}

// Whether it never leaves this stop, as at the end of its run. It's held at an earlier one if every
// later stop was canceled by the end of the minute in which it's due to leave.
pub fn Section.ends_at(self, at: Size) -> Bool {
  require at < @stops.size

  departure = @stops[at].departure
  @stops[at + 1..].all(
    later => later.is_canceled and (later.canceled_at else departure) - departure < 1m
  )
}

pub fn Train.section(self, name: Str) -> read Section? {
  @sections.first_where(section => section.name == name)
}
