// What a traveler is sent about her journey.
import format
import json { Json }
import ./instruction { Details, Kind }
import ./itinerary { Itinerary }
import ./journey { Journey }
import ./languages
import ./revision { Revision }
import ./state { State }

type Status = aboard | walking | waiting | arrived

// If she's aboard, `station` is where she boarded.
pub data Whereabouts is Json {
  destination: Text,
  status: Status,
  station: Text,
  platform: Text? = none,
  train: Text? = none,
  section: Text? = none,
}

pub fn whereabouts(trip: Journey) -> Whereabouts {
  destination = trip.destination
  match trip.position {
    :aboard(seat) => Whereabouts {
      destination,
      status: :aboard,
      station: seat.boarded_at,
      train: seat.train,
      section: seat.section,
    }
    :walking(walk) => Whereabouts { destination, status: :walking, station: walk.station }
    :waiting(wait) => Whereabouts {
      destination,
      status: :waiting,
      station: wait.station,
      platform: wait.platform,
    }
    :arrived(_) => Whereabouts { destination, status: :arrived, station: destination }
  }
}

pub data Call { station: Text, platform: Text, time: Moment }

// For a ride that follows a change, the minutes that she has for it and the minutes that she needs.
pub data Change { minutes: Int, required_minutes: Int }

pub data RideReply { train: Text, name: Text, section: Text, from: Call, to: Call, change: Change? }

pub data FallbackReply { expected_arrival: Moment, rides: List<RideReply> }

// A ride of her plan, and what she does if she misses it.
pub data PlannedRide { ride: format.Flat<RideReply>, fallback: FallbackReply? }

pub data InstructionReply {
  kind: Kind,
  text: Text,
  language: Text,
  station: Text,
  details: Details?,
}

pub data Advice {
  instruction: InstructionReply,
  expected_arrival: Moment?,
  plan_number: Int,
  plan: List<PlannedRide>,
}

pub Advice is Json { writes_null = true }

pub fn advice(state: State, revised: Revision, wanted_language: Str) -> Advice {
  next = instruction.next(state.timetable, revised)
  (language, templates) = languages.closest(state, wanted_language)
  Advice {
    instruction: InstructionReply {
      kind: next.kind,
      text: templates.say(next),
      language,
      station: next.station,
      details: next.details,
    },
    expected_arrival: revised.itinerary?.arrival(),
    plan_number: revised.journey.plan_number,
    plan: if revised.itinerary is some(plan) { planned_rides(plan, revised.fallbacks) } else { [] },
  }
}

fn planned_rides(plan: Itinerary, fallbacks: [Itinerary?]) -> List<PlannedRide> {
  var planned = List<PlannedRide>()
  for at, ride in rides(plan) {
    fallback = fallbacks[at].map(onward => FallbackReply {
      expected_arrival: onward.arrival(),
      rides: rides(onward),
    })

    planned.push(PlannedRide { ride: format.Flat { value: ride }, fallback })
  }

  planned
}

fn rides(plan: Itinerary) -> List<RideReply> {
  List.filled_by(plan.rides.size, at => {
    ride = plan.rides[at]
    (start, end) = (ride.start(), ride.end())
    RideReply {
      train: ride.train,
      name: ride.name,
      section: ride.section.name,
      from: Call { station: start.station, platform: start.platform, time: start.departure },
      to: Call { station: end.station, platform: end.platform, time: plan.exit_time(at) },
      change: if at == 0 { none } else { change_before(plan, at) },
    }
  })
}

fn change_before(plan: Itinerary, at: Size) -> Change {
  (left, next) = (plan.rides[at - 1].end(), plan.rides[at])
  seconds = next.place.seconds_between(left.platform, next.start().platform)
  Change {
    minutes: (next.start().departure - plan.exit_time(at - 1)).seconds() / 60,
    required_minutes: plan.situation.walker.required_minutes(seconds),
  }
}
