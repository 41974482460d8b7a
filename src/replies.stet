// What a traveler is sent about her journey.
import format
import json { Json }
import ./instruction { Details, Instruction, Kind }
import ./itinerary { Itinerary }
import ./journey { Journey }
import ./revision { Revision }
import ./rules
import ./station { Id, Platform }
import ./timetable { Timetable }
import ./wording { Templates }

type Status = aboard | walking | waiting | arrived

// If she's aboard, `station` is where she boarded.
pub data Whereabouts is Json {
  destination: Text,
  status: Status,
  station: Text,
  platform: Text? = none,
  train: Text? = none,
  section: Text? = none,
}

pub fn whereabouts(trip: Journey) -> Whereabouts {
  destination = trip.destination
  match trip.position {
    :aboard(seat) => Whereabouts {
      destination,
      status: :aboard,
      station: seat.boarded_at,
      train: seat.train,
      section: seat.section,
    }
    :walking(walk) => Whereabouts { destination, status: :walking, station: walk.station }
    :waiting(wait) => Whereabouts {
      destination,
      status: :waiting,
      station: wait.station,
      platform: wait.platform,
    }
    :arrived(_) => Whereabouts { destination, status: :arrived, station: destination }
  }
}

pub data Call { station: Text, platform: Text, time: Moment }

// For a ride that follows a change, the minutes that she has for it and the minutes that she needs.
pub data Change { minutes: Int, required_minutes: Int }

pub data RideReply {
  train: Text,
  name: Text,
  section: Text,
  from: Call,
  to: Call,
  change: Change?,
  lifts: List<Id>,
}

pub data FallbackReply { expected_arrival: Moment, rides: List<RideReply> }

// A ride of her plan, and what she does if she misses it.
pub data PlannedRide { ride: format.Flat<RideReply>, fallback: FallbackReply? }

pub data InstructionReply {
  kind: Kind,
  text: Text,
  language: Text,
  station: Text,
  details: Details?,
}

pub data Advice {
  instruction: InstructionReply,
  expected_arrival: Moment?,
  arrival_with_stairs: Moment?,
  exit: Call?,
  plan_number: Int,
  plan: List<PlannedRide>,
}

pub Advice is Json { writes_null = true }

// Whether this is the revision, as she's sent it: its instruction, exit, plan and fallbacks.
pub spec fn Advice.tells(
  self,
  timetable: Timetable,
  revised: Revision,
  templates: Templates,
) -> Bool {
  said = Instruction {
    kind: @instruction.kind,
    station: @instruction.station,
    details: @instruction.details,
    needs_stairs: @arrival_with_stairs is not none,
  }

  said.follows(timetable, revised)
    and (if revised.exit is some(exit) {
      stop = exit.ride.end()
      @exit is some(call)
        and (call.station, call.platform, call.time) == (stop.station, stop.platform, exit.time)
        and @instruction.text.bytes
          == templates.words(said) + [' '] + templates.words(instruction.for_exit(exit))
    } else {
      @exit is none and @instruction.text.bytes == templates.words(said)
    })
    and @arrival_with_stairs == revised.with_stairs?.arrival()
    and @plan_number == revised.journey.plan_number
    and if revised.itinerary is some(plan) {
      @expected_arrival == plan.arrival() and shows_plan(@plan, plan, revised.fallbacks)
    } else {
      @expected_arrival is none and @plan.is_empty()
    }
}

spec fn shows_plan(sent: [PlannedRide], plan: Itinerary, fallbacks: [Itinerary?]) -> Bool {
  sent.size == plan.rides.size and every at in 0..sent.size {
    shows_ride(sent[at].ride.value, plan, at)
      and if fallbacks.get(at) is some(some(onward)) {
        sent[at].fallback is some(shown)
          and shown.expected_arrival == onward.arrival()
          and shown.rides.size == onward.rides.size
          and every i in 0..shown.rides.size { shows_ride(shown.rides[i], onward, i) }
      } else {
        sent[at].fallback is none
      }
  }
}

spec fn shows_ride(sent: RideReply, plan: Itinerary, at: Int) -> Bool {
  ride = plan.rides.get(at) else return false
  (start, end) = (ride.start(), ride.end())
  off = rules.time_off(plan.situation, plan.rides, at)
  (sent.train, sent.name, sent.section) == (ride.train, ride.name, ride.section.name)
    and (sent.from.station, sent.from.platform, sent.from.time)
      == (start.station, start.platform, start.departure)
    and (sent.to.station, sent.to.platform, sent.to.time) == (end.station, end.platform, off)
    and (every lift in sent.lifts {
      plan.situation.walker.step_free and not ride.place.broken_lifts.has(lift)
    })
    and if at > 0 {
      sent.change is some(change) and change.minutes >= change.required_minutes
    }
}

pub fn advice(
  timetable: Timetable,
  revised: Revision,
  language: Str,
  templates: Templates,
) -> Advice {
  claim result.tells(timetable, revised, templates)

  next = instruction.next(timetable, revised)
  var text = templates.say(next)
  if revised.exit is some(exit) { text += " " + templates.say(instruction.for_exit(exit)) }

  Advice {
    instruction: InstructionReply {
      kind: next.kind,
      text,
      language,
      station: next.station,
      details: next.details,
    },
    expected_arrival: revised.itinerary?.arrival(),
    arrival_with_stairs: revised.with_stairs?.arrival(),
    exit: revised.exit.map(exit => {
      stop = exit.ride.end()
      Call { station: stop.station, platform: stop.platform, time: exit.time }
    }),
    plan_number: revised.journey.plan_number,
    plan: if revised.itinerary is some(plan) { planned_rides(plan, revised.fallbacks) } else { [] },
  }
}

fn planned_rides(plan: Itinerary, fallbacks: [Itinerary?]) -> List<PlannedRide> {
  claim shows_plan(result, plan, fallbacks)

  var planned = List<PlannedRide>()
  for at, ride in rides(plan) {
    fallback = fallbacks[at].map(onward => FallbackReply {
      expected_arrival: onward.arrival(),
      rides: rides(onward),
    })

    planned.push(PlannedRide { ride: format.Flat { value: ride }, fallback })
  }

  planned
}

fn rides(plan: Itinerary) -> List<RideReply> {
  claim result.size == plan.rides.size
    and every at in 0..result.size { shows_ride(result[at], plan, at) }

  List.filled_by(plan.rides.size, at => {
    ride = plan.rides[at]
    (start, end) = (ride.start(), ride.end())
    RideReply {
      train: ride.train,
      name: ride.name,
      section: ride.section.name,
      from: Call { station: start.station, platform: start.platform, time: start.departure },
      to: Call { station: end.station, platform: end.platform, time: plan.time_off(at) },
      change: if at == 0 { none } else { change_before(plan, at) },
      lifts: lifts_before(plan, at),
    }
  })
}

fn change_before(plan: Itinerary, at: Size) -> Change {
  (left, next) = (plan.rides[at - 1].end(), plan.rides[at])
  walker = plan.situation.walker
  seconds = walker.seconds_between(next.place, left.platform, next.start().platform)
    else panic("each change of a checked plan has a way")
  Change {
    minutes: (next.start().departure - plan.time_off(at - 1)).seconds() / 60,
    required_minutes: walker.required_minutes(seconds),
  }
}

// Those on the walk to this ride, from the platform that she was last known to be on.
fn lifts_before(plan: Itinerary, at: Size) -> List<Id> {
  from: Platform? = match plan.situation.position {
    _ if at > 0 => plan.rides[at - 1].end().platform
    :waiting(wait) => wait.platform
    :walking(walk) => walk.from
    :aboard(_) | :arrived(_) => return []
  }

  ride = plan.rides[at]
  plan.situation.walker.lifts_between(ride.place, from, ride.start().platform)
}
