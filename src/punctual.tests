// Drawn journeys on which nothing goes wrong.
import random
import ./drawn
import ./instruction
import ./journey { Journey }
import ./position { Aboard }
import ./progress
import ./revision
import ./sample
import ./station { Station, Walk }
import ./timetable { Timetable }
import ./traveler { Profile }

// She asks twice a minute, and does just what she's told, at the time that she's told.
fn expect_to_arrive_as_promised(railway: Timetable, profile: Profile, from: Str, to: Str) {
  var now = sample.at("09:20")
  var trip = Journey(from, to, now)
  var promised = revision.revise(railway, trip, profile, now).itinerary?.arrival() else return
  var plans = 1
  while trip.position is not :arrived(_) {
    revised = revision.revise(railway, trip, profile, now)
    trip = revised.journey

    // Boarding puts her on another platform, from which a better train may be within reach.
    if trip.plan_number > plans {
      sooner = revised.itinerary?.arrival() else panic("a new plan has an arrival")
      expect trip.plan[0].from == trip.plan[0].to
      expect promised - sooner > 1m * profile.threshold_minutes
      promised = sooner
      plans += 1
    }

    expect trip.plan_number == plans and now <= promised
    (next, leg) = (instruction.next(railway, revised), trip.plan[0])
    if next.details is some(details) and now < details.time {
      now += 30s
    } else if next.kind is :go_to_platform {
      seat = Aboard { train: leg.train, section: leg.section, boarded_at: next.station }
      trip = progress.boarded(trip, seat)
    } else {
      off = if leg.from == leg.to { instruction.Kind.get_off_early } else { :get_off }
      expect next.kind == off or next.kind is :change_coaches
      trip = progress.arrived(railway, trip, profile, next.station, now)
    }
  }

  expect trip.position == :arrived(promised)
}

test "if nothing is reported, following the instructions gets her there as promised" (seed: u64) {
  var rng = random.new(seed)
  ids: List<Text> = ["a", "b", "c", "d", "e", "f", "g", "h"]
  var railway = drawn.random_railway(edit rng, ids)
  profile = Profile { pace_percent: rng.between(50, 200), min_change_minutes: rng.below(4) }
  destination = drawn.pick(edit rng, ids[1..])
  expect_to_arrive_as_promised(railway, profile, "a", destination)

  drawn.add_accesses(edit rng, edit railway)
  expect_to_arrive_as_promised(railway, Profile { ..profile, step_free: true }, "a", destination)
}

// Her only way is through "a", where she hasn't time to walk from one train to the other.
test "she arrives as promised if she has to ride out and back to reach her platform" (seed: u64) {
  var rng = random.new(seed)
  var railway = drawn.random_railway(edit rng, ["a", "b", "c", "d", "e"], 20)
  for id in ["home", "away"] {
    railway.stations.put(id, Station { name: id, walk_seconds: 60 })
  }

  far = Walk { from: "west", to: "east", seconds: 3_600 }
  railway.stations.put("a", Station { name: "a", walk_seconds: rng.between(1, 150), walks: [far] })
  railway.trains.put("in", sample.train_of("in", "A=home 1 09:25, a west 09:{rng.between(35, 59)}"))
  railway.trains.put("on", sample.train_of("on", "A=a east 10:{rng.between(15, 34)}, away 1 11:00"))
  profile = Profile { pace_percent: rng.between(100, 200), min_change_minutes: rng.below(4) }
  expect_to_arrive_as_promised(railway, profile, "home", "away")
}
