// Drawn changes in Bern, on the real server. A diary of what she did and heard decides whether she
// missed her train, by the rule in README.md. It calls none of the real code.
import json
import random
import server/scenarios { TestClient, wait }
import ./drawn
import ./model
import ./sample { at }
import ./scenes { arrive, ask, board, by_ic10, cancel, delay, move, reach, under_way, wait_until }
import ./station { Station, Walk }
import ./train { Stop, Train }
import ./walking { Walker }

with scenarios

// That she missed it, or the first reason why that isn't so.
type Verdict =
  | missed
  | other_change
  | same_platform
  | too_little_time
  | time_to_spare
  | moved_or_canceled
  | held
  | told_otherwise
  | boarded_too_soon
  | boarded_it_or_elsewhere
  | confirmed_a_place

type Diary {
  rng: random.Rng,
  admin: TestClient,
  ann: TestClient,
  bern: Station,
  now: Moment,
  told: (Text, Text, Text)? = none,  // The two platforms and the train, as she last heard aboard.
  got_off: Moment? = none,
  heard_otherwise: List<Moment> = [],
  thun_canceled_at: Moment? = none,
  has_confirmed_a_place: Bool = false,
}

// Time passes in steps of 20 s, so that things often happen just as a minute starts.
fn Diary.pass(edit self, steps: Int) {
  @now += 20s * steps
  wait(@now - Clock.now() + 1ms)
}

fn Diary.listen(edit self) {
  advice = ask(@ann)
  rides = advice.int_at("plan.size")
  if @got_off is none {
    @told = if rides == 2 and advice.text_at("plan.0.to.station") == "bern" {
      (
        advice.text_at("plan.0.to.platform"),
        advice.text_at("plan.1.from.platform"),
        advice.text_at("plan.1.train"),
      )
    } else {
      none
    }
  } else if rides == 0
      or (advice.text_at("plan.0.from.platform"), advice.text_at("plan.0.train"))
        != (@told?.1 else "", @told?.2 else "") {
    @heard_otherwise.push(@now)
  }
}

fn Diary.report(edit self) {
  match @rng.below(9) {
    0..=3 => delay(@admin, "RE10", "bern", @rng.below(7))
    4 | 5 => move(@admin, "RE10", "bern", drawn.pick(edit @rng, ["4", "9", "10"]))
    6 => move(@admin, "IC10", "bern", drawn.pick(edit @rng, ["4", "5"]))
    else => {
      station = drawn.pick(edit @rng, ["bern", "thun"])
      cancel(@admin, "RE10", station)
      @thun_canceled_at = @thun_canceled_at else @now
    }
  }
}

fn Diary.in_bern(self, train: Str) -> Stop {
  run = json.decode<Train>(@admin.get("/trains/{train}").body)
  run.sections[0].stops.first_where(stop => stop.station == "bern") else panic("it calls there")
}

fn Diary.judge(self, walker: Walker, boarded: Str, station: Str) -> Verdict {
  (from, to, train) = @told else return :other_change
  if @in_bern("IC10").platform != from { return :other_change }
  if from == to { return :same_platform }

  stop = @in_bern(train)
  minute = (@got_off else panic("she got off")).round_down(1m)
  spare = stop.departure - minute - model.change_time(@bern, walker, from, to)
  if spare < 0s { return :too_little_time }
  if spare > 5m { return :time_to_spare }

  over = stop.departure + 1m
  if stop.platform != to or stop.is_canceled { return :moved_or_canceled }
  if train == "RE10" and (@thun_canceled_at else over) < over { return :held }
  if @heard_otherwise.any(time => time < over) { return :told_otherwise }
  if @now < over { return :boarded_too_soon }
  if boarded == train or station != "bern" { return :boarded_it_or_elsewhere }
  if @has_confirmed_a_place { :confirmed_a_place } else { :missed }
}

fn Diary.walker(self) -> Walker {
  profile = @ann.get("/profile")
  Walker { pace: profile.int_at("pace_percent"), min_minutes: profile.int_at("min_change_minutes") }
}

// Whatever her pace, she needs up to six minutes from platform 4 to platform 9.
fn Diary.new(seed: u64, admin: TestClient, ann: TestClient) -> Diary {
  var rng = random.new(seed)
  pace = rng.between(50, 500)
  walk = Walk { from: "4", to: "9", seconds: rng.between(180, 360) * 100 / pace }
  bern = Station { name: "Bern", walk_seconds: 24_000 / pace, walks: [walk] }
  expect admin.put("/stations/bern", json.encode(bern)).status() == 204
  profile = json.object().put("pace_percent", pace).put("min_change_minutes", rng.below(6))
  expect ann.patch("/profile", profile.finish()).status() == 200
  wait_until("10:20")
  Diary { rng, admin, ann, bern, now: at("10:20") }
}

fn Diary.change(edit self) -> Verdict {
  if @rng.chance(0.4) { @report() }
  @listen()
  if @rng.chance(0.1) { @report() }
  @pass(30 + @rng.below(5))
  _ = arrive(@ann, "bern")
  @got_off = @now

  for _ in 0..6 {
    @pass(1 + @rng.below(6))
    match @rng.below(50) {
      0..=7 => @report()
      8..=32 => @listen()
      33 => {
        _ = if @rng.chance(0.5) { reach(@ann, "bern", "9") } else { arrive(@ann, "olten") }
        @has_confirmed_a_place = true
      }
      else => _ = arrive(@ann, "bern")
    }
  }

  @pass(if @rng.chance(0.7) { 150 } else { 1 })
  (train, station) = match @rng.below(12) {
    0 => ("RE10", "bern")
    1 => ("IC11", "olten")
    else => ("RE11", "bern")
  }

  before = @walker()
  verdict = @judge(before, train, station)
  expect board(@ann, train, "A", station).status() == 200
  learned = @walker().pace
  if verdict is :missed {
    expect learned == min(500, (before.pace * 125 + 99) / 100)
  } else {
    expect learned <= before.pace
  }

  _ = board(@ann, drawn.pick(edit @rng, [train, "IC11"]), "A", station)
  expect @walker().pace == learned
  verdict
}

fn draw(seed: u64) -> Verdict {
  var verdict = Verdict.missed
  under_way(by_ic10(), (admin, ann) => {
    var diary = Diary(seed, admin, ann)
    verdict = diary.change()
  })

  verdict
}

test "a boarding slows her pace exactly if she has missed a change" (seed: u64) {
  set_time_limit(120s)
  _ = draw(seed)
}

test "the drawn changes meet every part of the rule" {
  set_time_limit(120s)
  verdicts = List.filled_by(100, seed => draw(u64(seed)))
  expect Verdict.all.filter(verdict => not verdicts.has(verdict)) == []
}
