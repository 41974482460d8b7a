// Puts an instruction into a traveler's language.
import json { Json }
import tzdata
import ./instruction { Instruction }

const ride_names: [Str] = ["station", "platform", "time", "train", "section"]

type RideTemplate = Text
  where is_template(it, ride_names),
    "must be 1 to 500 bytes, with only station, platform, time, train or section in braces"

type EndTemplate = Text
  where is_template(it, ["station"]), "must be 1 to 500 bytes, with only station in braces"

// A language has a template for every kind of instruction, so a journey never mixes two.
pub data Templates is Json {
  go_to_platform: RideTemplate,
  board: RideTemplate,
  stay_aboard: RideTemplate,
  get_off: RideTemplate,
  get_off_early: RideTemplate,
  change_coaches: RideTemplate,
  arrived: EndTemplate,
  no_route: EndTemplate,
  needs_stairs: EndTemplate? = none,  // Without it, `no_route` is used.
}

// For as long as staff have supplied no English of their own. It isn't a constant, since a proof
// would then have to show that each text is a template, and can't work that out.
pub fn english() -> Templates {
  Templates {
    go_to_platform: `In {station}, go to platform {platform} for {train} at {time}, section {section}.`,
    board: `Board section {section} of {train} on platform {platform}. It leaves at {time}.`,
    stay_aboard: `Stay aboard until {station}, at {time}.`,
    get_off: `Get off at {station}, at {time}.`,
    get_off_early: `Your plan has changed. Get off early, at {station}, at {time}.`,
    change_coaches: `At {station}, at {time}, step out and change to section {section} of {train}.`,
    arrived: `You have arrived in {station}.`,
    no_route: `No train to {station} is known from here. Please ask the staff.`,
    needs_stairs: `No step-free way to {station} is known from here. Please ask the staff.`,
  }
}

fn is_template(text: Str, names: [Str]) -> Bool {
  1 <= text.size <= 500 and fill(text, names.map(name => (name, ""))) is not none
}

// The template, with each name in braces replaced by its value.
spec fn filled_in(template: [u8], values: [(Str, Str)]) -> [u8] {
  decreases template.size

  (plain, after) = template.cut('{')
  opened = after else return plain
  (name, closed) = opened.cut('}')
  rest = closed else return plain
  value = values.first_where(pair => pair.0.bytes == name)?.1 else ""
  plain + value.bytes + filled_in(rest, values)
}

// Returns none if a brace isn't part of a name in `values`. A value's own braces are left alone.
fn fill(template: Str, values: [(Str, Str)]) -> Text? {
  claim if result is some(text) { text.bytes == filled_in(template, values) }

  var filled = "", rest = template
  loop {
    invariant filled.bytes + filled_in(rest, values) == filled_in(template, values)

    (plain, after) = rest.cut('{')
    if plain.has('}') { return none }
    filled.add(plain)
    (name, remainder) = (after else return filled).cut('}')
    filled.add((try values.first_where(value => value.0 == name)).1)
    rest = try remainder
  }
}

fn Templates.for_instruction(self, next: Instruction) -> Str {
  match next.kind {
    :go_to_platform => @go_to_platform
    :board => @board
    :stay_aboard => @stay_aboard
    :get_off => @get_off
    :get_off_early => @get_off_early
    :change_coaches => @change_coaches
    :arrived => @arrived
    :no_route if next.needs_stairs and @needs_stairs is some(template) => template
    :no_route => @no_route
  }
}

// The template for this kind of instruction, with each value in its own place.
pub spec fn Templates.words(self, next: Instruction) -> [u8] {
  template = match next.kind {
    :go_to_platform => @go_to_platform[..]
    :board => @board
    :stay_aboard => @stay_aboard
    :get_off => @get_off
    :get_off_early => @get_off_early
    :change_coaches => @change_coaches
    :arrived => @arrived
    :no_route => if next.needs_stairs { @needs_stairs else @no_route } else { @no_route }
  }

  details = next.details else return filled_in(template, [("station", next.station)])
  filled_in(template, [
    ("station", next.station),
    ("platform", details.platform),
    ("time", swiss_clock(details.time)),
    ("train", details.train),
    ("section", details.section),
  ])
}

pub fn Templates.say(self, next: Instruction) -> Text {
  claim result.bytes == @words(next)

  template = @for_instruction(next)
  text = if next.details is some(details) {
    clock = swiss_clock(details.time)
    fill(template, [
      ("station", next.station),
      ("platform", details.platform),
      ("time", clock),
      ("train", details.train),
      ("section", details.section),
    ])
  } else {
    fill(template, [("station", next.station)])
  }

  text else panic("a template names only what its kind of instruction has")
}

// A time as the station's clocks show it.
fn swiss_clock(time: Moment) -> Text {
  (tzdata.load("Europe/Zurich") else panic("that zone is built in")).format("%H:%M", time)
}
