import ./instruction { Details }
import ./sample { at }

fn boarding(time: Moment, train: Str = "RE1") -> Instruction {
  details = Details { platform: "9", time, train, section: "rear" }
  Instruction { kind: :board, station: "Bern", details }
}

test "times are shown as Swiss clocks show them, in winter and in summer" {
  expect english().say(boarding(at("10:36")))
    == "Board section rear of RE1 on platform 9. It leaves at 11:36."
  expect english().say(boarding(at("10:36") + 24h * 100)).ends_with("12:36.")
}

test "a name that looks like a placeholder is shown as it is" {
  expect english().say(boarding(at("10:36"), train: `{time}`)).contains(`of {time} on`)
}

test "a template can't have an unknown name or a stray brace" {
  expect is_template(`Gleis {platform} in {station}, ab {time}`, ride_names)
  expect not is_template(each("", `{gleis}`, `{}`, `{time`, `time}`, `{{time}}`), ride_names)
}
