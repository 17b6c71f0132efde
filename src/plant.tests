import ./samples { example, example_file }

test "the example is read, with defaults for what it leaves out" {
  plant = example()
  expect plant.sections.map(section => plant.max_pressure_in(section)) == [75.0, 270.0, 270.0]
  expect plant.penstock_start() == 1
  expect plant.accuracy == Accuracy {}
}

test "without a shaft, the whole pipe is the penstock" {
  expect Plant { ..example(), surge_shaft: none }.penstock_start() == 0
}

fn refusal(from: Str, to: Str) -> Text {
  _ = Plant.read(example_file.replace(from, to)) catch e { return "{e}" }
  "accepted"
}

test "a plant that makes no sense is refused" {
  expect refusal(`"max_pressure_m": 75`, `"max_presure_m": 75`).contains("max_presure_m")
  expect refusal(`"length_m": 600`, `"length_m": 0`).contains("sections[1].length_m")
  expect refusal(`"length_m": 600`, `"length_m": "NaN"`).contains("sections[1].length_m")
  expect refusal(`"Penstock"`, `"Headrace"`).contains("the same name")
  expect refusal(`"after": "Headrace"`, `"after": "Tunnel"`).contains("must name a section")
  expect refusal(`"after": "Headrace"`, `"after": "Inlet pipe"`).contains("not the last")
  expect refusal(`"floor_m": 392`, `"floor_m": 384`).contains("below the pipe")
  expect refusal("[3, 7, 10]", "[]").contains("at least one starting flow")
  expect refusal("[3, 7, 10]", "[3, -7]").contains("starting_flows_m3_s[1]")
  expect refusal(`"min_pressure_m": 2`, `"min_pressure_m": -11`).contains("water boils")
}

test "a sweep's times are whole ticks" {
  expect refusal(`"from": 90`, `"from": 90.5`).contains("sweep.first_ticks.from")
  expect refusal(`"from": 90`, `"from": 0`).contains("sweep.first_ticks.from")
  expect refusal(`"from": 90`, `"from": 500`).contains("from is above to")
  expect refusal(`"to": 60`, `"to": 101`).contains("above 100")
}

fn with_closing(value: Str) -> Text {
  refusal(`"tick_ms": 20`, `"tick_ms": 20, "closing": ` + value)
}

test "a closing has fixed times unless it says fixed rates, and nothing else is taken" {
  expect example().controller.closing == :fixed_times
  expect with_closing(each(`"fixed_times"`, `"fixed_rates"`)) == "accepted"
  for value in [`"fixed_rate"`, `"Fixed_Rates"`, `""`, "1", "true", "null", `["fixed_rates"]`] {
    expect with_closing(value).contains("controller.closing")
  }

  for inner in ["null", "[]", `{}`] {
    expect with_closing(`{"fixed_rates": ` + inner + `}`).contains("controller.closing")
  }
}

fn with_in_use(value: Str) -> Text {
  refusal(`"tick_ms": 20`, `"tick_ms": 20, "in_use": ` + value)
}

const in_use = `{"first_ticks": 163, "knee_percent": 37, "second_ticks": 148}`

test "the schedule in use is optional, and has the bounds of the sweep's values" {
  expect example().controller.in_use is none
  (field, given, most) = each(
    ("first_ticks", "163", 1_000_000_000),
    ("knee_percent", "37", 100),
    ("second_ticks", "148", 1_000_000_000),
  )

  for value in [1, most] {
    expect with_in_use(in_use.replace(given, "{value}")) == "accepted"
  }

  too_high = "{most + 1}"
  for value in ["0", "-1", too_high[..], "1.5", `"1"`, "null", "true", "[1]"] {
    expect with_in_use(in_use.replace(given, value)).contains("controller.in_use.{field}")
  }
}

test "the schedule in use has all three of its fields, and no other" {
  expect with_in_use(in_use.replace(`"first_ticks": 163,`, "")).contains("first_ticks")
  expect with_in_use(in_use.replace(`"knee_percent": 37,`, "")).contains("knee_percent")
  expect with_in_use(in_use.replace(`, "second_ticks": 148`, "")).contains("second_ticks")
  expect with_in_use(in_use.replace("148", `148, "delay_ticks": 5`)).contains("isn't allowed")
  for value in ["null", `{}`, "[163, 37, 148]", "163", `"none"`] {
    expect with_in_use(value).contains("controller.in_use")
  }
}
