// These tests run the real main on a simulated machine.
import server/scenarios { CommandResult, run_command, start_command }
import ./plant { Limits }
import ./samples {
  alone, bare_penstock, coarse_example, example, example_file, using, with_fixed_rates,
  with_narrow_curves, with_openings,
}
import ./schedule { Range, Schedule, Sweep }
import ./turbine { GateCurve, Turbine }

fn with_plant(plant: Plant, scene: fn()) {
  scenarios.run(main, autostart: false, files: [("plant.json", json.encode(plant))], scene)
}

fn expect_refusal(plant: Plant, exit_code: u8, message: Str) {
  with_plant(plant, () => {
    expect run_command("plant.json") == CommandResult { exit_code, stderr: "gates: {message}\n" }
  })
}

const expected_report: Str = embed "../test/coarse.out"

test "it recommends a schedule, from a file or from standard input" with scenarios {
  with_plant(coarse_example(), () => {
    expected = CommandResult { stdout: expected_report }
    expect run_command("plant.json") == expected
    expect run_command("-", input: json.encode(coarse_example())) == expected
  })
}

test "when nothing passes, it shows the nearest miss and recommends nothing" with scenarios {
  var plant = coarse_example()
  plant.limits.max_speed_rpm = 650.0
  with_plant(plant, () => {
    result = run_command("plant.json")
    expect result.exit_code == 1 and result.stdout.contains(": 0 of 40.")
    expect result.stdout.contains("Do not use. The nearest miss, with a margin of -")
    expect not result.stdout.contains("Recommended")
    expect result.stdout.count("@") == 1  // It's only in the chart's legend.
  })
}

fn expect_lines(plant: Plant, exit_code: u8, lines: [Str]) {
  with_plant(plant, () => {
    result = run_command("plant.json")
    expect result.exit_code == exit_code
    for line in lines { expect result.stdout.lines().has(line) }
  })
}

test "a schedule that a late echo fails is marked as failing on the chart" with scenarios {
  late = Schedule { first_ticks: 90, knee_percent: 30, second_ticks: 35 }
  expect_lines(alone(bare_penstock(), late), 1, [
    "90 │v",
    "Do not use. The nearest miss, with a margin of -3.0%:",
  ])

  expect_lines(bare_penstock(), 0, [
    " 90 │^^^           90 │v██           90 │vv█",
    "100 │▓▓▓          100 │v██          100 │vv▓",
    "110 │@██          110 │v▓▓          110 │vv▒",
    "Schedules that pass at 3 starting flows: 15 of 27.",
    "Each run goes on for 192.200 s after the gates shut.",
    "Recommended, with a margin of 14.8%:",
  ])
}

test "follow_at_least_s lengthens every run, to ten times itself" with scenarios {
  var plant = bare_penstock()
  plant.accuracy.follow_at_least_s = 30.0
  plant.sweep.first_ticks.step = 20
  plant.sweep.knee_percent.step = 20
  plant.sweep.second_ticks.to = 35
  expect_lines(plant, 0, [
    "Schedules that pass at 3 starting flows: 2 of 8.",
    "Each run goes on for 300.000 s after the gates shut.",
    " 90 │^^            90 │vv",
    "110 │@█           110 │vv",
  ])
}

const penstock_report: Str = embed "../test/rates_penstock.out"

test "fixed rates count from 100% though the curves end lower, and pass a knee within a tick"
    with scenarios {
  var plant = with_fixed_rates(bare_penstock())
  plant.sections[0].length_m = 496.0
  _ = plant.turbine.curves.pop()
  plant.starting_flows_m3_s = [8.0, 5.0]
  plant.limits = Limits { max_pressure_m: 280.0, min_pressure_m: 0.0, max_speed_rpm: 790.0 }
  (plant.controller.tick_ms, plant.controller.delay_ticks) = (200.0, 1)
  plant.sweep = Sweep {
    first_ticks: Range { from: 13, to: 21, step: 4 },
    knee_percent: Range { from: 25, to: 45, step: 20 },
    second_ticks: Range { from: 9, to: 19, step: 5 },
  }

  with_plant(plant, () => {
    expect run_command("plant.json") == CommandResult { stdout: penstock_report }
  })
}

test "with no part loads, their table is left out" with scenarios {
  (flow, part_loads) = each((0.1, "0 part loads"), (0.2, "1 part load"))
  with_plant(Plant { ..with_fixed_rates(coarse_example()), starting_flows_m3_s: [flow] }, () => {
    report = run_command("plant.json").stdout
    expect report.starts_with(
      "Schedules that pass at 1 starting flow and {part_loads}: 40 of 40.\n"
    )
    expect report.contains("rotor\n\nThe worst part load for each limit:\n") == (flow == 0.2)
    expect report.contains("rotor\n\nPressure extremes over all the starting flows")
  })
}

test "of part loads with equal margins, the lowest is shown" with scenarios {
  // With no torque, the rotor keeps its speed from every start.
  var plant = Plant { ..with_fixed_rates(coarse_example()), starting_flows_m3_s: [0.5] }
  for edit curve in plant.turbine.curves { curve.torque_factors.fill(0.0) }
  expect_lines(plant, 0, ["0.12 m³/s     1.0%  speed          600.0 rpm  800.0 rpm  100.0%  rotor"])
}

test "when every schedule leaves the curves, it says so and exits with 1" with scenarios {
  with_plant(with_narrow_curves(coarse_example()), () => {
    result = run_command("plant.json")
    expect result.exit_code == 1 and result.stdout.contains(": 0 of 40.")
    expect result.stdout.ends_with("Every schedule takes the turbine beyond its curves.\n")
  })
}

test "it says where steady running has no room" with scenarios {
  var plant = coarse_example()
  plant.sections[0].max_pressure_m = 34.0
  expect_refusal(
    plant,
    1,
    "no schedule can pass: steady running at 3 m³/s leaves no room to the high pressure limit "
      + "(Headrace at 360 m: 35.0 m against 34.0 m)",
  )
}

test "it names a flow that the turbine can't pass" with scenarios {
  expect_refusal(
    Plant { ..coarse_example(), starting_flows_m3_s: [3.0, 12.5] },
    2,
    "the turbine's curves have no opening that passes 12.5 m³/s at this head and speed",
  )
}

// Friction takes less head at part load, which lowers the speed factor to 0.2359 from 0.2386.
fn with_lowest_speed_factor(factor: F64) -> Plant {
  var plant = with_fixed_rates(example())
  curves = plant.turbine.curves.map(curve => GateCurve {
    ..curve,
    flow_factors: curve.flow_factors[3..],
    torque_factors: curve.torque_factors[3..],
  })

  speed_factors = [factor] + plant.turbine.speed_factors[4..]
  plant.turbine = Turbine { ..plant.turbine, speed_factors, curves }
  plant.starting_flows_m3_s = [10.0]
  plant
}

test "it names the lowest part load that's beyond the curves, whatever has no room" with scenarios {
  var plant = with_lowest_speed_factor(0.237)
  plant.limits.max_pressure_m = each(270.0, 203.0, 150.0)
  expect_refusal(
    plant,
    2,
    "steady running at 1% open is beyond the turbine's curves at this head and speed",
  )
}

test "a flow that's beyond the curves is named before any part load" with scenarios {
  expect_refusal(
    Plant { ..with_lowest_speed_factor(0.237), starting_flows_m3_s: [10.0, 3.0] },
    2,
    "the turbine's curves have no opening that passes 3 m³/s at this head and speed",
  )
}

test "it names the lowest part load that has no room, unless a flow has none" with scenarios {
  var plant = with_fixed_rates(example())
  (flows, named, steady) = each(([10.0, 9.0], "1% open", "204.0"), ([10.0, 3.0], "3 m³/s", "203.6"))
  plant.starting_flows_m3_s = flows.map(flow => flow)
  plant.limits.max_pressure_m = 203.0
  expect_refusal(
    plant,
    1,
    "no schedule can pass: steady running at {named} leaves no room to the high pressure limit "
      + "(Inlet pipe at 1880 m: {steady} m against 203.0 m)",
  )
}

fn expect_gap(percents: [F64], between: Str) {
  expect_refusal(
    with_openings(percents),
    2,
    "the turbine needs a curve between {between}, since its curves may be at most 25 points of "
      + "opening apart, counting from shut",
  )
}

test "it names the lowest gap in the curves, and prints no report" with scenarios {
  match each(0..4) {
    0 => expect_gap([55.0, 70.0, 85.0, 100.0], "0% and 55%")
    1 => expect_gap([10.0, 25.0, 100.0], "25% and 100%")
    2 => expect_gap([25.5, 50.0, 75.0, 100.0], "0% and 25.5%")
    else => expect_gap([10.0, 40.0, 100.0], "10% and 40%")
  }
}

test "curves that are exactly 25 points apart get a report" with scenarios {
  half = GateCurve {
    opening_percent: 50.0,
    flow_factors: [0.1216, 0.1192, 0.1175, 0.1158, 0.1129, 0.1078, 0.1005, 0.0909, 0.0791, 0.065],
    torque_factors: [
      0.1088, 0.0937, 0.081, 0.0671, 0.0521, 0.0359, 0.0185, -0.0001, -0.0199, -0.0408,
    ],
  }

  three_quarters = GateCurve {
    opening_percent: 75.0,
    flow_factors: [0.1776, 0.1742, 0.1717, 0.1691, 0.165, 0.1575, 0.1468, 0.1328, 0.1155, 0.095],
    torque_factors: [
      0.1581, 0.1385, 0.1219, 0.1037, 0.084, 0.0627, 0.0397, 0.0153, -0.0108, -0.0384,
    ],
  }

  var plant = example()
  plant.turbine.curves = [plant.turbine.curves[1], half, three_quarters, plant.turbine.curves[6]]
  plant.sweep = Sweep {
    first_ticks: Range { from: 100, to: 110, step: 10 },
    knee_percent: Range { from: 60, to: 60 },
    second_ticks: Range { from: 155, to: 185, step: 30 },
  }

  expect_lines(plant, 0, [
    "Each run goes on for 748.800 s after the gates shut.",
    "100 │^@",
    "110 │░▓",
    "Recommended, with a margin of 7.7%:",
  ])
}

fn closing(first_ticks: Int, knee_percent: Int, second_ticks: Int) -> Schedule {
  Schedule { first_ticks, knee_percent, second_ticks }
}

// The schedule in use adds this fifth line to the report, and changes nothing else.
fn expect_in_use(plant: Plant, schedule: Schedule, line: Str) {
  with_plant(plant, () => {
    without = run_command("plant.json")
    var lines = without.stdout.lines()
    lines.insert(4, line)
    expect run_command("-", input: json.encode(using(plant, schedule)))
      == CommandResult { ..without, stdout: "{lines.join("\n")}\n" }
  })
}

test "a schedule in use may fail on low pressure, long after its gates have shut" with scenarios {
  expect_in_use(
    alone(bare_penstock(), closing(110, 10, 20)),
    closing(90, 30, 35),
    "In use: 90 ticks to a knee of 30%, then 35 ticks. It fails on low pressure, with a margin of -3.0%.",
  )
}

test "a schedule in use that breaks a limit and then leaves the curves has left them"
    with scenarios {
  var plant = with_narrow_curves(coarse_example())
  plant.limits.max_speed_rpm = 601.0
  expect_in_use(
    plant,
    closing(90, 50, 1),
    "In use: 90 ticks to a knee of 50%, then 1 tick. It takes the turbine beyond its curves.",
  )
}

test "a schedule in use that has the most margin is recommended, though it's off the chart"
    with scenarios {
  var plant = bare_penstock()
  plant.sweep.first_ticks.to = 100
  with_better = using(plant, closing(110, 10, 20))
  expect_lines(with_better, 0, [
    "In use: 110 ticks to a knee of 10%, then 20 ticks. It passes, with a margin of 14.8%.",
    "Recommended, with a margin of 14.8%:",
    "  close to 10% of the starting opening in  110 ticks  2.200 s",
  ])

  // The chart is the sweep's own, and its best schedule gets the darkest shade.
  with_plant(plant, () => {
    without = run_command("plant.json").stdout
    report = run_command("-", input: json.encode(with_better)).stdout
    expect report.lines()[..4] == without.lines()[..4]
    expect report.lines()[6..11].join("\n") == without.lines()[5..10].join("\n").replace("@", "█")
  })
}

test "a schedule in use that passes is recommended when none in the sweep does" with scenarios {
  expect_lines(using(alone(bare_penstock(), closing(90, 30, 35)), closing(110, 10, 20)), 0, [
    "Schedules that pass at 3 starting flows: 0 of 1.",
    "90 │v",
    "Recommended, with a margin of 14.8%:",
  ])
}

test "a schedule in use that fails by the least is the nearest miss" with scenarios {
  expect_lines(using(alone(bare_penstock(), closing(20, 30, 35)), closing(90, 30, 35)), 1, [
    "Do not use. The nearest miss, with a margin of -3.0%:",
    "  close to 30% of the starting opening in  90 ticks  1.800 s",
  ])
}

test "a schedule in use doesn't get a report for a plant that has none" with scenarios {
  var plant = coarse_example()
  match each(0..3) {
    0 => plant.limits.max_speed_rpm = 600.0
    1 => plant.starting_flows_m3_s = [12.5]
    else => plant.sweep.first_ticks.to = 900_000_000
  }

  with_plant(plant, () => {
    refusal = run_command("plant.json")
    expect refusal.stdout == ""
    expect run_command("-", input: json.encode(using(plant, closing(50, 20, 50)))) == refusal
  })
}

test "a schedule in use that's too long to sweep alone is refused" with scenarios {
  expect_refusal(
    using(coarse_example(), closing(1_000_000_000, 50, 1)),
    2,
    "controller.in_use needs over a billion steps; look at its first_ticks and second_ticks",
  )
}

test "a wrong, missing or unknown field of the schedule in use is named" with scenarios {
  (rest, field) = each(
    (`"knee_percent": 101, "second_ticks": 148`, "knee_percent"),
    (`"knee_percent": 37`, "second_ticks"),
    (`"knee_percent": 37, "second_ticks": 148, "delay_ticks": 5`, "delay_ticks"),
  )

  controller = `"tick_ms": 20, "in_use": {"first_ticks": 163, ` + rest + `}`
  with_plant(example(), () => {
    result = run_command("-", input: example_file.replace(`"tick_ms": 20`, controller))
    expect result.exit_code == 2 and result.stdout == ""
    expect result.stderr.starts_with("gates: \"controller.in_use.{field}\": ")
  })
}

test "a plant that can't be read or simulated exits with 2" with scenarios {
  var plant = coarse_example()
  plant.sections[2].length_m = 1e-5
  with_plant(plant, () => {
    expect run_command("plant.json").exit_code == 2
    expect run_command("x")
      == CommandResult { exit_code: 2, stderr: "gates: \"x\": no such file or folder\n" }
    expect run_command("-", input: "\{").exit_code == 2
    expect run_command("").exit_code == 2
    expect run_command("--help").stdout.contains("usage")
  })
}

test "a reader that goes away ends the tool with 141" with scenarios {
  with_plant(coarse_example(), () => {
    process = start_command("plant.json")
    process.close_output()
    expect process.wait_for_exit(1m) == 141
  })
}
