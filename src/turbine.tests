import ./textbook { operating_point }

const sample = """
  \{"diameter_m": 2, "speed_rpm": 300, "inertia_kg_m2": 1000, "speed_factors": [0.2, 0.4, 0.6],
  "curves": [
    \{"opening_percent": 50, "flow_factors": [0.1, 0.1, 0.04], "torque_factors": [0.06, 0.04, 0]},
    \{"opening_percent": 100, "flow_factors": [0.2, 0.18, 0.1], "torque_factors": [0.1, 0.08, 0]}
  ]}
  """

fn sample_turbine() -> Turbine { json.decode<Turbine>(sample) }
fn sample_curves() -> Curves { Curves(sample_turbine()) }

// A runner of 2 m at 300 rpm has n_ED = 10 / √(gH).
fn head_at(speed_factor: F64) -> F64 { (10.0 / speed_factor).powi(2) / 9.81 }

test "a measured point gives the flow and torque that IEC 60193 defines" {
  // At n_ED = 0.4, gH is 625, so Q = 0.1 × 2² × 25 and T = 0.04 × 1000 × 2³ × 625.
  supply = Supply { shut_head: head_at(0.4) + 7.0 * 10.0, impedance: 7.0 }
  point = operating_point(sample_turbine(), 0.5, 300.0, supply) else panic("it's on the curves")
  expect point.flow.is_near(10.0, 1e-9) and point.torque.is_near(200_000.0, 1e-5)
}

test "the opening for a flow is read between the curves, and between the first one and shut" {
  curves = sample_curves()
  expect curves.opening_for(14.0, head_at(0.4), 300.0) is some(y) and y.is_near(0.75, 1e-12)
  expect curves.opening_for(1.0, head_at(0.4), 300.0) is some(y) and y.is_near(0.05, 1e-12)
  expect curves.opening_for(9.6, head_at(0.5), 300.0) is some(y)
    and y.is_near(0.5 + 0.5 * 5.0 / 7.0, 1e-12)
}

test "nothing is read beyond the curves" {
  curves = sample_curves()
  head = head_at(each(0.19, 0.61))
  expect curves.opening_for(18.1, head_at(0.4), 300.0) is none
  expect curves.opening_for(1.0, head, 300.0) is none
  expect operating_point(sample_turbine(), 0.5, 300.0, Supply { shut_head: head, impedance: 0.0 })
    is none
  expect operating_point(sample_turbine(), 0.5, 300.0, Supply { shut_head: -5.0, impedance: 7.0 })
    is none
}

test "shut gates pass nothing at any head" {
  supply = Supply { shut_head: each(-5.0, 1e4), impedance: 7.0 }
  expect operating_point(sample_turbine(), 0.0, 300.0, supply)
    == OperatingPoint { flow: 0.0, torque: 0.0 }
}

fn refusal(from: Str, to: Str) -> Text {
  _ = json.decode<Turbine>(sample.replace(from, to)) catch e { return "{e}" }
  "accepted"
}

test "curves that can't be read are refused" {
  expect refusal("[0.2, 0.4, 0.6]", "[0.2]").contains("at least two")
  expect refusal("[0.2, 0.4, 0.6]", "[0.2, 0.2, 0.6]").contains("speed_factors must rise")
  expect refusal(": 50,", ": 100,").contains("openings must rise")
  expect refusal(": 50,", ": 0,").contains("shut gates need no curve")
  expect refusal("[0.06, 0.04, 0]", "[0.06, 0.04]").contains("for each speed factor")
  expect refusal("[0.1, 0.1, 0.04]", "[0.1, 0.21, 0.04]").contains("flow falls as the head rises")
}
