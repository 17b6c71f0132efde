fn pressures(high: F64, low: F64) -> Outcome { Outcome { high_pressure: high, low_pressure: low } }

test "a run ends once nothing ahead can have as little margin" {
  need = each(Need.verdict, Need.margin, Need.past(:low_pressure))
  expect settle(need, Outcome { speed: 0.1 }, pressures(0.2, 0.2)) == need
  expect settle(need, Outcome { speed: 0.1 }, pressures(0.1, 0.2)) is none
  expect settle(need, Outcome { speed: -0.1 }, pressures(0.2, -0.3)) is none
  expect settle(need, pressures(0.1, 0.5), pressures(0.0, 0.4)) is none
  expect settle(need, Outcome { speed: 0.1 }, pressures(F64.nan(), 0.2)) is none
}

test "a failure may be cut short, but only ever for one limit" {
  (failed, ahead) = (pressures(-0.5, 0.5), pressures(-2.0, -0.4))
  expect settle(:verdict, failed, ahead) == :past(:high_pressure)
  expect settle(:past(:high_pressure), failed, ahead) == :past(:high_pressure)
  expect settle(:past(:low_pressure), failed, ahead) is none
  expect settle(:margin, failed, ahead) is none
  expect settle(:verdict, failed, pressures(-2.0, -0.6)) is none
}
