import ./samples { Changes, Hill, example, with_curves }
import ./textbook { operating_point }
import ./turbine { Turbine }

fn Surface.at(self, above_lowest: F64, unit_speed: F64) -> F64 {
  @fixed_base
    + @fixed_slope * above_lowest
    + (@per_speed_base + @per_speed_slope * above_lowest) * unit_speed
}

fn expect_textbook_points(turbine: Turbine, openings: [F64]) {
  curves = Curves(turbine)
  for opening in openings {
    for rpm in [-600.0, 300.0, 600.0, 850.0, 1200.0] {
      for shut_head in [-10.0, 60.0, 210.0, 500.0, 900.0] {
        supply = Supply { shut_head, impedance: 57.0 }
        found = find(curves, opening, rpm, supply)
        expected = operating_point(turbine, opening, rpm, supply)
        expect (found is none) == (expected is none)
        (some(patch), some(point)) = (found, expected) else continue

        (solved, _) = patch.solve(opening, rpm, supply)
        expect solved.flow.is_near(point.flow, 1e-9) and solved.torque.is_near(point.torque, 1e-5)

        head = shut_head - 57.0 * point.flow
        unit_speed = rpm / head.sqrt()
        above_lowest = opening - patch.lowest_opening
        expect patch.lowest_speed <= unit_speed <= patch.highest_speed
        expect (patch.flow.at(above_lowest, unit_speed) * head.sqrt()).is_near(point.flow, 1e-9)
        expect (patch.torque.at(above_lowest, unit_speed) * head).is_near(point.torque, 1e-5)
      }
    }
  }
}

test "a patch holds the operating point that bisection finds" {
  expect_textbook_points(example().turbine, [0.001, 0.1, 0.33, 0.85, 1.0])
}

test "it does on any curves, both on them and between them" (changes: Changes, hill: Hill) {
  turbine = with_curves(changes, hill).turbine
  on_curves = turbine.curves.map(curve => curve.opening_percent / 100.0)
  expect_textbook_points(turbine, on_curves + on_curves.map(opening => 0.8 * opening))
}

test "a patch says when the point has left it, by any of its four sides" {
  supply = Supply { shut_head: 225.0, impedance: 1.0 }
  patch = find(Curves(example().turbine), 0.33, 600.0, supply) else panic("it's on the curves")
  expect [0.25, 0.33, 0.4].all(opening => patch.solve(opening, 600.0, supply).1)
  (opening, rpm) = each((0.249, 600.0), (0.401, 600.0), (0.33, 450.0), (0.33, 750.0))
  expect not patch.solve(opening, rpm, supply).1
}
