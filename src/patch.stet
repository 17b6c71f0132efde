// A patch is the part of the turbine's curves between two openings and two speeds. Inside one, flow
// is linear in the root of the head, so the operating point is the root of a quadratic. A turbine
// stays in a patch for many steps, which spares the lanes from searching the curves at each.
import ./turbine { Curves, OperatingPoint, Supply, between, interval_of }

// Across a patch, a unit value is `fixed + per_speed * unit_speed`, and each of those two is
// `base + slope * (opening - lowest_opening)`.
pub data Surface {
  fixed_base: F64 = 0.0,
  fixed_slope: F64 = 0.0,
  per_speed_base: F64 = 0.0,
  per_speed_slope: F64 = 0.0,
}

pub data Patch {
  lowest_opening: F64,
  highest_opening: F64,
  lowest_speed: F64,
  highest_speed: F64,
  flow: Surface,
  torque: Surface,
}

// Returns the patch that the operating point is in, or none if it's beyond the curves.
pub fn find(curves: Curves, opening: F64, rpm: F64, supply: Supply) -> Patch? {
  row = interval_of(curves.openings, opening)
  lowest_opening = curves.openings[row]
  height = curves.openings[row + 1] - lowest_opening
  up = (opening - lowest_opening) / height
  column = try find_column(curves, row, up, rpm, supply)
  Patch {
    lowest_opening,
    highest_opening: curves.openings[row + 1],
    lowest_speed: curves.speeds[column],
    highest_speed: curves.speeds[column + 1],
    flow: fit(curves.flows[row], curves.flows[row + 1], height, curves.speeds, column),
    torque: fit(curves.torques[row], curves.torques[row + 1], height, curves.speeds, column),
  }
}

// Returns where the turbine and the pipe would agree if this patch went on forever, and whether
// that's inside it.
pub inline fn Patch.solve(self, opening: F64, rpm: F64, supply: Supply) -> (OperatingPoint, Bool) {
  above = opening - @lowest_opening

  // With r as the root of the head, flow = a r + b, and r² = shut_head - impedance * flow.
  a = @flow.fixed_base + @flow.fixed_slope * above
  b = (@flow.per_speed_base + @flow.per_speed_slope * above) * rpm
  half_slope = 0.5 * supply.impedance * a
  head_left = supply.shut_head - supply.impedance * b
  root = head_left / (half_slope + (half_slope * half_slope + head_left).sqrt())

  c = @torque.fixed_base + @torque.fixed_slope * above
  d = (@torque.per_speed_base + @torque.per_speed_slope * above) * rpm
  is_inside = @lowest_opening <= opening <= @highest_opening
    and rpm > 0.0
    and @lowest_speed * root <= rpm <= @highest_speed * root
  (OperatingPoint { flow: a * root + b, torque: (c * root + d) * root }, is_inside)
}

fn find_column(curves: Curves, row: Int, up: F64, rpm: F64, supply: Supply) -> Int? {
  if not (rpm > 0.0) { return none }
  for i, speed in curves.speeds {
    flow = between(curves.flows[row][i], curves.flows[row + 1][i], up)
    shortfall = supply.shortfall(rpm, speed, flow)
    if i == 0 and shortfall < 0.0 { return none }
    if i > 0 and shortfall <= 0.0 { return i - 1 }
  }

  none
}

fn fit(below: [F64], above: [F64], height: F64, speeds: [F64], column: Int) -> Surface {
  width = speeds[column + 1] - speeds[column]
  per_speed_below = (below[column + 1] - below[column]) / width
  per_speed_above = (above[column + 1] - above[column]) / width
  fixed_below = below[column] - per_speed_below * speeds[column]
  fixed_above = above[column] - per_speed_above * speeds[column]
  Surface {
    fixed_base: fixed_below,
    fixed_slope: (fixed_above - fixed_below) / height,
    per_speed_base: per_speed_below,
    per_speed_slope: (per_speed_above - per_speed_below) / height,
  }
}
