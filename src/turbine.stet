// The laboratory's turbine curves, and how to read between their points.
import json { Json }
import ./openings { Opening }
import ./units { NotNegative, Positive, Signed, gravity, water_density }

type OpeningPercent = F64
  where 1e-6 <= it <= 100.0, "must be above 0 and at most 100 (shut gates need no curve)"

// One gate opening's IEC 60193 factors, Q_ED and T_ED, at each of the turbine's speed factors.
pub data GateCurve {
  opening_percent: OpeningPercent,
  flow_factors: List<Signed>,
  torque_factors: List<Signed>,
}

pub data Turbine {
  diameter_m: Positive,
  speed_rpm: Positive,
  inertia_kg_m2: Positive,
  speed_factors: List<NotNegative>,  // n_ED
  curves: List<GateCurve>,
}
  where speed_factors.size >= 2, "needs at least two speed_factors",
    is_rising(speed_factors), "speed_factors must rise",
    curves.size >= 1, "needs at least one curve",
    is_rising(curves.map(curve => curve.opening_percent)), "the curves' openings must rise",
    curves.all(curve => curve.has_points(speed_factors.size)),
    "each curve needs one flow factor and one torque factor for each speed factor",
    curves.all(curve => curve.passes_more_under_more_head(speed_factors)),
    "a curve's flow falls as the head rises, so it has no single operating point"

pub GateCurve is Json
pub Turbine is Json

fn is_rising(values: [F64]) -> Bool {
  every i in 1..values.size { values[i - 1] < values[i] }
}

fn GateCurve.has_points(self, count: Int) -> Bool {
  @flow_factors.size == count and @torque_factors.size == count
}

// At a fixed speed, flow is proportional to Q_ED / n_ED, and more head means a lower n_ED.
fn GateCurve.passes_more_under_more_head(self, speed_factors: [F64]) -> Bool {
  flows = @flow_factors
  flows.size == speed_factors.size and every i in 1..flows.size {
    flows[i] * speed_factors[i - 1] <= flows[i - 1] * speed_factors[i]
  }
}

// Across a wider gap than this many points of opening, a straight line is too much of a guess.
pub const max_gap = 25.0

// The most that reading two percentages and subtracting them can round by. In doubles, 32.2 - 7.2
// is over 25.
const gap_rounding = 2e-14

// The openings of two neighboring curves that are too far apart. Shut gates are a curve at 0%.
pub data CurveGap { from_percent: F64, to_percent: F64 }

// Each curve is at most 25 points past the one before it, or past shut gates.
pub spec fn Turbine.has_close_curves(self) -> Bool {
  every i in 0..@curves.size {
    below = if i == 0 { 0.0 } else { @curves[i - 1].opening_percent }
    @curves[i].opening_percent - below <= 25.0 + 2e-14
  }
}

pub fn Turbine.lowest_gap(self) -> CurveGap? {
  claim (result is none) == @has_close_curves()

  for i, curve in @curves {
    from_percent = if i == 0 { 0.0 } else { @curves[i - 1].opening_percent }
    if curve.opening_percent - from_percent > max_gap + gap_rounding {
      return CurveGap { from_percent, to_percent: curve.opening_percent }
    }
  }

  none
}

// The curves scaled to this runner under one metre of head. Under a head of H metres, its speed and
// flow are √H times these, and its torque is H times.
pub type Curves {
  pub readonly openings: List<F64>,       // from 0, which is shut, to at most 1
  pub readonly speeds: List<F64>,         // rpm
  pub readonly flows: List<List<F64>>,    // m³/s, by opening and then by speed
  pub readonly torques: List<List<F64>>,  // N·m, likewise
}

pub fn Curves.new(turbine: Turbine) -> Curves {
  diameter = turbine.diameter_m
  flow_scale = diameter.powi(2) * gravity.sqrt()
  torque_scale = water_density * gravity * diameter.powi(3)
  shut = List.filled(turbine.speed_factors.size, 0.0)
  var curves = Curves {
    openings: [0.0],
    speeds: turbine.speed_factors.map(factor => factor * 60.0 * gravity.sqrt() / diameter),
    flows: [shut],
    torques: [shut],
  }

  for curve in turbine.curves {
    curves.openings.push(curve.opening_percent / 100.0)
    curves.flows.push(curve.flow_factors.map(factor => factor * flow_scale))
    curves.torques.push(curve.torque_factors.map(factor => factor * torque_scale))
  }

  curves
}

pub fn Curves.lowest_speed(self) -> F64 { @speeds[0] }
pub fn Curves.highest_speed(self) -> F64 { @speeds[@speeds.size - 1] }

// Returns the i for which `value` is between knots i and i + 1, or the nearest if it's outside.
pub fn interval_of(knots: [F64], value: F64) -> Int {
  knots[1..knots.size - 1].partition_point(knot => knot < value)
}

pub fn between(from: F64, to: F64, share: F64) -> F64 { from + (to - from) * share }

fn Curves.interpolate(self, values: [List<F64>], opening: F64, unit_speed: F64) -> F64 {
  row = interval_of(@openings, opening)
  column = interval_of(@speeds, unit_speed)
  up = (opening - @openings[row]) / (@openings[row + 1] - @openings[row])
  along = (unit_speed - @speeds[column]) / (@speeds[column + 1] - @speeds[column])
  below = between(values[row][column], values[row][column + 1], along)
  above = between(values[row + 1][column], values[row + 1][column + 1], along)
  between(below, above, up)
}

pub fn Curves.unit_flow(self, opening: F64, unit_speed: F64) -> F64 {
  @interpolate(@flows, opening, unit_speed)
}

pub fn Curves.torque(self, opening: F64, head: F64, rpm: F64) -> F64 {
  @interpolate(@torques, opening, rpm / head.sqrt()) * head
}

// There's a curve at this opening or a wider one.
pub spec fn Curves.covers(self, opening: F64) -> Bool {
  any knot in @openings { opening <= knot }
}

// Returns the smallest opening that passes `flow`, or none if that's beyond the curves.
pub fn Curves.opening_for(self, flow: F64, head: F64, rpm: F64) -> Opening? {
  require flow > 0.0, head > 0.0

  claim if result is some(opening) { @covers(opening) }

  unit_speed = rpm / head.sqrt()
  if not (@lowest_speed() <= unit_speed <= @highest_speed()) { return none }
  flows = @openings.map(opening => @unit_flow(opening, unit_speed) * head.sqrt())
  above = try flows.find_where(passed => passed >= flow)
  share = (flow - flows[above - 1]) / (flows[above] - flows[above - 1])

  // Rounding mustn't take it past the last curve.
  min(between(@openings[above - 1], @openings[above], share), @openings[above])
}

// Returns the flow that an opening passes in steady running, or none if that's beyond the curves.
// The pipe takes `resistance` times the square of the flow from the head.
pub fn Curves.steady_flow(self, opening: F64, rpm: F64, gross_head: F64, resistance: F64) -> F64? {
  var low = @lowest_speed(), high = @highest_speed()
  is_between = @steady_shortfall(opening, rpm, gross_head, resistance, low) >= 0.0
    and @steady_shortfall(opening, rpm, gross_head, resistance, high) <= 0.0
  if not is_between { return none }

  loop {
    middle = between(low, high, 0.5)
    if not (low < middle < high) { return @unit_flow(opening, high) * rpm / high }
    is_short = @steady_shortfall(opening, rpm, gross_head, resistance, middle) > 0.0
    if is_short { low = middle } else { high = middle }
  }
}

// Like `Supply.shortfall`, this is the head that's missing, times the square of the unit speed.
fn Curves.steady_shortfall(
  self,
  opening: F64,
  rpm: F64,
  gross_head: F64,
  resistance: F64,
  unit_speed: F64,
) -> F64 {
  flow = @unit_flow(opening, unit_speed)
  rpm * rpm * (1.0 + resistance * flow * flow.abs()) - gross_head * unit_speed * unit_speed
}

// What the pipe offers the turbine at one instant: a net head of `shut_head - impedance * flow`.
pub data Supply { shut_head: F64, impedance: F64 }

// Returns a number that's positive if the turbine needs more head than the pipe offers, when it
// runs at this unit speed. It changes sign at most once as the unit speed rises.
pub fn Supply.shortfall(self, rpm: F64, unit_speed: F64, unit_flow: F64) -> F64 {
  // This is head + impedance * flow - shut_head, times unit_speed², which may be 0.
  rpm * rpm + @impedance * rpm * unit_flow * unit_speed - @shut_head * unit_speed * unit_speed
}

pub data OperatingPoint { flow: F64, torque: F64 }
