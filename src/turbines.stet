// A turbine in each lane.
import ./course { Course }
import ./model { Model }
import ./patch { Surface }
import ./rows { Picks, Row, bits_of, larger, width, zeros }
import ./turbine { Supply }

// A patch.Surface for each lane.
pub data Surfaces {
  fixed_base: Row = zeros,
  fixed_slope: Row = zeros,
  per_speed_base: Row = zeros,
  per_speed_slope: Row = zeros,
}

pub type Turbines {
  pub readonly opening: Row,
  pub readonly flow: Row = zeros,
  torque: Row,
  rpm_rise: Row = zeros,
  pub peak_rpm_rise: Row = zeros,
  // Each lane's patch of the curves. No opening is in the first one, so the first step finds it.
  // It needs no upper side, since `meet` is never given a larger opening than the one before.
  lowest_opening: Row = [F32.infinity(); width],
  lowest_speed: Row = zeros,
  highest_speed: Row = zeros,
  flows: Surfaces = Surfaces {},
  torques: Surfaces = Surfaces {},
}

pub fn Turbines.steady(course: Course) -> Turbines {
  Turbines { opening: [course.opening; width], torque: [course.torque; width] }
}

// The flow isn't copied, since each step works it out afresh.
pub inline fn Turbines.copy_lanes(edit self, from: Turbines, picks: Picks) {
  picks.apply(from.opening, edit @opening)
  picks.apply(from.torque, edit @torque)
  picks.apply(from.rpm_rise, edit @rpm_rise)
  picks.apply(from.peak_rpm_rise, edit @peak_rpm_rise)
  picks.apply(from.lowest_opening, edit @lowest_opening)
  picks.apply(from.lowest_speed, edit @lowest_speed)
  picks.apply(from.highest_speed, edit @highest_speed)
  @flows.copy_lanes(from.flows, picks)
  @torques.copy_lanes(from.torques, picks)
}

inline fn Surfaces.copy_lanes(edit self, from: Surfaces, picks: Picks) {
  picks.apply(from.fixed_base, edit @fixed_base)
  picks.apply(from.fixed_slope, edit @fixed_slope)
  picks.apply(from.per_speed_base, edit @per_speed_base)
  picks.apply(from.per_speed_slope, edit @per_speed_slope)
}

pub inline fn Turbines.spin(edit self, gain: F32) {
  for k in 0..width {
    @rpm_rise[k] += gain * @torque[k]
    @peak_rpm_rise[k] = larger(@peak_rpm_rise[k], @rpm_rise[k])
  }
}

// Answers the waves that arrive at the turbines. Returns a bit for each that has left its curves.
pub inline fn Turbines.meet(
  edit self,
  model: Model,
  course: Course,
  openings: Row,
  arriving: Row,
) -> u32 {
  proved require every k in 0..width { openings[k] <= @opening[k] }
  claim identical(@opening, openings)

  @opening = openings
  strayed = @solve(course, openings, arriving)
  var lost: u32 = 0
  if strayed != 0 {
    var kept = copy openings
    for lane in bits_of(strayed) {
      if @find_patch(model, course, lane, arriving[lane]) { continue }
      lost |= u32(1) << lane
      kept[lane] = 0.0
    }

    // On a patch's edge, rounding may still put a lane just outside, where the answer is as good.
    _ = @solve(course, kept, arriving)
  }

  lost
}

// Works out each flow and torque. Returns a bit for each lane whose answer isn't in its patch.
inline fn Turbines.solve(edit self, course: Course, openings: Row, arriving: Row) -> u32 {
  var strayed: u32 = 0
  for k in 0..width {
    rpm = course.rpm + @rpm_rise[k]
    above = openings[k] - @lowest_opening[k]

    // With r as the root of the head, flow = a r + b, and r² = shut_head - impedance * flow.
    a = @flows.fixed_base[k] + @flows.fixed_slope[k] * above
    b = (@flows.per_speed_base[k] + @flows.per_speed_slope[k] * above) * rpm
    half_slope = 0.5 * course.impedance * a
    head_left = course.net_head + 2.0 * arriving[k] - course.impedance * b
    root = head_left / (half_slope + (half_slope * half_slope + head_left).sqrt())

    c = @torques.fixed_base[k] + @torques.fixed_slope[k] * above
    d = (@torques.per_speed_base[k] + @torques.per_speed_slope[k] * above) * rpm
    is_open = openings[k] > 0.0
    @flow[k] = if is_open { a * root + b } else { 0.0 }
    @torque[k] = if is_open { (c * root + d) * root } else { 0.0 }

    // A NaN is outside every patch.
    is_inside =
      (above >= 0.0) & (@lowest_speed[k] * root <= rpm) & (rpm <= @highest_speed[k] * root)
    strayed |= if is_open & (not is_inside) { u32(1) << k } else { 0 }
  }

  strayed
}

// Returns false if the lane has left the curves.
fn Turbines.find_patch(edit self, model: Model, course: Course, lane: Int, arriving: F32) -> Bool {
  supply = Supply {
    shut_head: F64(course.net_head + 2.0 * arriving),
    impedance: F64(course.impedance),
  }

  rpm = F64(course.rpm + @rpm_rise[lane])
  found = patch.find(model.curves, F64(@opening[lane]), rpm, supply) else return false
  @lowest_opening[lane] = F32(found.lowest_opening)
  @lowest_speed[lane] = F32(found.lowest_speed)
  @highest_speed[lane] = F32(found.highest_speed)
  @flows.set(lane, found.flow)
  @torques.set(lane, found.torque)
  true
}

fn Surfaces.set(edit self, lane: Int, surface: Surface) {
  @fixed_base[lane] = F32(surface.fixed_base)
  @fixed_slope[lane] = F32(surface.fixed_slope)
  @per_speed_base[lane] = F32(surface.per_speed_base)
  @per_speed_slope[lane] = F32(surface.per_speed_slope)
}
