// The lanes with no shortcuts: every event is followed from start to end, and every node is
// recorded at every step. The tests expect the same bits from lanes.stet, so the two mustn't share
// code.
import ./closing { start_position }
import ./course { Course, Joint, Run, Scales, Shaft }
import ./limits { Outcome }
import ./model { Event, Model, Start }
import ./patch { Surface }
import ./turbine { Supply }

const width = 16
type Row = [F32; width]
const zeros: Row = [F32(0); width]

// Returns each event's outcome from this start. Every limit has to have some room there.
pub fn follow_all(model: Model, start: Start, events: [Event]) -> List<Outcome> {
  course = Course(model, start)
  blocks = List.filled_by(events.size.ceil_div(width), block => {
    follow_block(model, start, course, events[block * width..].first_items(width))
  })

  blocks.flat_map(outcomes => outcomes)
}

data Waves { down: Row = zeros, up: Row = zeros }

// The largest share of its room that each limit has had used.
data Usage { high: Row = zeros, low: Row = zeros }

// A patch.Surface for each lane.
data Surfaces {
  fixed_base: Row = zeros,
  fixed_slope: Row = zeros,
  per_speed_base: Row = zeros,
  per_speed_slope: Row = zeros,
}

data Turbines {
  opening: Row = zeros,
  flow: Row = zeros,
  torque: Row,
  rpm_rise: Row = zeros,
  peak_rpm_rise: Row = zeros,
  // Each lane's patch of the curves. No opening is in the first one, so the first step finds it.
  lowest_opening: Row = [F32.infinity(); width],
  lowest_speed: Row = zeros,
  highest_speed: Row = zeros,
  flows: Surfaces = Surfaces {},
  torques: Surfaces = Surfaces {},
}

data Shafts { level: Row = zeros, flow: Row = zeros }

// A lane's outcome is taken when its own event ends. It then idles with shut gates, so how long its
// neighbors run makes no difference to it.
simd fn follow_block(model: Model, start: Start, course: Course, events: [Event]) -> List<Outcome> {
  require events.size <= width

  // Node i's waves are at i + 1. The spare place takes the wave that leaves through the intake.
  var waves = List.filled(course.node_scales.size + 1, Waves {})
  for run in course.runs {
    steady = Waves { down: [run.steady_flow / 2.0; width], up: [-run.steady_flow / 2.0; width] }
    waves[run.first + 1..=run.last + 1].fill(steady)
  }

  var turbines = Turbines { torque: [F32(start.torque); width] }
  var shafts = Shafts {}, usage = Usage {}
  var outcomes = List.filled(events.size, Outcome {})

  // `running` has a bit for each lane with no outcome yet, and `moving` for each with open gates.
  // `from` and `to` are the openings as a tick starts and ends.
  var running = (u32(1) << events.size) - 1
  var from = zeros, to = zeros, rotor_gain = zeros, end_ticks = [0; width]
  for lane, event in events {
    to[lane] = course.opening
    rotor_gain[lane] = if event is :hold { 0.0 } else { course.rotor_gain }
    end_ticks[lane] = model.ticks_for(start, event)
  }

  closings = events.map(event => model.closing_in(start, event))
  steps = model.grid.steps_per_tick
  var tick = 0, moving = running, next_end = 0
  while running != 0 {
    tick += 1
    from = copy to
    for lane in bits_of(moving) {
      position = model.position_at(closings[lane], tick)
      to[lane] = course.opening * (F32(position) / F32(start_position))
      if position == 0 { moving &= ~(u32(1) << lane) }
    }

    for step in 1..=steps {
      share = F32(step) / F32(steps)
      for k in 0..width {
        turbines.opening[k] = max(from[k] + (to[k] - from[k]) * share, to[k])
      }

      turbines.spin(rotor_gain)
      lost = turbines.meet(model, course, edit waves[waves.size - 1])
      for lane in bits_of(lost) {
        outcomes[lane] = Outcome { ..outcome_of(course, usage, turbines, lane), left_curves: true }
        (from[lane], to[lane]) = (0.0, 0.0)
      }

      running &= ~lost
      moving &= ~lost

      meet_reservoir(edit waves[1])
      for joint in course.joints {
        meet_joint(course, joint, edit waves, edit shafts, edit usage)
      }

      for run in course.runs {
        send_waves(
          run,
          course.drag_bases[run.first..=run.last],
          course.node_scales[run.first..=run.last],
          edit waves[run.first..=run.last + 1],
          edit usage,
        )
      }
    }

    if tick < next_end { continue }
    next_end = Int.max_value()
    for lane in bits_of(running) {
      if end_ticks[lane] > tick {
        next_end = min(next_end, end_ticks[lane])
        continue
      }

      outcomes[lane] = outcome_of(course, usage, turbines, lane)
      to[lane] = 0.0
      running &= ~(u32(1) << lane)
      moving &= running
    }
  }

  outcomes
}

// Goes through the positions of a mask's set bits.
data Bits { left: u32 }

Bits is Iterator {
  fn next(edit self) -> Int? {
    if @left == 0 { return none }
    lowest = @left.trailing_zeros()
    @left &= @left - 1
    Int(lowest)
  }
}

fn bits_of(mask: u32) -> Bits { Bits { left: mask } }

inline fn outcome_of(course: Course, usage: Usage, turbines: Turbines, lane: Int) -> Outcome {
  Outcome {
    high_pressure: 1.0 - F64(usage.high[lane]),
    low_pressure: 1.0 - F64(usage.low[lane]),
    speed: 1.0 - F64(turbines.peak_rpm_rise[lane] * course.speed_scale),
  }
}

// This is one instruction, which `max` isn't.
inline fn larger(a: F32, b: F32) -> F32 {
  if a > b { a } else { b }
}

inline fn Usage.record(edit self, changes: Row, scales: Scales) {
  for k in 0..width {
    @high[k] = larger(@high[k], changes[k] * scales.high)
    @low[k] = larger(@low[k], changes[k] * scales.low)
  }
}

// The inner loop. It records each node's pressure, takes friction from its two waves, and moves
// them to its neighbors in place. `waves` starts one node early. What's left in the first node's
// `down` and the last one's `up` means nothing until the next step's boundaries replace it.
inline fn send_waves(
  run: Run,
  bases: [F32],
  scales: [Scales],
  edit waves: [Waves],
  edit usage: Usage,
) {
  require waves.size == scales.size + 1

  var used = usage, carried = zeros
  for i in 0..scales.size {
    var down = zeros, up = zeros, heads = zeros, sent = zeros
    for k in 0..width {
      (down[k], up[k]) = (waves[i + 1].down[k], waves[i + 1].up[k])
    }

    for k in 0..width {
      heads[k] = down[k] + up[k]
      flow = down[k] - up[k]
      drag = flow.mul_add(flow.abs(), bases[i])
      sent[k] = carried[k]
      carried[k] = drag.mul_add(-run.friction, down[k])
      up[k] = drag.mul_add(run.friction, up[k])
    }

    waves[i + 1].down = sent
    waves[i].up = up
    used.record(heads, scales[i])
  }

  usage = used
}

// The reservoir's level doesn't change, so it sends each wave back upside down.
inline fn meet_reservoir(edit waves: Waves) {
  for k in 0..width { waves.down[k] = -waves.up[k] }
}

inline fn meet_joint(
  course: Course,
  joint: Joint,
  edit waves: [Waves],
  edit shafts: Shafts,
  edit usage: Usage,
) {
  var down = waves[joint.node + 1].down, up = waves[joint.node + 2].up, heads = zeros
  for k in 0..width {
    heads[k] = joint.down_weight * down[k] + joint.up_weight * up[k]
  }

  if joint.shaft is some(shaft) {
    shafts.absorb(shaft, edit heads)
    usage.record(shafts.level, course.shaft_scales)
  }

  for k in 0..width { (down[k], up[k]) = (heads[k] - up[k], heads[k] - down[k]) }
  waves[joint.node + 1].up = up
  waves[joint.node + 2].down = down
}

// Lets water into the shafts, and lowers the joint's heads by what that relieves.
inline fn Shafts.absorb(edit self, shaft: Shaft, edit heads: Row) {
  drag = shaft.impedance + shaft.inertia + shaft.rise
  for k in 0..width {
    drive = heads[k] - @level[k] + (shaft.inertia - shaft.rise) * @flow[k]
    rough = 2.0 * drive / (drag + (drag * drag + 4.0 * shaft.throttle * drive.abs()).sqrt())
    spare = heads[k] - @level[k] - (shaft.impedance + 2.0 * shaft.rise) * @flow[k]
    flow = @flow[k] + (spare - shaft.throttle * rough * rough.abs()) * (1.0 / drag)
    @level[k] += shaft.rise * (@flow[k] + flow)
    @flow[k] = flow
    heads[k] -= shaft.impedance * flow
  }
}

inline fn Turbines.spin(edit self, gain: Row) {
  for k in 0..width {
    @rpm_rise[k] += gain[k] * @torque[k]
    @peak_rpm_rise[k] = larger(@peak_rpm_rise[k], @rpm_rise[k])
  }
}

// Answers the waves that arrive at the turbines. Returns a bit for each that has left its curves.
inline fn Turbines.meet(edit self, model: Model, course: Course, edit waves: Waves) -> u32 {
  arriving = waves.down
  strayed = @solve(course, arriving)
  var lost: u32 = 0
  if strayed != 0 {
    for lane in bits_of(strayed) {
      if not @find_patch(model, course, lane, arriving[lane]) { lost |= u32(1) << lane }
    }

    // On a patch's edge, rounding may still put a lane just outside, where the answer is as good.
    _ = @solve(course, arriving)
  }

  for k in 0..width { waves.up[k] = arriving[k] - course.impedance * @flow[k] }

  lost
}

// Works out each flow and torque. Returns a bit for each lane whose answer isn't in its patch.
inline fn Turbines.solve(edit self, course: Course, arriving: Row) -> u32 {
  var strayed: u32 = 0
  for k in 0..width {
    rpm = course.rpm + @rpm_rise[k]
    above = @opening[k] - @lowest_opening[k]

    // With r as the root of the head, flow = a r + b, and r² = shut_head - impedance * flow.
    a = @flows.fixed_base[k] + @flows.fixed_slope[k] * above
    b = (@flows.per_speed_base[k] + @flows.per_speed_slope[k] * above) * rpm
    half_slope = 0.5 * course.impedance * a
    head_left = course.net_head + 2.0 * arriving[k] - course.impedance * b
    root = head_left / (half_slope + (half_slope * half_slope + head_left).sqrt())

    c = @torques.fixed_base[k] + @torques.fixed_slope[k] * above
    d = (@torques.per_speed_base[k] + @torques.per_speed_slope[k] * above) * rpm
    is_open = @opening[k] > 0.0
    @flow[k] = if is_open { a * root + b } else { 0.0 }
    @torque[k] = if is_open { (c * root + d) * root } else { 0.0 }

    // A NaN is outside every patch.
    is_inside =
      (above >= 0.0) & (@lowest_speed[k] * root <= rpm) & (rpm <= @highest_speed[k] * root)
    strayed |= if is_open & (not is_inside) { u32(1) << k } else { 0 }
  }

  strayed
}

// Returns false, and shuts the lane's gates, if it has left the curves.
fn Turbines.find_patch(edit self, model: Model, course: Course, lane: Int, arriving: F32) -> Bool {
  supply = Supply {
    shut_head: F64(course.net_head + 2.0 * arriving),
    impedance: F64(course.impedance),
  }

  rpm = F64(course.rpm + @rpm_rise[lane])
  found = patch.find(model.curves, F64(@opening[lane]), rpm, supply) else {
    @opening[lane] = 0.0
    return false
  }

  @lowest_opening[lane] = F32(found.lowest_opening)
  @lowest_speed[lane] = F32(found.lowest_speed)
  @highest_speed[lane] = F32(found.highest_speed)
  @flows.set(lane, found.flow)
  @torques.set(lane, found.torque)
  true
}

fn Surfaces.set(edit self, lane: Int, surface: Surface) {
  @fixed_base[lane] = F32(surface.fixed_base)
  @fixed_slope[lane] = F32(surface.fixed_slope)
  @per_speed_base[lane] = F32(surface.per_speed_base)
  @per_speed_slope[lane] = F32(surface.per_speed_slope)
}
