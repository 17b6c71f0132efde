// The inner loops, which take a batch of steps in a leg that meets no joint.
import ./course { Course, Leg, Run, Scales, batch, narrow_tile, wide_tile }
import ./rows { Row, larger, smaller, width, zeros }

// The largest share of its room that each limit has had used.
pub data Usage { high: Row = zeros, low: Row = zeros }

pub inline fn record(changes: Row, scales: Scales, edit high: Row, edit low: Row) {
  for k in 0..width {
    high[k] = larger(high[k], changes[k] * scales.high)
    low[k] = larger(low[k], changes[k] * scales.low)
  }
}

// Takes friction from the two waves at a node, and returns the heads there. It's quicker if every
// flow is known to be toward the turbine.
pub inline fn leave(
  run: Run,
  drag_base: F32,
  edit down: Row,
  edit up: Row,
  is_forward: Bool = false,
) -> Row {
  var heads = zeros
  for k in 0..width {
    heads[k] = down[k] + up[k]
    flow = down[k] - up[k]
    speed = if is_forward { flow } else { flow.abs() }
    drag = flow.mul_add(speed, drag_base)
    down[k] = drag.mul_add(-run.friction, down[k])
    up[k] = drag.mul_add(run.friction, up[k])
  }

  heads
}

// `ups` has two more waves than `downs` for each step after the first. Nothing is recorded if,
// however they meet, each lane stays under its bar or what it has used already.
pub inline fn follow(
  course: Course,
  leg: Leg,
  largest: Scales,
  bar: Row,
  edit downs: [Row],
  edit ups: [Row],
  edit usage: Usage,
) {
  run = course.runs[leg.first_run]
  (down_low, down_high) = range_of(downs)
  (up_low, up_high) = range_of(ups)
  var loud: u32 = 0, turning: u32 = 0
  for k in 0..width {
    flow = larger(run.steady_flow.abs(), larger(down_high[k] - up_low[k], up_high[k] - down_low[k]))
    size = larger(down_high[k], -down_low[k]) + larger(up_high[k], -up_low[k])

    // Friction can't change a head or a flow by more than `drift`, as long as it's too weak to add
    // a quarter to `flow`. The last terms are for rounding.
    share = 2.0 * F32(batch) * run.friction * flow
    drift = 2.6 * share * flow + 1e-5 * size + 2.0 * course.dither
    high = (down_high[k] + up_high[k] + drift) * largest.high
    low = (down_low[k] + up_low[k] - drift) * largest.low
    reached = larger(bar[k], larger(usage.high[k], usage.low[k]))
    is_quiet = (share < 0.09) & (high < reached) & (low < reached)
    loud |= if is_quiet { 0 } else { u32(1) << k }
    turning |= if down_low[k] - up_high[k] > drift { 0 } else { u32(1) << k }
  }

  bases = course.drag_bases[leg.from..]
  if loud != 0 {
    send_recording(run, bases, course.node_scales[leg.from..], edit downs, edit ups, edit usage)
  } else if turning != 0 {
    send_quietly(run, bases, edit downs, edit ups)
  } else {
    send_forward(run, bases, edit downs, edit ups)
  }
}

inline fn range_of(rows: [Row]) -> (Row, Row) {
  require rows.size > 0

  var low = rows[rows.size - 1], high = rows[rows.size - 1]
  for i in 0..rows.size / 2 {
    (even, odd) = (rows[2 * i], rows[2 * i + 1])
    for k in 0..width {
      low[k] = smaller(low[k], smaller(even[k], odd[k]))
      high[k] = larger(high[k], larger(even[k], odd[k]))
    }
  }

  (low, high)
}

simd fn send_forward(run: Run, bases: [F32], edit downs: [Row], edit ups: [Row]) {
  send_tiles(edit downs, edit ups, (node, edit down, edit up) => {
    _ = leave(run, bases[node], edit down, edit up, true)
  })
}

simd fn send_quietly(run: Run, bases: [F32], edit downs: [Row], edit ups: [Row]) {
  send_tiles(edit downs, edit ups, (node, edit down, edit up) => {
    _ = leave(run, bases[node], edit down, edit up)
  })
}

simd fn send_recording(
  run: Run,
  bases: [F32],
  scales: [Scales],
  edit downs: [Row],
  edit ups: [Row],
  edit usage: Usage,
) {
  var high = usage.high, low = usage.low
  send_tiles(edit downs, edit ups, (node, edit down, edit up) => {
    record(leave(run, bases[node], edit down, edit up), scales[node], edit high, edit low)
  })

  usage = Usage { high, low }
}

// Calls `meet` for each pair of waves, with the node of the leg where they meet.
inline fn send_tiles(edit downs: [Row], edit ups: [Row], meet: fn(Size, edit Row, edit Row)) {
  steps = (ups.size - downs.size) / 2 + 1
  wide = downs.size / wide_tile
  if downs.size % wide_tile != 0 {
    send_tile<narrow_tile>(steps, wide * wide_tile, edit downs, edit ups, meet)
  }

  for i in reverse 0..wide {
    send_tile<wide_tile>(steps, i * wide_tile, edit downs, edit ups, meet)
  }
}

// A store costs as much as half of a node's arithmetic. So a tile's downward waves stay in
// registers, and so do the upward ones while they pass them.
inline fn send_tile<size>(
  steps: Size,
  from: Size,
  edit downs: [Row],
  edit ups: [Row],
  meet: fn(Size, edit Row, edit Row),
) {
  require from + size <= downs.size, from + size + 2 * steps - 2 <= ups.size, steps > 0

  var down = [zeros; size], up = [zeros; size]
  for i in 0..size { down[i] = downs[from + i] }
  for i in 2..size { up[i] = ups[from + i - 2] }
  for step in 0..steps {
    for i in 2..size { up[i - 2] = up[i] }
    for i in size - 2..size { up[i] = ups[from + 2 * step + i] }
    for i in 0..size { meet(from + step + i, edit down[i], edit up[i]) }
    for i in 0..2 { ups[from + 2 * step + i] = up[i] }
  }

  for i in 0..size { downs[from + i] = down[i] }
  for i in 2..size { ups[from + 2 * steps - 2 + i] = up[i] }
}
