// The water in the pipe and the shaft, for one event in each lane. course.stet says what its
// numbers mean, and how the pipe is divided into legs.
import ./calm { Calm }
import ./course { Course, Joint, Leg, Run, Scales, Shaft, batch }
import ./rows { Picks, Row, larger, smaller, width, zeros }

// The largest share of its room that each limit has had used.
pub data Usage { high: Row = zeros, low: Row = zeros }

pub data Shafts { level: Row = zeros, flow: Row = zeros }

// A wave keeps its place in memory, and the nodes slide past it. They're moved back after this
// many steps.
const slack = 128

// Between steps, the waves have arrived at their nodes and not yet met the boundaries.
pub type Waves {
  downs: List<Row>,  // Node i's is at i + slack - age.
  ups: List<Row>,    // Node i's is at i + age.
  age: Size = 0,
  lead: Size = 0,              // how many steps the turbine's leg is ahead of the others
  pub skipped_legs: Size = 0,  // those nearest the intake, which a trunk is following instead
  pub readonly shafts: Shafts = Shafts {},
  pub usage: Usage = Usage {},
}

pub fn Waves.steady(course: Course) -> Waves {
  size = course.node_scales.size + slack
  Waves { downs: List.filled(size, zeros), ups: List.filled(size, zeros) }
}

// The waves at some nodes.
pub data Piece { first: Size, downs: List<Row>, ups: List<Row> }

// This and the copies below are for waves that have caught up.
pub fn Waves.piece(self, first: Size, end: Size) -> Piece {
  Piece { first, downs: @downs[slack - @age..][first..end], ups: @ups[@age..][first..end] }
}

pub simd fn Waves.copy_piece(edit self, piece: Piece, picks: Picks) {
  copy_rows(piece.downs, edit @downs[slack - @age + piece.first..][..piece.downs.size], picks)
  copy_rows(piece.ups, edit @ups[@age + piece.first..][..piece.ups.size], picks)
}

// Copies the waves at the nodes before `end`.
pub simd fn Waves.copy_pipe(edit self, from: Waves, end: Size, picks: Picks) {
  copy_rows(from.downs[slack - from.age..][..end], edit @downs[slack - @age..][..end], picks)
  copy_rows(from.ups[from.age..][..end], edit @ups[@age..][..end], picks)
}

pub inline fn Waves.copy_all_but_pipe(edit self, shafts: Shafts, usage: Usage, picks: Picks) {
  picks.apply(shafts.level, edit @shafts.level)
  picks.apply(shafts.flow, edit @shafts.flow)
  picks.apply(usage.high, edit @usage.high)
  picks.apply(usage.low, edit @usage.low)
}

inline fn copy_rows(from: [Row], edit to: [Row], picks: Picks) {
  require from.size == to.size

  for i in 0..from.size { picks.apply(from[i], edit to[i]) }
}

pub inline fn Waves.at_turbine(self, course: Course) -> Row {
  @downs[course.node_scales.size - 1 + slack - @age - @lead]
}

// Takes a step in the turbine's leg, in which the turbines pass these flows. The other legs have to
// catch up when `lead` reaches `batch`, and before `usage` is read.
pub inline fn Waves.step(edit self, course: Course, flows: Row) -> Bool {
  nodes = course.node_scales.size
  age = @age + @lead
  edit downs = @downs[slack - age..][..nodes]
  edit ups = @ups[age..][..nodes]
  meet_turbines(course, flows, downs, edit ups)
  cross(course, course.legs[0], @lead, edit downs, edit ups, edit @shafts, edit @usage)
  @lead += 1
  @lead == batch
}

// Brings the other legs level with the turbine's. A lane's pressures go unrecorded wherever they
// can't use as much of their room as its `bar`, or as another pressure already has.
pub fn Waves.catch_up(edit self, course: Course, bar: Row) {
  if @lead == 0 { return }
  legs = course.legs[..course.legs.size - @skipped_legs]
  @follow_legs(course, legs[1..], @lead, bar)
  @slide(course, legs[legs.size - 1].from, @lead)
  @lead = 0
}

// Takes a batch of steps in the legs from `first` up, and records only those from `first_recorded`.
// The nodes that a wave can reach from the legs below are left meaning nothing.
pub fn Waves.follow_upper_legs(edit self, course: Course, first: Size, first_recorded: Size) {
  usage = copy @usage
  @follow_legs(course, course.legs[first..first_recorded], batch, [F32.infinity(); width])
  @usage = usage
  @follow_legs(course, course.legs[first_recorded..], batch, zeros)
  @slide(course, 0, batch)
}

// Moves the nodes on by these steps. Those before `first` don't have to keep their waves.
fn Waves.slide(edit self, course: Course, first: Size, steps: Size) {
  @age += steps
  if @age + batch <= slack { return }
  count = course.node_scales.size - first
  @downs.copy_items(slack - @age + first, slack + first, count)
  @ups.copy_items(@age + first, first, count)
  @age = 0
}

simd fn Waves.follow_legs(edit self, course: Course, legs: [Leg], steps: Size, bar: Row) {
  nodes = course.node_scales.size
  for leg in legs {
    if leg.plain is some(largest) {
      edit downs = @downs[slack - @age..][leg.from..leg.to]
      edit ups = @ups[@age..][leg.from..leg.to + 2 * (steps - 1)]
      run = course.runs[leg.first_run]
      if is_quiet(run, largest, downs, ups, @usage, bar) {
        send_quietly(run, edit downs, edit ups)
      } else {
        send_recording(run, course.node_scales[leg.from..], edit downs, edit ups, edit @usage)
      }

      continue
    }

    for step in 0..steps {
      edit downs = @downs[slack - @age - step..][..nodes]
      edit ups = @ups[@age + step..][..nodes]
      cross(course, leg, step, edit downs, edit ups, edit @shafts, edit @usage)
    }
  }
}

// For lanes with shut gates, returns two energies. One is in the difference from the calm run's
// means at each lane's moment. The other is in the change that the next step will make.
pub inline fn Waves.energies(
  edit self,
  course: Course,
  calm: Calm,
  moments: [Size; width],
) -> (Row, Row) {
  require @lead == 0

  // The next step meets the boundaries again, so only the shafts have to be left as they were.
  nodes = course.node_scales.size
  edit downs = @downs[slack - @age..][..nodes]
  edit ups = @ups[@age..][..nodes]
  var next = copy @shafts, unused = Usage {}
  meet_reservoir(edit downs, ups)
  for joint in course.joints {
    meet_joint(course, joint, edit downs, edit ups, edit next, edit unused)
  }

  meet_turbines(course, zeros, downs, edit ups)

  var apart = zeros, change = zeros
  if course.shaft() is some(shaft) {
    for k in 0..width {
      moment = calm.moments[moments[k]]
      level = @shafts.level[k] + shaft.rise * @shafts.flow[k] - moment.shaft_level
      flow = @shafts.flow[k] - moment.shaft_flow
      gain = next.flow[k] - @shafts.flow[k]
      apart[k] = level * level / (4.0 * shaft.rise) + 0.5 * shaft.inertia * flow * flow
      change[k] = shaft.rise * next.flow[k] * next.flow[k] + 0.5 * shaft.inertia * gain * gain
    }
  }

  for i, stretch in calm.stretches {
    var mean_down = zeros, mean_up = zeros
    for k in 0..width {
      mean = calm.mean(moments[k], i)
      (mean_down[k], mean_up[k]) = (mean.down, mean.up)
    }

    run = course.runs[stretch.pipe]
    (from, to) = (stretch.from, stretch.to)
    (own_apart, own_change) = squares_in(run, downs[from..=to], ups[from..=to], mean_down, mean_up)
    for k in 0..width {
      apart[k] += own_apart[k] / run.impedance
      change[k] += own_change[k] / run.impedance
    }
  }

  (apart, change)
}

inline fn squares_in(
  run: Run,
  downs: [Row],
  ups: [Row],
  mean_down: Row,
  mean_up: Row,
) -> (Row, Row) {
  require downs.size == ups.size, downs.size > 0

  var apart = zeros, change = zeros, carried = downs[0], sent_up = ups[0]
  _ = leave(run, edit carried, edit sent_up)
  for i in 1..downs.size {
    (down, up) = (downs[i], ups[i - 1])
    var sent_down = downs[i]
    sent_up = ups[i]
    _ = leave(run, edit sent_down, edit sent_up)
    for k in 0..width {
      apart[k] += squares(down[k] - mean_down[k], up[k] - mean_up[k])
      change[k] += squares(carried[k] - down[k], sent_up[k] - up[k])
    }

    carried = sent_down
  }

  (apart, change)
}

inline fn squares(a: F32, b: F32) -> F32 { a.mul_add(a, b * b) }

// Tests that however these waves meet in a batch of steps, every lane stays under its bar.
inline fn is_quiet(
  run: Run,
  scales: Scales,
  downs: [Row],
  ups: [Row],
  usage: Usage,
  bar: Row,
) -> Bool {
  (down_low, down_high) = range_of(downs)
  (up_low, up_high) = range_of(ups)
  var loud: u32 = 0
  for k in 0..width {
    flow = run.steady_flow + larger(down_high[k] - up_low[k], up_high[k] - down_low[k])
    size = larger(down_high[k], -down_low[k]) + larger(up_high[k], -up_low[k])

    // Friction can't change a head by more than `drift`, as long as it's too weak to add a quarter
    // to the flow. The last term is for rounding.
    share = 2.0 * F32(batch) * run.friction * flow
    drift = 2.6 * share * flow + 1e-5 * size
    high = (down_high[k] + up_high[k] + drift) * scales.high
    low = (down_low[k] + up_low[k] - drift) * scales.low
    reached = larger(bar[k], larger(usage.high[k], usage.low[k]))
    is_under = (share < 0.09) & (high < reached) & (low < reached)
    loud |= if is_under { 0 } else { u32(1) << k }
  }

  loud == 0
}

inline fn range_of(rows: [Row]) -> (Row, Row) {
  require rows.size % 2 == 0, rows.size > 0

  var low = rows[0], high = rows[0]
  for i in 0..rows.size / 2 {
    (even, odd) = (rows[2 * i], rows[2 * i + 1])
    for k in 0..width {
      low[k] = smaller(low[k], smaller(even[k], odd[k]))
      high[k] = larger(high[k], larger(even[k], odd[k]))
    }
  }

  (low, high)
}

// Takes friction from the two waves at a node, and returns the heads there.
inline fn leave(run: Run, edit down: Row, edit up: Row) -> Row {
  var heads = zeros
  for k in 0..width {
    heads[k] = down[k] + up[k]
    flow = down[k] - up[k] + run.steady_flow
    drag = flow.mul_add(flow.abs(), -(run.steady_flow * run.steady_flow))
    down[k] = drag.mul_add(-run.friction, down[k])
    up[k] = drag.mul_add(run.friction, up[k])
  }

  heads
}

// Takes a batch of steps in a plain leg. In each, two more upward waves come into it.
simd fn send_quietly(run: Run, edit downs: [Row], edit ups: [Row]) {
  send_tiles(run, edit downs, edit ups, (_, _) => {})
}

simd fn send_recording(
  run: Run,
  scales: [Scales],
  edit downs: [Row],
  edit ups: [Row],
  edit usage: Usage,
) {
  var high = usage.high, low = usage.low
  send_tiles(
    run,
    edit downs,
    edit ups,
    (node, heads) => record(heads, scales[node], edit high, edit low),
  )
  usage = Usage { high, low }
}

inline fn send_tiles(run: Run, edit downs: [Row], edit ups: [Row], visit: fn(Size, Row)) {
  steps = (ups.size - downs.size) / 2 + 1
  var left = downs.size
  while left > 0 {
    if left == 12 or left >= 20 {
      left -= 12
      send_tile<12>(run, steps, left, edit downs, edit ups, visit)
    } else {
      left -= 8
      send_tile<8>(run, steps, left, edit downs, edit ups, visit)
    }
  }
}

// The inner loop. A store costs as much as half of a node's arithmetic, so `size` downward waves
// stay in registers, and so do the upward ones while they pass them.
inline fn send_tile<size>(
  run: Run,
  steps: Size,
  from: Size,
  edit downs: [Row],
  edit ups: [Row],
  visit: fn(Size, Row),
) {
  require from + size <= downs.size, from + size + 2 * steps - 2 <= ups.size, steps > 0

  var down = [zeros; size], up = [zeros; size]
  for i in 0..size { down[i] = downs[from + i] }
  for i in 2..size { up[i] = ups[from + i - 2] }
  for step in 0..steps {
    for i in 2..size { up[i - 2] = up[i] }
    for i in size - 2..size { up[i] = ups[from + 2 * step + i] }
    for i in 0..size { visit(from + step + i, leave(run, edit down[i], edit up[i])) }
    for i in 0..2 { ups[from + 2 * step + i] = up[i] }
  }

  for i in 0..size { downs[from + i] = down[i] }
  for i in 2..size { ups[from + 2 * steps - 2 + i] = up[i] }
}

// Takes one step in a leg, and records every pressure. `downs` and `ups` have a wave for each node.
inline fn cross(
  course: Course,
  leg: Leg,
  step: Size,
  edit downs: [Row],
  edit ups: [Row],
  edit shafts: Shafts,
  edit usage: Usage,
) {
  var from = leg.from + step
  if leg.from == 0 {
    from = 0
    meet_reservoir(edit downs, ups)
  }

  for joint in course.joints[leg.first_run..leg.last_run] {
    meet_joint(course, joint, edit downs, edit ups, edit shafts, edit usage)
  }

  var high = usage.high, low = usage.low
  for run in course.runs[leg.first_run..=leg.last_run] {
    to = min(run.last + 1, leg.to + step)
    scales = course.node_scales[..to]
    for i in from..to {
      var down = downs[i], up = ups[i]
      record(leave(run, edit down, edit up), scales[i], edit high, edit low)
      downs[i] = down
      ups[i] = up
    }

    from = to
  }

  usage = Usage { high, low }
}

inline fn record(changes: Row, scales: Scales, edit high: Row, edit low: Row) {
  for k in 0..width {
    high[k] = larger(high[k], changes[k] * scales.high)
    low[k] = larger(low[k], changes[k] * scales.low)
  }
}

// The reservoir's level doesn't change, so it sends each wave back upside down.
inline fn meet_reservoir(edit downs: [Row], ups: [Row]) {
  var wave = ups[0]
  for k in 0..width { wave[k] = -wave[k] }
  downs[0] = wave
}

inline fn meet_turbines(course: Course, flows: Row, downs: [Row], edit ups: [Row]) {
  var wave = downs[downs.size - 1]
  for k in 0..width { wave[k] -= course.impedance * (flows[k] - course.flow) }
  ups[ups.size - 1] = wave
}

inline fn meet_joint(
  course: Course,
  joint: Joint,
  edit downs: [Row],
  edit ups: [Row],
  edit shafts: Shafts,
  edit usage: Usage,
) {
  var down = downs[joint.node], up = ups[joint.node + 1], heads = zeros
  for k in 0..width {
    heads[k] = joint.down_weight * down[k] + joint.up_weight * up[k]
  }

  if joint.shaft is some(shaft) {
    shafts.absorb(shaft, edit heads)
    record(shafts.level, course.shaft_scales, edit usage.high, edit usage.low)
  }

  for k in 0..width { (down[k], up[k]) = (heads[k] - up[k], heads[k] - down[k]) }
  ups[joint.node] = up
  downs[joint.node + 1] = down
}

// Lets water into the shafts, and lowers the joint's heads by what that relieves.
inline fn Shafts.absorb(edit self, shaft: Shaft, edit heads: Row) {
  drag = shaft.impedance + shaft.inertia + shaft.rise
  for k in 0..width {
    drive = heads[k] - @level[k] + (shaft.inertia - shaft.rise) * @flow[k]
    flow = 2.0 * drive / (drag + (drag * drag + 4.0 * shaft.throttle * drive.abs()).sqrt())
    @level[k] += shaft.rise * (@flow[k] + flow)
    @flow[k] = flow
    heads[k] -= shaft.impedance * flow
  }
}
