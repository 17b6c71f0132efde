// The water in the pipe and the shaft, for one event in each lane. course.stet says what its
// numbers mean, and how the pipe is divided into legs.
import ./calm { Calm }
import ./course { Course, Joint, Leg, Run, Scales, Shaft, batch }
import ./rows { Picks, Row, width, zeros }
import ./tiles { Usage, leave, record }

pub data Shafts { level: Row = zeros, flow: Row = zeros }

// A wave keeps its place in memory, and the nodes slide past it. They're moved back after this
// many steps.
const slack = 4 * batch

// Between steps, the waves have arrived at their nodes and not yet met the boundaries.
pub type Waves {
  downs: List<Row>,  // Node i's is at i + slack - age.
  ups: List<Row>,    // Node i's is at i + age.
  age: Size = 0,
  lead: Size = 0,              // how many steps the turbine's leg is ahead of the others
  pub skipped_legs: Size = 0,  // those nearest the intake, which a trunk is following instead
  pub readonly shafts: Shafts = Shafts {},
  pub usage: Usage = Usage {},
}

pub fn Waves.steady(course: Course) -> Waves {
  size = course.node_scales.size + slack
  var waves = Waves { downs: List.filled(size, zeros), ups: List.filled(size, zeros) }
  waves.reset(course)
  waves
}

// Goes back to steady running, in the same memory.
pub fn Waves.reset(edit self, course: Course) {
  for run in course.runs {
    @downs[slack..][run.first..=run.last].fill([0.5 * run.steady_flow; width])
    @ups[run.first..=run.last].fill([-0.5 * run.steady_flow; width])
  }

  (@age, @lead, @skipped_legs, @shafts, @usage) = (0, 0, 0, Shafts {}, Usage {})
}

// The waves at some nodes.
pub data Piece { first: Size, downs: List<Row>, ups: List<Row> }

// This and the copies below are for waves that have caught up.
pub fn Waves.piece(self, first: Size, end: Size) -> Piece {
  Piece { first, downs: @downs[slack - @age..][first..end], ups: @ups[@age..][first..end] }
}

pub simd fn Waves.copy_piece(edit self, piece: Piece, picks: Picks) {
  copy_rows(piece.downs, edit @downs[slack - @age + piece.first..][..piece.downs.size], picks)
  copy_rows(piece.ups, edit @ups[@age + piece.first..][..piece.ups.size], picks)
}

// Copies the waves at the nodes before `end`.
pub simd fn Waves.copy_pipe(edit self, from: Waves, end: Size, picks: Picks) {
  copy_rows(from.downs[slack - from.age..][..end], edit @downs[slack - @age..][..end], picks)
  copy_rows(from.ups[from.age..][..end], edit @ups[@age..][..end], picks)
}

pub inline fn Waves.copy_all_but_pipe(edit self, shafts: Shafts, usage: Usage, picks: Picks) {
  picks.apply(shafts.level, edit @shafts.level)
  picks.apply(shafts.flow, edit @shafts.flow)
  picks.apply(usage.high, edit @usage.high)
  picks.apply(usage.low, edit @usage.low)
}

inline fn copy_rows(from: [Row], edit to: [Row], picks: Picks) {
  require from.size == to.size

  for i in 0..from.size { picks.apply(from[i], edit to[i]) }
}

pub inline fn Waves.at_turbine(self, course: Course) -> Row {
  @downs[course.node_scales.size - 1 + slack - @age - @lead]
}

// Takes a step in the turbine's leg, in which the turbines pass these flows. The other legs have to
// catch up when `lead` reaches `batch`, and before `usage` is read.
pub inline fn Waves.step(edit self, course: Course, flows: Row) -> Bool {
  nodes = course.node_scales.size
  age = @age + @lead
  edit downs = @downs[slack - age..][..nodes]
  edit ups = @ups[age..][..nodes]
  meet_turbines(course, flows, downs, edit ups)
  cross(course, course.legs[0], @lead, edit downs, edit ups, edit @shafts, edit @usage)
  @lead += 1
  @lead == batch
}

// Brings the other legs level with the turbine's. A lane's pressures go unrecorded wherever they
// can't use as much of their room as its `bar`, or as another pressure already has.
pub fn Waves.catch_up(edit self, course: Course, bar: Row) {
  if @lead == 0 { return }
  legs = course.legs[..course.legs.size - @skipped_legs]
  @follow_legs(course, legs[1..], @lead, bar)
  @slide(course, legs[legs.size - 1].from, @lead)
  @lead = 0
}

// Takes a batch of steps in the legs from `first` up, and records only those from `first_recorded`.
// The nodes that a wave can reach from the legs below are left meaning nothing.
pub fn Waves.follow_upper_legs(edit self, course: Course, first: Size, first_recorded: Size) {
  usage = copy @usage
  @follow_legs(course, course.legs[first..first_recorded], batch, [F32.infinity(); width])
  @usage = usage
  @follow_legs(course, course.legs[first_recorded..], batch, zeros)
  @slide(course, 0, batch)
}

// Moves the nodes on by these steps. Those before `first` don't have to keep their waves.
fn Waves.slide(edit self, course: Course, first: Size, steps: Size) {
  @age += steps
  if @age + batch <= slack { return }
  count = course.node_scales.size - first
  @downs.copy_items(slack - @age + first, slack + first, count)
  @ups.copy_items(@age + first, first, count)
  @age = 0
}

simd fn Waves.follow_legs(edit self, course: Course, legs: [Leg], steps: Size, bar: Row) {
  nodes = course.node_scales.size
  for leg in legs {
    if leg.plain is some(largest) {
      edit downs = @downs[slack - @age..][leg.from..leg.to]
      edit ups = @ups[@age..][leg.from..leg.to + 2 * (steps - 1)]
      tiles.follow(course, leg, largest, bar, edit downs, edit ups, edit @usage)
      continue
    }

    for step in 0..steps {
      edit downs = @downs[slack - @age - step..][..nodes]
      edit ups = @ups[@age + step..][..nodes]
      cross(course, leg, step, edit downs, edit ups, edit @shafts, edit @usage)
    }
  }
}

// For lanes with shut gates, returns two energies. One is in the difference from the calm run's
// means at each lane's moment. The other is in the change that the next step will make.
pub inline fn Waves.energies(
  edit self,
  course: Course,
  calm: Calm,
  moments: [Size; width],
) -> (Row, Row) {
  require @lead == 0

  // The next step meets the boundaries again, so only the shafts have to be left as they were.
  nodes = course.node_scales.size
  edit downs = @downs[slack - @age..][..nodes]
  edit ups = @ups[@age..][..nodes]
  var next = copy @shafts, unused = Usage {}
  meet_reservoir(edit downs, ups)
  for joint in course.joints {
    meet_joint(course, joint, edit downs, edit ups, edit next, edit unused)
  }

  meet_turbines(course, zeros, downs, edit ups)

  var apart = zeros, change = zeros
  if course.shaft() is some(shaft) {
    for k in 0..width {
      moment = calm.moments[moments[k]]
      level = @shafts.level[k] + shaft.rise * @shafts.flow[k] - moment.shaft_level
      flow = @shafts.flow[k] - moment.shaft_flow
      gain = next.flow[k] - @shafts.flow[k]
      apart[k] = level * level / (4.0 * shaft.rise) + 0.5 * shaft.inertia * flow * flow
      change[k] = shaft.rise * next.flow[k] * next.flow[k] + 0.5 * shaft.inertia * gain * gain
    }
  }

  for i, stretch in calm.stretches {
    var mean_down = zeros, mean_up = zeros
    for k in 0..width {
      mean = calm.mean(moments[k], i)
      (mean_down[k], mean_up[k]) = (mean.down, mean.up)
    }

    run = course.runs[stretch.pipe]
    (from, to) = (stretch.from, stretch.to)
    bases = course.drag_bases[from..=to]
    (own_apart, own_change) =
      squares_in(run, bases, downs[from..=to], ups[from..=to], mean_down, mean_up)
    for k in 0..width {
      apart[k] += own_apart[k] / run.impedance
      change[k] += own_change[k] / run.impedance
    }
  }

  (apart, change)
}

inline fn squares_in(
  run: Run,
  bases: [F32],
  downs: [Row],
  ups: [Row],
  mean_down: Row,
  mean_up: Row,
) -> (Row, Row) {
  require downs.size == ups.size, bases.size == ups.size, downs.size > 0

  var apart = zeros, change = zeros, carried = downs[0], sent_up = ups[0]
  _ = leave(run, bases[0], edit carried, edit sent_up)
  for i in 1..downs.size {
    (down, up) = (downs[i], ups[i - 1])
    var sent_down = downs[i]
    sent_up = ups[i]
    _ = leave(run, bases[i], edit sent_down, edit sent_up)
    for k in 0..width {
      apart[k] += squares(down[k] - mean_down[k], up[k] - mean_up[k])
      change[k] += squares(carried[k] - down[k], sent_up[k] - up[k])
    }

    carried = sent_down
  }

  (apart, change)
}

inline fn squares(a: F32, b: F32) -> F32 { a.mul_add(a, b * b) }

// Takes one step in a leg, and records every pressure. `downs` and `ups` have a wave for each node.
inline fn cross(
  course: Course,
  leg: Leg,
  step: Size,
  edit downs: [Row],
  edit ups: [Row],
  edit shafts: Shafts,
  edit usage: Usage,
) {
  var from = leg.from + step
  if leg.from == 0 {
    from = 0
    meet_reservoir(edit downs, ups)
  }

  for joint in course.joints[leg.first_run..leg.last_run] {
    meet_joint(course, joint, edit downs, edit ups, edit shafts, edit usage)
  }

  var high = usage.high, low = usage.low
  for run in course.runs[leg.first_run..=leg.last_run] {
    to = min(run.last + 1, leg.to + step)
    (scales, bases) = (course.node_scales[..to], course.drag_bases[..to])
    for i in from..to {
      var down = downs[i], up = ups[i]
      record(leave(run, bases[i], edit down, edit up), scales[i], edit high, edit low)
      downs[i] = down
      ups[i] = up
    }

    from = to
  }

  usage = Usage { high, low }
}

// The reservoir's level doesn't change, so it sends each wave back upside down.
inline fn meet_reservoir(edit downs: [Row], ups: [Row]) {
  var wave = ups[0]
  for k in 0..width { wave[k] = -wave[k] }
  downs[0] = wave
}

inline fn meet_turbines(course: Course, flows: Row, downs: [Row], edit ups: [Row]) {
  var wave = downs[downs.size - 1]
  for k in 0..width { wave[k] -= course.impedance * flows[k] }
  ups[ups.size - 1] = wave
}

inline fn meet_joint(
  course: Course,
  joint: Joint,
  edit downs: [Row],
  edit ups: [Row],
  edit shafts: Shafts,
  edit usage: Usage,
) {
  var down = downs[joint.node], up = ups[joint.node + 1], heads = zeros
  for k in 0..width {
    heads[k] = joint.down_weight * down[k] + joint.up_weight * up[k]
  }

  if joint.shaft is some(shaft) {
    shafts.absorb(shaft, edit heads)
    record(shafts.level, course.shaft_scales, edit usage.high, edit usage.low)
  }

  for k in 0..width { (down[k], up[k]) = (heads[k] - up[k], heads[k] - down[k]) }
  ups[joint.node] = up
  downs[joint.node + 1] = down
}

// Lets water into the shafts, and lowers the joint's heads by what that relieves.
inline fn Shafts.absorb(edit self, shaft: Shaft, edit heads: Row) {
  drag = shaft.impedance + shaft.inertia + shaft.rise
  for k in 0..width {
    drive = heads[k] - @level[k] + (shaft.inertia - shaft.rise) * @flow[k]
    rough = 2.0 * drive / (drag + (drag * drag + 4.0 * shaft.throttle * drive.abs()).sqrt())

    // The inertia dwarfs the other terms, so rounding it would act as a throttle of its own. It
    // does no harm if it only scales the change in flow.
    spare = heads[k] - @level[k] - (shaft.impedance + 2.0 * shaft.rise) * @flow[k]
    flow = @flow[k] + (spare - shaft.throttle * rough * rough.abs()) * (1.0 / drag)
    @level[k] += shaft.rise * (@flow[k] + flow)
    @flow[k] = flow
    heads[k] -= shaft.impedance * flow
  }
}
