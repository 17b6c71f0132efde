// What all the lanes share: one starting flow's constants, in single precision and in the form that
// the inner loop wants.
//
// Each node has a wave going down the pipe and one going up. Their sum is the change in head from
// steady running, which keeps small changes from being rounded away beside large heads. Their
// difference is the flow itself times the impedance. So behind shut gates, where a run spends most
// of its steps, the waves are no larger than the ripples, and friction's tiny share isn't rounded
// away.
import ./limits { Gauge, gauges }
import ./model { Model, Start }
import ./strokes { Opening }

// Multiplying a change by one of these gives the share of the room that it uses.
pub data Scales { high: F32 = 0.0, low: F32 = 0.0 }

pub data Run {
  first: Size,
  last: Size,
  impedance: F32,
  steady_flow: F32,  // times the impedance, like every flow in a pipe
  friction: F32,     // what a wave loses in a reach, over the square of such a flow
}

// Where the run that ends at `node` meets the next. With no flow into a shaft, its head is the
// weighted sum of the two waves that arrive.
pub data Joint { node: Size, down_weight: F32, up_weight: F32, shaft: Shaft? }

pub data Shaft { impedance: F32, rise: F32, inertia: F32, throttle: F32 }

// The lanes take this many steps in one leg of the pipe before they go on to the next, so that its
// waves stay in the cache.
pub const batch = 20

// A plain leg is made of tiles. A wide one fills the registers, and a run may end in a narrow one.
pub const wide_tile = 13
pub const narrow_tile = 8

// A longer leg is cheaper to test for quiet, but passes less often and shares less with a trunk.
const plain_leg_size = 4 * wide_tile

// A leg follows the downward waves that start a batch at these nodes, so it moves on by a node in
// each step. It needs nothing from the legs above it. A joint stays in one leg for a whole batch.
pub data Leg {
  from: Size,
  to: Size,
  first_run: Size,
  last_run: Size,
  plain: Scales?,  // the largest scales that it passes, if it meets no joint or end
}

pub data Course {
  legs: List<Leg> = [],  // from the turbine up to the intake
  runs: List<Run>,
  joints: List<Joint>,
  node_scales: List<Scales>,
  drag_bases: List<F32>,  // by node: minus the steady flow's signed square, dithered
  dither: F32,            // the most that dithering ever adds to a wave
  shaft_scales: Scales = Scales {},
  speed_scale: F32 = 0.0,
  opening: Opening,
  flow: F32,
  torque: F32,
  impedance: F32,  // at the turbine
  net_head: F32,   // in steady running
  rpm: F32,
  rotor_gain: F32,
}

pub fn Course.new(model: Model, start: Start) -> Course {
  pipes = model.grid.pipes
  runs = pipes.map(pipe => Run {
    first: pipe.first,
    last: pipe.last,
    impedance: F32(pipe.impedance),
    steady_flow: F32(pipe.impedance * start.flow),
    friction: F32(pipe.resistance / (2.0 * pipe.impedance * pipe.impedance)),
  })

  dither = last_bit_of(runs.map(run => run.steady_flow.abs()).max() else panic("there's a section"))
  var course = Course {
    runs,
    drag_bases: runs.flat_map(run => drag_bases_in(run, dither)),
    dither,
    joints: List.filled_by(pipes.size - 1, i => joint_after(model, start, i)),
    node_scales: List.filled(model.grid.nodes.size, Scales {}),
    opening: F32(start.opening),
    flow: F32(start.flow),
    torque: F32(start.torque),
    impedance: F32(pipes[pipes.size - 1].impedance),
    net_head: F32(model.net_head(start)),
    rpm: F32(model.plant.turbine.speed_rpm),
    rotor_gain: F32(model.rotor_gain()),
  }

  for gauge in gauges(model, start) {
    match gauge.place {
      :node(i) => course.node_scales[i].set(gauge)
      :shaft => course.shaft_scales.set(gauge)
      :rotor => course.speed_scale = scale_of(gauge)
    }
  }

  course.legs = legs_of(course)
  course
}

pub fn Course.shaft_joint(self) -> read Joint? {
  @joints.first_where(joint => joint.shaft is not none)
}

pub fn Course.shaft(self) -> Shaft? { (try @shaft_joint()).shaft }

// The last bit of the power of two that's next above this.
fn last_bit_of(wave: F32) -> F32 { F32.epsilon() * F32(2.0.pow(F64(wave).log2().ceil())) }

// Friction takes only a few last bits from a wave in each reach. If that were the same at every
// node, it would be rounded the same way each time, and the errors would pile up. So each pair of
// inner nodes adds a different part of `dither` to the wave, and takes it off again.
fn drag_bases_in(run: Run, dither: F32) -> List<F32> {
  var bases = List.filled(run.last - run.first + 1, -(run.steady_flow * run.steady_flow.abs()))
  span = dither / run.friction

  // With no friction to speak of, there's nothing to round.
  if not (span < 1e30) { return bases }
  for i in 1..bases.size - 2 by 2 {
    // Multiples of the golden ratio spread the parts evenly, however few there are.
    turns = F64(run.first + i) / 2.0 * 0.618_033_988_749_894_8
    part = span * F32(turns - turns.floor() - 0.5)
    bases[i] += part
    bases[i + 1] -= part
  }

  bases
}

// Covers as much of each run as it can with plain legs. What's between them makes up the others.
fn legs_of(course: Course) -> List<Leg> {
  var legs = List<Leg>(), from: Size = 0, first_run: Size = 0
  for i, run in course.runs {
    room = run.last - run.first - batch
    if room < narrow_tile { continue }
    legs.push(Leg { from, to: run.first + 1, first_run, last_run: i, plain: none })
    (from, first_run) = (run.first + 1, i)
    end = from
      + room
      - room % wide_tile
      + if room % wide_tile < narrow_tile { 0 } else { narrow_tile }
    while from < end {
      to = if end - from < plain_leg_size + 2 * wide_tile { end } else { from + plain_leg_size }
      var largest = Scales {}
      for scales in course.node_scales[from..to + batch - 1] {
        largest = Scales { high: max(largest.high, scales.high), low: min(largest.low, scales.low) }
      }

      legs.push(Leg { from, to, first_run, last_run: i, plain: largest })
      from = to
    }
  }

  last_run = course.runs.size - 1
  legs.push(Leg { from, to: course.node_scales.size, first_run, last_run, plain: none })
  legs.reverse()
  legs
}

fn scale_of(gauge: Gauge) -> F32 {
  require gauge.room() > 0.0

  F32(gauge.limit.sign / gauge.room())
}

fn Scales.set(edit self, gauge: Gauge) {
  if gauge.limit is :low_pressure { @low = scale_of(gauge) } else { @high = scale_of(gauge) }
}

fn joint_after(model: Model, start: Start, pipe: Int) -> Joint {
  above = model.grid.pipes[pipe]
  below = model.grid.pipes[pipe + 1]
  impedance = 1.0 / (1.0 / above.impedance + 1.0 / below.impedance)
  var joint = Joint {
    node: above.last,
    down_weight: F32(2.0 * impedance / above.impedance),
    up_weight: F32(2.0 * impedance / below.impedance),
    shaft: none,
  }

  if model.plant.surge_shaft is some(shaft) and above.last == model.shaft_node() {
    joint.shaft = Shaft {
      impedance: F32(impedance),
      rise: F32(model.grid.time_step / (2.0 * shaft.area_m2)),
      inertia: F32(model.shaft_inertia(start, shaft.area_m2)),
      throttle: F32(shaft.throttle_s2_m5),
    }
  }

  joint
}
