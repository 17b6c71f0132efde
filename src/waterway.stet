// The water in the pipe and the shaft, in double precision, for one event at a time.
//
// Each node has a wave going down the pipe and one going up. Their sum is the head above the
// reservoir's level, and their difference is the flow times the impedance.
import ./grid { Pipe }
import ./model { Model, Start }

// The lowest and highest that something was during a run.
pub data Span { low: F64, high: F64 }

pub fn Span.at(value: F64) -> Span { Span { low: value, high: value } }

pub fn Span.join(self, other: Span) -> Span {
  Span { low: min(@low, other.low), high: max(@high, other.high) }
}

pub fn Span.raised(self, by: F64) -> Span { Span { low: @low + by, high: @high + by } }

// The pipe is cut into this many strands, which lie side by side in a vector. A wave then moves by
// a whole vector in each step, and only changes lanes at the end of a strand.
const strands = 8
type Row = [F64; strands]
const zeros: Row = [0.0; strands]

// The inner loop takes this many rows at a time, so that one test serves them all.
const group = 4

// Where a node is kept, and what its waves have to be multiplied by to give metres.
data Slot { row: Size, strand: Int where 0 <= it < strands, unit: F64, per_unit: F64 }

// With no flow into a shaft, a joint's head is the weighted sum of the two waves that arrive.
data Joint { above: Slot, below: Slot, down_weight: F64, up_weight: F64, has_shaft: Bool }

data Shaft {
  impedance: F64 = 0.0,  // of the two pipes together
  rise: F64 = 0.0,
  inertia: F64 = 0.0,
  throttle: F64 = 0.0,
  level: F64 = 0.0,
  flow: F64 = 0.0,  // upward
  levels: Span = Span.at(0.0),
}

// Between steps, the waves have arrived at their nodes and not yet met the boundaries.
pub type Waterway {
  downs: List<Row>,
  ups: List<Row>,  // It starts with a spare row, for the waves that leave the first.
  // The extremes of each head. The last strand is padded with some that can't be passed.
  highest: List<Row>,
  lowest: List<Row>,
  joints: List<Joint>,
  shaft: Shaft,
  outlet: Slot,
  pub readonly impedance: F64,  // at the turbine
}

// Each pipe's waves are in the unit that makes a reach's friction the square of their difference,
// which saves a multiplication. Without friction, it's so large that the square is rounded away.
fn slot_of(pipe: Pipe, node: Size, rows: Size) -> Slot {
  per_unit = max(pipe.resistance / (2.0 * pipe.impedance * pipe.impedance), 1e-100)
  Slot { row: node % rows, strand: node / rows, unit: 1.0 / per_unit, per_unit }
}

inline fn get(rows: [Row], slot: Slot) -> F64 { rows[slot.row][slot.strand] * slot.unit }

inline fn put(edit rows: [Row], slot: Slot, metres: F64) {
  rows[slot.row][slot.strand] = metres * slot.per_unit
}

pub fn Waterway.steady(model: Model, start: Start) -> Waterway {
  pipes = model.grid.pipes
  rows = start.heads.size.ceil_div(strands).round_up(group)
  last = pipes[pipes.size - 1]
  var water = Waterway {
    downs: List.filled(rows, zeros),
    ups: List.filled(rows + 1, zeros),
    highest: List.filled(rows, [F64.infinity(); strands]),
    lowest: List.filled(rows, [-F64.infinity(); strands]),
    joints: List.filled_by(pipes.size - 1, i => joint_after(model, i, rows)),
    shaft: steady_shaft(model, start),
    outlet: slot_of(last, last.last, rows),
    impedance: last.impedance,
  }

  for pipe in pipes {
    for node in pipe.first..=pipe.last {
      slot = slot_of(pipe, node, rows)
      head = start.heads[node] - model.plant.reservoir_level_m
      put(edit water.downs, slot, (head + pipe.impedance * start.flow) / 2.0)
      put(edit water.ups[1..], slot, (head - pipe.impedance * start.flow) / 2.0)
      put(edit water.highest, slot, head)
      put(edit water.lowest, slot, head)
    }
  }

  water
}

fn joint_impedance(model: Model, pipe: Int) -> F64 {
  1.0 / (1.0 / model.grid.pipes[pipe].impedance + 1.0 / model.grid.pipes[pipe + 1].impedance)
}

fn joint_after(model: Model, pipe: Int, rows: Size) -> Joint {
  above = model.grid.pipes[pipe]
  below = model.grid.pipes[pipe + 1]
  Joint {
    above: slot_of(above, above.last, rows),
    below: slot_of(below, below.first, rows),
    down_weight: 2.0 * joint_impedance(model, pipe) / above.impedance,
    up_weight: 2.0 * joint_impedance(model, pipe) / below.impedance,
    has_shaft: pipe + 1 == model.plant.penstock_start(),
  }
}

fn steady_shaft(model: Model, start: Start) -> Shaft {
  shaft = model.plant.surge_shaft else return Shaft {}
  level = start.heads[model.shaft_node()] - model.plant.reservoir_level_m
  Shaft {
    impedance: joint_impedance(model, model.plant.penstock_start() - 1),
    rise: model.grid.time_step / (2.0 * shaft.area_m2),
    inertia: model.shaft_inertia(start, shaft.area_m2),
    throttle: shaft.throttle_s2_m5,
    level,
    levels: Span.at(level),
  }
}

// The extremes of the head at each node.
pub fn Waterway.heads(self, model: Model) -> List<Span> {
  var spans = List<Span>()
  for pipe in model.grid.pipes {
    for node in pipe.first..=pipe.last {
      slot = slot_of(pipe, node, @downs.size)
      own = Span { low: get(@lowest, slot), high: get(@highest, slot) }

      // A joint's two nodes have one head, and rounding mustn't tell them apart.
      spans.push(if node == pipe.first { spans.last() else own } else { own })
    }
  }

  spans
}

pub fn Waterway.shaft_levels(self) -> Span { @shaft.levels }

// Forgets the extremes so far, and starts again from about the present heads.
pub fn Waterway.restart_extremes(edit self, model: Model) {
  for pipe in model.grid.pipes {
    for node in pipe.first..=pipe.last {
      (down, up) = @waves_in(pipe, min(node, pipe.last - 1))
      put(edit @highest, slot_of(pipe, node, @downs.size), down + up)
      put(edit @lowest, slot_of(pipe, node, @downs.size), down + up)
    }
  }

  @shaft.levels = Span.at(@shaft.level)
}

// The two waves that have just crossed the reach below this node.
fn Waterway.waves_in(self, pipe: Pipe, node: Size) -> (F64, F64) {
  rows = @downs.size
  (get(@downs, slot_of(pipe, node + 1, rows)), get(@ups[1..], slot_of(pipe, node, rows)))
}

// Gives each node's waves in metres. One that's to come from a boundary means nothing yet.
pub fn Waterway.read_waves(self, model: Model, edit downs: [F64], edit ups: [F64]) {
  var row: Size = 0, strand: Size = 0
  for pipe in model.grid.pipes {
    unit = slot_of(pipe, pipe.first, @downs.size).unit
    for node in pipe.first..=pipe.last {
      if row == @downs.size { (row, strand) = (0, strand + 1) }
      (downs[node], ups[node]) = (@downs[row][strand] * unit, @ups[row + 1][strand] * unit)
      row += 1
    }
  }
}

// The shaft's level half a step from now, and its flow.
pub fn Waterway.shaft_state(self) -> (F64, F64) {
  (@shaft.level + @shaft.rise * @shaft.flow, @shaft.flow)
}

pub fn Waterway.shaft_energy(self) -> F64 {
  (level, flow) = @shaft_state()
  if @shaft.rise == 0.0 { return 0.0 }
  level * level / (4.0 * @shaft.rise) + @shaft.inertia * flow * flow / 2.0
}

// Stops the water in the penstock, and turns all of the headrace's flow into the shaft.
pub fn Waterway.still_penstock(edit self, model: Model) {
  penstock = model.plant.penstock_start()
  if penstock > 0 {
    headrace = model.grid.pipes[penstock - 1]
    (down, up) = @waves_in(headrace, headrace.last - 1)
    @shaft.flow = (down - up) / headrace.impedance
  }

  head = @shaft.level + @shaft.throttle * @shaft.flow * @shaft.flow.abs()
  for pipe in model.grid.pipes[penstock..] {
    for node in pipe.first..=pipe.last {
      put(edit @downs, slot_of(pipe, node, @downs.size), head / 2.0)
      put(edit @ups[1..], slot_of(pipe, node, @downs.size), head / 2.0)
    }
  }

  // The padding would otherwise go on passing the old waves for a while.
  for node in model.grid.nodes.size..strands * @downs.size {
    @downs[node % @downs.size][node / @downs.size] = 0.0
    @ups[node % @downs.size + 1][node / @downs.size] = 0.0
  }
}

// The head that the turbine would have in the next step, if it passed no water.
pub inline fn Waterway.shut_head(self) -> F64 { 2.0 * get(@downs, @outlet) }

// Takes one step, in which the turbine passes this flow. Returns at least the largest share of a
// flow that friction took in one reach.
pub inline fn Waterway.step(edit self, outflow: F64) -> F64 {
  @downs[0][0] = -@ups[1][0]
  for joint in @joints {
    down = get(@downs, joint.above)
    up = get(@ups[1..], joint.below)
    var head = joint.down_weight * down + joint.up_weight * up
    if joint.has_shaft { head = @shaft.absorb(head) }
    put(edit @ups[1..], joint.above, head - down)
    put(edit @downs, joint.below, head - up)
  }

  put(edit @ups[1..], @outlet, get(@downs, @outlet) - @impedance * outflow)
  send_waves(edit @downs, edit @ups, edit @highest, edit @lowest)
}

// Lets water into the shaft, and returns what that lowers the joint's head to. That's the shaft's
// level, plus the throttle's loss and what speeds the column up.
inline fn Shaft.absorb(edit self, head: F64) -> F64 {
  drive = head - @level + (@inertia - @rise) * @flow
  drag = @impedance + @inertia + @rise
  flow = 2.0 * drive / (drag + (drag * drag + 4.0 * @throttle * drive.abs()).sqrt())
  @level += @rise * (@flow + flow)
  @flow = flow
  if @level < @levels.low { @levels.low = @level }
  if @level > @levels.high { @levels.high = @level }
  head - @impedance * flow
}

// Records each node's head, takes friction from its two waves, and moves them to its neighbors.
inline fn send_waves(
  edit downs: [Row],
  edit ups: [Row],
  edit highest: [Row],
  edit lowest: [Row],
) -> F64 {
  require downs.size > 0, ups.size == downs.size + 1
  require highest.size == downs.size, lowest.size == downs.size

  rows = downs.size
  var carried = zeros, fastest = zeros, at: Size = 0
  while at + group <= rows {
    var down = [zeros; group], up = [zeros; group], heads = [zeros; group], records: u32 = 0
    for i in 0..group { (down[i], up[i]) = (downs[at + i], ups[at + i + 1]) }
    for k in 0..strands {
      // This is positive if a head is outside its extremes, and is quicker than comparing them.
      var excess = 0.0
      for i in 0..group {
        heads[i][k] = down[i][k] + up[i][k]
        outside = (heads[i][k] - highest[at + i][k]) * (heads[i][k] - lowest[at + i][k])
        excess = if outside > excess { outside } else { excess }
      }

      records |= if excess > 0.0 { u32(1) << k } else { 0 }
    }

    // A new extreme is rare, and storing the old ones again would halve the speed.
    if records != 0 {
      for i in 0..group { record(heads[i], edit highest[at + i], edit lowest[at + i]) }
    }

    for i in 0..group {
      downs[at + i] = carried
      for k in 0..strands {
        flow = down[i][k] - up[i][k]
        fastest[k] = if flow.abs() > fastest[k] { flow.abs() } else { fastest[k] }
        carried[k] = flow.mul_add(-flow.abs(), down[i][k])
        up[i][k] = flow.mul_add(flow.abs(), up[i][k])
      }

      ups[at + i] = up[i]
    }

    at += group
  }

  // What goes round from one end of the pipe to the other is replaced, or lands in the padding.
  var next_down = zeros, next_up = zeros
  first_up = ups[0]
  for k in 0..strands {
    next_down[k] = carried[(k + strands - 1) % strands]
    next_up[k] = first_up[(k + 1) % strands]
  }

  downs[0] = next_down
  ups[rows] = next_up

  var most = 0.0
  for k in 0..strands {
    most = if fastest[k] > most { fastest[k] } else { most }
  }

  2.0 * most
}

inline fn record(heads: Row, edit highest: Row, edit lowest: Row) {
  for k in 0..strands {
    highest[k] = if heads[k] > highest[k] { heads[k] } else { highest[k] }
    lowest[k] = if heads[k] < lowest[k] { heads[k] } else { lowest[k] }
  }
}
