// Turns limits on a run's energy into limits on its pressures.
//
// Say that a run's heads H are within a distance d of a calm run's, and that their slope along the
// pipe has a size of at most s. A head can't be far from the calm run's in one spot, since that
// takes a steep slope, or over a long stretch, since that takes a great distance.
//
// To get a number, think of a ladder of resistors, with twice the impedance between neighboring
// nodes and the intake grounded. Each node leaks to the calm run's head there, through `leak` times
// its weight in d². If V is a node's voltage and R its resistance to ground, the Cauchy-Schwarz
// inequality gives
//
//     |H - V| <= √R √(leak d² + s²)
//
// That holds for any leak, so several are tried. V can only rise with the calm run's heads, so
// their extremes give its own.
import math { pi }
import ./course { Course }
import ./model { Model, Start }
import ./rows { larger, smaller }
import ./waterway { Span }

// Each leak is four times the one before.
const leaks = 8

// The headrace and the penstock are each cut into half this many zones. A zone is as bad as its
// worst node.
const zones = 32
type Zones = [F32; zones]

// A share of the room to each pressure limit, for each leak and zone.
pub data Table { high: [Zones; leaks], low: [Zones; leaks] }

pub fn Table.filled(share: F32) -> Table {
  Table { high: [[share; zones]; leaks], low: [[share; zones]; leaks] }
}

pub fn Table.raise_to(edit self, other: Table) {
  for leak in 0..leaks {
    for zone in 0..zones {
      @high[leak][zone] = max(@high[leak][zone], other.high[leak][zone])
      @low[leak][zone] = max(@low[leak][zone], other.low[leak][zone])
    }
  }
}

// `resistance` joins a node to the one before it, and is zero across a joint.
data Rung { resistance: F64, weight: F64 }

pub type Ladder {
  rungs: List<Rung>,
  leaks: [F64; leaks],
  penstock_start: Size,  // its first node
}

pub fn Ladder.new(model: Model) -> Ladder {
  var rungs = List<Rung>()
  for pipe in model.grid.pipes {
    for node in pipe.first..=pipe.last {
      is_end = node == pipe.first or node == pipe.last
      rungs.push(Rung {
        resistance: if node == pipe.first { 0.0 } else { 2.0 * pipe.impedance },
        weight: if is_end { 0.25 / pipe.impedance } else { 0.5 / pipe.impedance },
      })
    }
  }

  // The head under the shaft depends on more than the waves there, so their energy doesn't limit
  // it.
  penstock_start = model.grid.pipes[model.plant.penstock_start()].first
  if penstock_start > 0 {
    (rungs[penstock_start - 1].weight, rungs[penstock_start].weight) = (0.0, 0.0)
  }

  // The best leak is near the square of the angle that the run's waves turn through in a step.
  angle = pi / 2.0 / F64(rungs.size - penstock_start)
  var tried = [0.0; leaks]
  for i in 0..leaks { tried[i] = (angle / 16.0 * F64(1 << i)).powi(2) }
  Ladder { rungs, leaks: tried, penstock_start }
}

fn Ladder.zone_of(self, node: Size) -> Size {
  if node < @penstock_start { return node * (zones / 2) / @penstock_start }
  zones / 2 + (node - @penstock_start) * (zones / 2) / (@rungs.size - @penstock_start)
}

// Seen from a node, the ladder is a resistance and two voltages: one for the calm run's highest
// heads, and one for its lowest.
data Source { resistance: F64 = 0.0, high: F64 = 0.0, low: F64 = 0.0 }

// Returns the room that V uses, and the room that √R does.
pub fn Ladder.solve(
  self,
  model: Model,
  start: Start,
  course: Course,
  heads: [Span],
) -> (Table, Table) {
  var bases = Table.filled(0.0), slopes = Table.filled(0.0)
  var upstream = List.filled(@rungs.size, Source {})
  for i, leak in @leaks {
    for node in 1..@rungs.size {
      (before, own) = (upstream[node - 1], leak * @rungs[node].weight)
      series = before.resistance + @rungs[node].resistance
      share = 1.0 / (1.0 + own * series)
      upstream[node] = Source {
        resistance: series * share,
        high: (before.high + own * series * heads[node].high) * share,
        low: (before.low + own * series * heads[node].low) * share,
      }
    }

    // What's downstream is a conductance, with a current for each extreme.
    var conductance = 0.0, high = 0.0, low = 0.0
    for node in reverse 0..@rungs.size {
      (source, scales) = (upstream[node], course.node_scales[node])
      share = 1.0 / (1.0 + source.resistance * conductance)
      steady = start.heads[node] - model.plant.reservoir_level_m
      highest = F32((source.high + source.resistance * high) * share - steady)
      lowest = F32((source.low + source.resistance * low) * share - steady)
      root = F32((source.resistance * share).sqrt())
      zone = @zone_of(node)
      bases.include(i, zone, highest * scales.high, lowest * scales.low)
      slopes.include(i, zone, root * scales.high, -root * scales.low)

      own = leak * @rungs[node].weight
      passed = 1.0 / (1.0 + (conductance + own) * @rungs[node].resistance)
      conductance = (conductance + own) * passed
      high = (high + own * heads[node].high) * passed
      low = (low + own * heads[node].low) * passed
    }
  }

  (bases, slopes)
}

inline fn Table.include(edit self, leak: Size, zone: Size, high: F32, low: F32) {
  @high[leak][zone] = max(@high[leak][zone], high)
  @low[leak][zone] = max(@low[leak][zone], low)
}

// Returns the most room to the high and the low limit that a run can use anywhere in the pipe.
pub inline fn Ladder.ceilings(
  self,
  bases: Table,
  slopes: Table,
  distance: F32,
  slope: F32,
) -> (F32, F32) {
  // A NaN is never the smaller, so it leaves no ceiling at all.
  var high = [F32.infinity(); zones], low = [F32.infinity(); zones]
  for i in 0..leaks {
    reach = (F32(@leaks[i]) * distance * distance + slope * slope).sqrt()
    for k in 0..zones {
      high[k] = smaller(slopes.high[i][k].mul_add(reach, bases.high[i][k]), high[k])
      low[k] = smaller(slopes.low[i][k].mul_add(reach, bases.low[i][k]), low[k])
    }
  }

  (largest(high), largest(low))
}

inline fn largest(shares: Zones) -> F32 {
  var most = shares[0]
  for k in 1..zones { most = larger(most, shares[k]) }
  most
}
