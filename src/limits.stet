// Judges a run against the plant's limits.
import ./model { Model, Start }
import ./trace { Trace }

// The shaft's top counts as a high pressure limit, and its floor as a low one.
pub table Limit | title: Str      | sign: F64 {
  high_pressure | "high pressure" | 1.0
  low_pressure  | "low pressure"  | -1.0
  speed         | "speed"         | 1.0
}

pub type Place = node(Int) | shaft | rotor

// One limit at one place.
pub data Gauge { limit: Limit, place: Place, steady: F64, bound: F64 }

pub fn gauges(model: Model, start: Start) -> List<Gauge> {
  plant = model.plant
  var all = List<Gauge>()
  all.reserve(2 * model.grid.nodes.size + 3)
  for i, node in model.grid.nodes {
    place = Place.node(i)
    steady = start.heads[i] - node.elevation
    all.push(Gauge { limit: :high_pressure, place, steady, bound: node.max_pressure })
    all.push(Gauge { limit: :low_pressure, place, steady, bound: plant.limits.min_pressure_m })
  }

  if plant.surge_shaft is some(shaft) {
    steady = start.heads[model.shaft_node()]
    all.push(Gauge { limit: :high_pressure, place: :shaft, steady, bound: shaft.top_m })
    all.push(Gauge { limit: :low_pressure, place: :shaft, steady, bound: shaft.floor_m })
  }

  rpm = plant.turbine.speed_rpm
  all.push(Gauge { limit: :speed, place: :rotor, steady: rpm, bound: plant.limits.max_speed_rpm })
  all
}

// How far steady running is from the limit. A margin means nothing unless this is positive.
pub fn Gauge.room(self) -> F64 { (@bound - @steady) * @limit.sign }

// The run's closest approach to the limit, or its furthest beyond it.
pub fn Gauge.extreme(self, trace: Trace) -> F64 {
  span = match @place {
    :node(i) => trace.pressures[i]
    :shaft => trace.shaft_level else panic("a plant with a shaft has its level traced")
    :rotor => return trace.peak_rpm
  }

  if @limit is :low_pressure { span.low } else { span.high }
}

// The share of the room that the run left unused: 1 if it used none, and negative past the limit.
pub fn Gauge.margin(self, trace: Trace) -> F64 {
  (@bound - @extreme(trace)) * @limit.sign / @room()
}

// The least margin to each limit, over one run or several.
pub data Outcome {
  high_pressure: F64 = 1.0,
  low_pressure: F64 = 1.0,
  speed: F64 = 1.0,
  left_curves: Bool = false,
}

pub fn Outcome.of_trace(model: Model, start: Start, trace: Trace) -> Outcome {
  var outcome = Outcome { left_curves: trace.left_curves }
  for gauge in gauges(model, start) {
    margin = gauge.margin(trace)
    match gauge.limit {
      :high_pressure => outcome.high_pressure = min(outcome.high_pressure, margin)
      :low_pressure => outcome.low_pressure = min(outcome.low_pressure, margin)
      :speed => outcome.speed = min(outcome.speed, margin)
    }
  }

  outcome
}

pub fn Outcome.worst_with(self, other: Outcome) -> Outcome {
  claim result.passes() == (@passes() and other.passes())

  Outcome {
    high_pressure: min(@high_pressure, other.high_pressure),
    low_pressure: min(@low_pressure, other.low_pressure),
    speed: min(@speed, other.speed),
    left_curves: @left_curves or other.left_curves,
  }
}

pub fn Outcome.margin(self) -> F64 { min(min(@high_pressure, @low_pressure), @speed) }

pub fn Outcome.tightest(self) -> Limit {
  margin = @margin()
  if @high_pressure == margin {
    :high_pressure
  } else if @low_pressure == margin {
    :low_pressure
  } else {
    :speed
  }
}

pub fn Outcome.passes(self) -> Bool {
  claim result
    == (not @left_curves and @high_pressure >= 0.0 and @low_pressure >= 0.0 and @speed >= 0.0)

  not @left_curves and @margin() >= 0.0
}

// The same test in metres and rpm. It shares nothing with the margins, so that a slip in those
// can't get a harmful schedule recommended.
pub fn is_safe(model: Model, trace: Trace) -> Bool {
  plant = model.plant
  nodes = model.grid.nodes
  shaft_is_safe = match plant.surge_shaft {
    some(shaft) =>
      trace.shaft_level is some(level) and shaft.floor_m <= level.low and level.high <= shaft.top_m
    none => true
  }

  not trace.left_curves
    and trace.peak_rpm <= plant.limits.max_speed_rpm
    and shaft_is_safe
    and trace.pressures.size == nodes.size
    and every i in 0..nodes.size {
      plant.limits.min_pressure_m <= trace.pressures[i].low
        and trace.pressures[i].high <= nodes[i].max_pressure
    }
}
