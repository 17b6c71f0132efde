import ./closing { millionth }
import ./samples {
  Changes, Hill, example, ideal_plant, with_curves, with_dead_band, with_fixed_rates, with_openings,
}
import ./textbook
import ./turbine { CurveGap, GateCurve, Supply }

test "steady heads fall by Darcy and Weisbach's loss" {
  model = Model(example())
  start = model.starts[2]

  // At 10 m³/s the sections carry 1.415, 3.527 and 5.659 m/s, and lose 1.224, 2.403 and 0.958 m.
  expect start.heads.size == model.grid.nodes.size and start.heads[0] == 420.0
  expect start.heads[model.shaft_node()].is_near(420.0 - 1.224, 0.001)
  expect model.net_head(start).is_near(202.0 - 1.224 - 2.403 - 0.958, 0.002)
}

test "a start has the smallest opening that passes its flow" (changes: Changes, hill: Hill) {
  model = Model(with_curves(changes, hill))
  (turbine, start) = (model.plant.turbine, model.starts[0])
  supply = Supply { shut_head: model.net_head(start), impedance: 0.0 }
  point = textbook.operating_point(turbine, start.opening, 600.0, supply)
  expect point is some(it)
    and it.flow.is_near(start.flow, 1e-9)
    and it.torque.is_near(start.torque, 1e-5)
  for opening in turbine.curves.map(curve => curve.opening_percent / 100.0) {
    if opening >= start.opening { break }
    expect textbook.operating_point(turbine, opening, 600.0, supply) is some(it)
      and it.flow < start.flow
  }
}

fn part_loads_of(take plant: Plant, flows: [F64]) -> List<Percent> {
  plant.starting_flows_m3_s = flows.map(flow => flow)
  Model(plant).starts.filter_map(start => start.part_load)
}

test "part loads go from 1% up to the largest flow's opening, and only with fixed rates" {
  plant = with_fixed_rates(example())
  expect part_loads_of(plant, [3.0, 10.0, 7.0]) == List.filled_by(93, i => i + 1)
  expect part_loads_of(plant, [0.2]) == [1]
  expect part_loads_of(plant, [0.1]) == []
  expect part_loads_of(example(), [10.0]) == []
}

// In doubles, 0.29 × 100 is less than 29.
test "a flow that's at a whole percent has that part load too" {
  var plant = with_fixed_rates(ideal_plant())
  percent = each(29, 100)
  plant.turbine.curves[0].opening_percent = 20.0
  plant.turbine.curves.insert(1, GateCurve {
    ..plant.turbine.curves[0],
    opening_percent: 29.0,
    flow_factors: [0.0058, 0.0058],
  })

  flow = Curves(plant.turbine).unit_flow(F64(percent) / 100.0, 30.0) * 20.0
  expect part_loads_of(plant, [flow]).size == percent
}

fn expect_steady_part_loads(model: Model) {
  for start in model.starts[model.flow_count()..] {
    supply = Supply { shut_head: model.net_head(start), impedance: 0.0 }
    expect textbook.operating_point(model.plant.turbine, start.opening, 600.0, supply) is some(it)
      and it.flow.is_near(start.flow, 1e-9)
      and it.torque.is_near(start.torque, 1e-5)
  }
}

test "a part load has the flow that its opening passes, after friction" (
  changes: Changes,
  hill: Hill,
) {
  expect_steady_part_loads(Model(with_fixed_rates(with_curves(changes, hill))))
}

test "a part load may pass no water, or pump it back" {
  pumping = each(0.0, 0.2)
  model = Model(with_dead_band(pumping))
  expect model.starts[2].part_load == 2 and (model.starts[2].flow < 0.0) == (pumping > 0.0)
  expect_steady_part_loads(model)
  for start in model.starts {
    expect textbook.follow(model, start, :hold).pressures.all(span => span.high - span.low < 1e-9)
  }
}

test "a part load's time after shutting counts from its own shutting tick" {
  model = Model(with_fixed_rates(example()))
  event = Event.close(Schedule { first_ticks: 180, knee_percent: 40, second_ticks: 200 })
  for start in model.starts[3..43] {
    shut = model.ticks_for(start, event) - model.grid.follow_ticks()
    expect start.part_load.map(percent => 10 + 5 * percent) == shut
  }
}

fn unreachable_flow(plant: Plant) -> F64? {
  _ = Model(plant) catch UnreachableFlow(refusal) { return refusal.flow }
  none
}

test "a flow that the turbine can't pass is refused" {
  flow = each(12.0, 500.0)
  expect unreachable_flow(Plant { ..example(), starting_flows_m3_s: [3.0, flow] }) == flow
}

test "a reservoir that isn't above the tailwater is refused" {
  expect unreachable_flow(Plant { ..example(), tailwater_level_m: each(420.0, 500.0) }) == 3.0
}

fn gap_in(percents: [F64], flow: F64) -> CurveGap? {
  _ = Model(Plant { ..with_openings(percents), starting_flows_m3_s: [flow] }) catch e {
    return if e is CurveGap(gap) { gap } else { none }
  }

  none
}

test "curves may be exactly 25 points apart, however their decimals round, and no more" {
  for tenths in 1..=250 {
    var percents = List.filled_by(4, i => F64(tenths + 250 * i) / 10.0)
    expect gap_in(percents, 3.0) is none
    at = 1 + tenths % 3
    percents[at] += 1e-12
    expect gap_in(percents, 3.0)
      == CurveGap { from_percent: percents[at - 1], to_percent: percents[at] }
  }
}

test "a gap is refused even if no flow reaches it, or if the turbine can't pass the flow" {
  expect gap_in([10.0, 35.0, 60.0, 85.5], each(0.1, 500.0))
    == CurveGap { from_percent: 60.0, to_percent: 85.5 }
}

test "the last curve needn't be fully open" {
  expect Model(with_openings([20.0, 45.0])).starts.size == 3
}

test "the gates wait for the controller's delay" {
  model = Model(example())
  event = Event.close(Schedule { first_ticks: 1, knee_percent: 40, second_ticks: 1 })
  closing = model.closing_in(model.starts[0], event)
  expect List.filled_by(4, i => model.position_at(closing, 9 + i))
    == [1_000_000, 1_000_000, 400_000, 0].map(it => it * millionth)
  expect model.ticks_for(model.starts[0], event) == 12 + model.grid.follow_ticks()
}
