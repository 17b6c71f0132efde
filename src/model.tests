import ./samples { example }

test "steady heads fall by Darcy and Weisbach's loss" {
  model = Model(example())
  start = model.starts[2]

  // At 10 m³/s the sections carry 1.415, 3.527 and 5.659 m/s, and lose 1.224, 2.403 and 0.958 m.
  expect start.heads.size == model.grid.nodes.size and start.heads[0] == 420.0
  expect start.heads[model.shaft_node()].is_near(420.0 - 1.224, 0.001)
  expect model.net_head(start).is_near(202.0 - 1.224 - 2.403 - 0.958, 0.002)
}

fn unreachable_flow(plant: Plant) -> F64? {
  _ = Model(plant) catch UnreachableFlow(refusal) { return refusal.flow }
  none
}

test "a flow that the turbine can't pass is refused" {
  flow = each(12.0, 500.0)
  expect unreachable_flow(Plant { ..example(), starting_flows_m3_s: [3.0, flow] }) == flow
}

test "a reservoir that isn't above the tailwater is refused" {
  expect unreachable_flow(Plant { ..example(), tailwater_level_m: each(420.0, 500.0) }) == 3.0
}

test "the gates wait for the controller's delay" {
  model = Model(example())
  event = Event.close(Schedule { first_ticks: 1, knee_percent: 40, second_ticks: 1 })
  expect List.filled_by(4, i => model.position_at(event, 9 + i))
    == [1_000_000, 1_000_000, 400_000, 0]
  expect model.ticks_for(event) == 12 + model.grid.follow_ticks
}
