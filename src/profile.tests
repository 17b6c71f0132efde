import ./samples { example }

test "a peak at any one node, at any one flow, is shown" {
  model = Model(example())
  calm = Trace {
    pressures: List.filled(model.grid.nodes.size, Span.at(50.0)),
    shaft_level: Span.at(420.0),
    peak_rpm: 600.0,
  }

  for node in 0..model.grid.nodes.size {
    var traces = [calm, calm, calm]
    traces[node % 3].pressures[node] = Span { low: -3.3, high: 333.3 }
    rows = draw(model, traces).lines()[2..]
    expect rows.any(row => row.contains(" -3.3 m ") and row.contains(" 333.3 m "))
  }
}

test "a bar shows the pressures between the limits, and flags a limit that's broken" {
  scale = Span { low: 0.0, high: 43.0 }
  allowed = Span { low: 2.0, high: 10.0 }
  expect bar(Span { low: 4.0, high: 6.0 }, allowed, scale) == "  [·███···]"
  expect bar(Span { low: 0.0, high: 12.0 }, allowed, scale) == "██!███████!██"
  expect bar(Span { low: 9.0, high: 10.01 }, allowed, scale) == "  [······█!"
}
