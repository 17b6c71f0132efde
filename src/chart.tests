import ./schedule { Range }

test "each outcome gets its mark, at its schedule's row and column" {
  sweep = Sweep {
    first_ticks: Range { from: 5, to: 10, step: 5 },
    knee_percent: Range { from: 20, to: 40, step: 20 },
    second_ticks: Range { from: 7, to: 9 },
  }

  outcomes = [
    Outcome { speed: 0.0 },
    Outcome { speed: 0.15 },
    Outcome { speed: 0.25 },
    Outcome { speed: 0.35 },
    Outcome { speed: 0.4 },
    Outcome { speed: 0.4 },
    Outcome { high_pressure: -0.1 },
    Outcome { low_pressure: -0.1 },
    Outcome { speed: -0.1 },
    Outcome { high_pressure: -0.1, low_pressure: -0.2 },
    Outcome { left_curves: true },
    Outcome { speed: -0.1, left_curves: true },
  ]

  expect draw(sweep, outcomes, 4).lines()[..5] == [
    "   Knee at 20%      Knee at 40%",
    " 5 │░▒▓           5 │^v.",
    "10 │█@█          10 │v?.",
    "   └┬──             └┬──",
    "    7                7",
  ]
}

test "panels that are too wide to share the page go one below the other" {
  sweep = Sweep {
    first_ticks: Range { from: 1, to: 1 },
    knee_percent: Range { from: 1, to: 2 },
    second_ticks: Range { from: 1, to: 120 },
  }

  lines = draw(sweep, List.filled(240, Outcome { speed: -1.0 }), none).lines()
  expect lines[0] == "  Knee at 1%" and lines[5] == "  Knee at 2%"
  expect lines[1] == "1 │" + ".".repeat(120)
  expect lines[3].starts_with("   1    6    11   16")
}
