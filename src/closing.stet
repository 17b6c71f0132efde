// Where a schedule puts the gates at each tick, from one start. It's all in whole numbers, so that
// both solvers go through just the same positions.
import ./schedule { Schedule }

// A gate position is a share of the opening that the gates started from. Fixed times keep to whole
// millionths, but fixed rates use the units in between, since a millionth can be 0.6 mm of hammer.
pub const millionth = 512
pub const start_position = 1_000_000 * millionth
pub type Position = Int where 0 <= it <= start_position

// A straight line of positions, which drops by `drop` in `ticks`.
pub data Stage {
  from: Int where 0 <= it <= 2 * start_position,
  drop: Int where 0 <= it <= 3 * start_position,
  ticks: Int where 1 <= it <= 1_000_000_001,
}

pub inline fn rounded(position: Int, to_millionths: Bool) -> Int {
  if to_millionths { (position + millionth - 1) / millionth * millionth } else { position }
}

// The gates close steadily to `knee` in `first_ticks`, and then follow the second stage until it
// ends. Its line needn't start at the knee, but they never open to meet it.
pub data Closing {
  first_ticks: Int where 0 <= it <= 1_000_000_000,
  knee: Position,
  second: Stage,
  in_millionths: Bool = false,  // Each position is rounded up to one.
}
  where first_ticks > 0 or knee == start_position,
    not in_millionths or knee % millionth == 0,
    second.drop >= second.from

// The knee is a share of the starting opening, and the stages take as long from any start.
pub fn Closing.in_fixed_times(schedule: Schedule) -> Closing {
  claim result.position(schedule.first_ticks) * 100 == schedule.knee_percent * start_position
  claim result.first_ticks == schedule.first_ticks and result.second.ticks == schedule.second_ticks

  knee = schedule.knee_percent * (start_position / 100)
  second = Stage { from: knee, drop: knee, ticks: schedule.second_ticks }
  Closing { first_ticks: schedule.first_ticks, knee, second, in_millionths: true }
}

pub fn Closing.total_ticks(self) -> Int { @first_ticks + @second.ticks }

// `tick` counts from when the gates start to move, so it's negative during the controller's delay.
pub fn Closing.position(self, tick: Int) -> Position {
  claim if tick <= 0 { result == start_position }
  claim if tick == @first_ticks { result == @knee }
  claim if tick >= @first_ticks + @second.ticks { result == 0 }

  if tick <= 0 {
    start_position
  } else if tick <= @first_ticks {
    rounded(start_position - (start_position - @knee) * tick / @first_ticks, @in_millionths)
  } else if tick < @total_ticks() {
    line = @second.from - @second.drop * (tick - @first_ticks) / @second.ticks
    min(rounded(max(line, 0), @in_millionths), @knee)
  } else {
    0
  }
}

pub proof fn gates_never_reopen(closing: Closing, earlier: Int, later: Int) {
  require earlier <= later
  claim closing.position(later) <= closing.position(earlier)

  first = closing.first_ticks
  if 0 < earlier and later <= first {
    drops_with_time(start_position - closing.knee, first, earlier, later)
  }
}

proof fn drops_with_time(drop: Int, ticks: Int, earlier: Int, later: Int) {
  require drop >= 0, ticks > 0, 0 <= earlier <= later
  claim 0 <= drop * earlier / ticks <= drop * later / ticks
}
