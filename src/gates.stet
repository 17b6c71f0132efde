// The gates in each lane, which close at a steady rate. They go through the same positions as
// `Schedule.position`, but carry a remainder from tick to tick instead of dividing.
import ./rows { Row, width, zeros }
import ./schedule { Position, Ticks, start_position }

type Counts = [i32; width]

pub type Gates {
  position: Counts = [0; width],
  // They drop by `whole + part / ticks` in each tick, and `owed / ticks` is still to be dropped.
  whole: Counts = [0; width],
  part: Counts = [0; width],
  ticks: Counts = [1; width],
  owed: Counts = [0; width],
}

pub fn Gates.shut() -> Gates { Gates {} }

// Sets a lane's gates closing from one position, at the rate that reaches another in this time.
pub fn Gates.start(edit self, lane: Int, from: Position, to: Position, ticks: Ticks) {
  require to <= from

  @position[lane] = i32(from)
  @whole[lane] = i32((from - to) / ticks)
  @part[lane] = i32((from - to) % ticks)
  @ticks[lane] = i32(ticks)
  @owed[lane] = 0
}

pub fn Gates.slam(edit self, lane: Int) { @position[lane] = 0 }

pub inline fn Gates.tick(edit self) {
  for k in 0..width {
    short = @ticks[k] - @part[k]
    carries = @owed[k] >= short
    @owed[k] += if carries { -short } else { @part[k] }
    @position[k] = max(@position[k] - @whole[k] - if carries { 1 } else { 0 }, 0)
  }
}

pub inline fn Gates.any_open(self) -> Bool {
  var open: u32 = 0
  for k in 0..width {
    open |= if @position[k] > 0 { u32(1) << k } else { 0 }
  }

  open != 0
}

pub inline fn Gates.openings(self, starting: F32) -> Row {
  var openings = zeros
  for k in 0..width {
    openings[k] = starting * (F32(@position[k]) / F32(start_position))
  }

  openings
}
