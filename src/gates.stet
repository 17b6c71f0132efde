// The gates in each lane, which close at a steady rate. They go through the same positions as
// `Closing.position`, but carry a remainder from tick to tick instead of dividing.
import ./closing { Closing, Stage, millionth, rounded, start_position }
import ./rows { Lane, Picks, Row, width, zeros }
import ./strokes { Opening, Strokes }

type Counts = [i32; width]

pub type Gates {
  pub readonly position: Counts = [0; width],
  // They follow their stage's line, wherever that's below them. It drops by `whole + part / ticks`
  // in each tick, and `owed / ticks` is still to be dropped.
  line: Counts,
  whole: Counts = [0; width],
  part: Counts = [0; width],
  ticks: Counts = [1; width],
  owed: Counts = [0; width],
  in_millionths: Counts = [0; width],  // 1 if the line is rounded up to those
  starting: Row,                       // the opening at `start_position`
  pub readonly strokes: Strokes,
}
  claim every k in 0..width {
    0 <= @position[k] <= start_position
      and 0 <= @line[k] <= 2 * start_position
      and @whole[k] >= 0
      and 0 <= @part[k] < @ticks[k]
      and 0 <= @owed[k] < @ticks[k]
  }

  // Each tick's stroke ends at the opening that its position stands for.
  claim every k in 0..width {
    0.0 <= @starting[k] <= 1.0 and @strokes.to[k] == opening_at(@starting[k], @position[k])
  }

  // They never reopen, though a lane may be replaced by a copy of another.
  claim every method except [copy_lanes] {
    every k in 0..width {
      @position[k] <= old @position[k] and @strokes.opening(k) <= (old @strokes).opening(k)
    }
  }

inline fn opening_at(starting: F32, position: i32) -> F32 {
  claim if 0.0 <= starting <= 1.0 and 0 <= position <= start_position { 0.0 <= result <= starting }
  claim if 0.0 <= starting <= 1.0 and position == 0 { result == 0.0 }

  starting * (F32(position) / F32(start_position))
}

proof fn falls_with_position(starting: F32, from: i32, to: i32) {
  require 0.0 <= starting <= 1.0, 0 <= to <= from <= start_position
  claim opening_at(starting, to) <= opening_at(starting, from)
}

spec fn Gates.line_after(self, lane: Lane, ticks: Int) -> Int {
  dropped = ticks * @whole[lane] + (@owed[lane] + ticks * @part[lane]) / @ticks[lane]
  max(@line[lane] - dropped, 0)
}

// Where a lane's gates will be after this many more ticks, if they're left alone.
pub spec fn Gates.position_after(self, lane: Lane, ticks: Int) -> Int {
  if ticks <= 0 { return @position[lane] }
  min(@position[lane], rounded(@line_after(lane, ticks), @in_millionths[lane] != 0))
}

// Every other lane's gates will do just what they would have done before.
pub spec fn Gates.changes_only(self, before: Gates, lane: Lane) -> Bool {
  every k in 0..width {
    every n: Size {
      k == lane or @position_after(k, n) == before.position_after(k, n)
    }
  }
}

// The gates are held still, at their starting position in this many lanes and shut in the rest.
pub fn Gates.held_open(starting: Opening, lanes: Size) -> Gates {
  claim every k in 0..width { result.strokes.opening(k) <= starting }
  claim every k in 0..width {
    every n: Size {
      result.position_after(k, n) == if k < lanes { start_position } else { 0 }
    }
  }

  var position: Counts = [0; width]
  for k in 0..width {
    position[k] = if k < lanes { start_position } else { 0 }
  }

  Gates {
    position,
    line: position,
    starting: [starting; width],
    strokes: Strokes.at_rest(openings_at([starting; width], position)),
  }
}

// The gates would go on past the knee, so the lane has to be stopped there.
pub fn Gates.start_first_stage(edit self, lane: Lane, closing: Closing) {
  require @position[lane] == start_position

  claim every n in 0..=closing.first_ticks { @position_after(lane, n) == closing.position(n) }
  claim @changes_only(old self, lane)

  if closing.first_ticks == 0 { return }
  drop = start_position - closing.knee
  @follow(
    lane,
    Stage { from: start_position, drop, ticks: closing.first_ticks },
    closing.in_millionths,
  )
}

pub fn Gates.start_second_stage(edit self, lane: Lane, closing: Closing) {
  require @position[lane] == closing.knee

  claim every n: Size {
    @position_after(lane, n) == closing.position(closing.first_ticks + n)
  }

  claim @changes_only(old self, lane)

  @follow(lane, closing.second, closing.in_millionths)
}

// Sets a lane's gates closing along a stage's line, from the next tick on.
fn Gates.follow(edit self, lane: Lane, stage: Stage, in_millionths: Bool) {
  claim @position == old @position and @changes_only(old self, lane)
  claim every n: Size {
    n == 0
      or @position_after(lane, n) == min(
        @position[lane],
        rounded(max(stage.from - stage.drop * n / stage.ticks, 0), in_millionths),
      )
  }

  @line[lane] = i32(stage.from)
  @whole[lane] = i32(stage.drop / stage.ticks)
  @part[lane] = i32(stage.drop % stage.ticks)
  @ticks[lane] = i32(stage.ticks)
  @owed[lane] = 0
  @in_millionths[lane] = if in_millionths { 1 } else { 0 }
}

pub fn Gates.slam(edit self, lane: Lane) {
  claim @position[lane] == 0 and @changes_only(old self, lane)

  @position[lane] = 0
  @strokes.slam(lane)
}

// Starts a tick, which `move_on` then goes through.
pub inline fn Gates.tick(edit self) {
  claim @strokes.part == 0.0
  claim every k in 0..width { @position[k] == (old self).position_after(k, 1) }
  claim every k in 0..width {
    every n: Size { @position_after(k, n) == (old self).position_after(k, n + 1) }
  }

  proof carrying_is_dividing(self)

  for k in 0..width {
    short = @ticks[k] - @part[k]
    carries = @owed[k] >= short
    @owed[k] += if carries { -short } else { @part[k] }
    @line[k] = max(@line[k] - @whole[k] - if carries { 1 } else { 0 }, 0)
  }

  prove every k in 0..width { @line[k] == (old self).line_after(k, 1) }

  for k in 0..width {
    coarse = (@line[k] + millionth - 1) / millionth * millionth
    @position[k] = min(@position[k], if @in_millionths[k] != 0 { coarse } else { @line[k] })
  }

  prove every k in 0..width {
    opening_at(@starting[k], @position[k]) <= opening_at(@starting[k], (old @position)[k])
  } by {
    falls_with_position(@starting[k], (old @position)[k], @position[k])
  }

  @strokes.head_for(openings_at(@starting, @position))
}

// Returns the openings once this part of the tick has gone by.
pub inline fn Gates.move_on(edit self, part: F32) -> Row {
  proved require @strokes.part <= part <= 1.0
  claim identical(@strokes.part, part)
  claim identical(self, Gates { ..old self, strokes: @strokes })
  claim every k in 0..width { result[k] == @strokes.opening(k) }
  claim every k in 0..width {
    if @position[k] == 0 and part == 1.0 { result[k] == 0.0 }
  }

  @strokes.move_on(part)
  var openings = zeros
  for k in 0..width { openings[k] = @strokes.opening(k) }
  openings
}

proof fn carrying_is_dividing(gates: Gates) {
  claim every k in 0..width {
    every n: Size {
      (gates.owed[k] + (n + 1) * gates.part[k]) / gates.ticks[k]
        == if gates.owed[k] + gates.part[k] >= gates.ticks[k] {
          1 + (gates.owed[k] + gates.part[k] - gates.ticks[k] + n * gates.part[k]) / gates.ticks[k]
        } else {
          (gates.owed[k] + gates.part[k] + n * gates.part[k]) / gates.ticks[k]
        }
    }
  }
}

pub inline fn Gates.copy_lanes(edit self, from: Gates, picks: Picks) {
  claim every k in 0..width {
    every n: Size {
      @position_after(k, n) == match picks.source(k) {
        some(lane) => from.position_after(lane, n)
        none => (old self).position_after(k, n)
      }
    }
  }

  claim every k in 0..width {
    @strokes.opening(k)
      <= if picks.source(k) is some(lane) {
        from.strokes.opening(lane)
      } else {
        (old @strokes).opening(k)
      }
  }

  picks.apply(from.position, edit @position)
  picks.apply(from.line, edit @line)
  picks.apply(from.whole, edit @whole)
  picks.apply(from.part, edit @part)
  picks.apply(from.ticks, edit @ticks)
  picks.apply(from.owed, edit @owed)
  picks.apply(from.in_millionths, edit @in_millionths)
  picks.apply(from.starting, edit @starting)
  @strokes.copy_lanes(from.strokes, picks)
}

pub inline fn Gates.any_open(self) -> Bool {
  var open: u32 = 0
  for k in 0..width {
    open |= if @position[k] > 0 { u32(1) << k } else { 0 }
  }

  open != 0
}

inline fn openings_at(starting: Row, position: Counts) -> Row {
  claim every k in 0..width { identical(result[k], opening_at(starting[k], position[k])) }

  var openings = zeros
  for k in 0..width { openings[k] = opening_at(starting[k], position[k]) }
  openings
}
