// The opening of each lane's gates, as they go from one tick's position to the next. It's what
// openings.stet works out, in single precision.
import ./rows { Lane, Picks, Row, larger, width }

// From shut to fully open.
pub type Opening = F32 where 0.0 <= it <= 1.0

pub type Strokes {
  from: Row,
  pub readonly to: Row,
  pub readonly part: F32 = 0.0,  // of the tick, so far
}
  claim 0.0 <= @part <= 1.0
  claim every k in 0..width { 0.0 <= @to[k] <= @from[k] <= 1.0 }

  // They never reopen, though a lane may be replaced by a copy of another.
  claim every method except [copy_lanes] {
    every k in 0..width { @opening(k) <= (old self).opening(k) }
  }

pub fn Strokes.at_rest(openings: Row) -> Strokes {
  proved require every k in 0..width { 0.0 <= openings[k] <= 1.0 }
  claim every k in 0..width {
    result.opening(k) == openings[k] and identical(result.to[k], openings[k])
  }

  Strokes { from: openings, to: openings }
}

pub inline fn Strokes.opening(self, lane: Lane) -> F32 {
  claim @to[lane] <= result <= @from[lane]
  claim if @to[lane] == 0.0 and @part == 1.0 { result == 0.0 }

  along(@from[lane], @to[lane], @part)
}

// Rounding could take the last step past `to`, and the next tick would then reopen the gates.
inline fn along(from: F32, to: F32, part: F32) -> F32 {
  claim if 0.0 <= to <= from <= 1.0 and 0.0 <= part <= 1.0 { to <= result <= from }
  claim if 0.0 <= from <= 1.0 and to == 0.0 and part == 1.0 { result == 0.0 }

  prove if 0.0 <= from <= 1.0 { from + (0.0 - from) * 1.0 == 0.0 }
  larger(from + (to - from) * part, to)
}

proof fn falls_along(from: F32, to: F32, earlier: F32, later: F32) {
  require 0.0 <= to <= from <= 1.0, 0.0 <= earlier <= later <= 1.0
  claim along(from, to, later) <= along(from, to, earlier)
  prove from + (to - from) * later <= from + (to - from) * earlier
}

// Starts a tick that ends at these openings.
pub inline fn Strokes.head_for(edit self, openings: Row) {
  proved require every k in 0..width { 0.0 <= openings[k] <= @to[k] }
  claim identical(@to, openings) and @part == 0.0

  (@from, @to, @part) = (@to, openings, 0.0)
}

pub inline fn Strokes.move_on(edit self, part: F32) {
  proved require @part <= part <= 1.0
  claim identical(@part, part)

  prove every k in 0..width {
    along(@from[k], @to[k], part) <= along(@from[k], @to[k], @part)
  } by {
    falls_along(@from[k], @to[k], @part, part)
  }

  @part = part
}

pub fn Strokes.slam(edit self, lane: Lane) {
  claim @opening(lane) == 0.0

  (@from[lane], @to[lane]) = (0.0, 0.0)
}

// A copy is at the end of its tick.
pub inline fn Strokes.copy_lanes(edit self, from: Strokes, picks: Picks) {
  claim every k in 0..width {
    match picks.source(k) {
      some(lane) => @opening(k) <= from.opening(lane) and identical(@to[k], from.to[lane])
      none => @opening(k) == (old self).opening(k) and identical(@to[k], old @to[k])
    }
  }

  picks.apply(from.to, edit @from)
  picks.apply(from.to, edit @to)
}
