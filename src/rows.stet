// A row has one number for each SIMD lane.

pub const width = 16
pub type Lane = Int where 0 <= it < width
pub type Row = [F32; width]
pub const zeros: Row = [F32(0); width]

// Each of these is one instruction, which `max` and `min` aren't.
pub inline fn larger(a: F32, b: F32) -> F32 {
  if a > b { a } else { b }
}

pub inline fn smaller(a: F32, b: F32) -> F32 {
  if a < b { a } else { b }
}

// Goes through the positions of a mask's set bits.
pub data Bits { left: u32 }

pub Bits is Iterator {
  fn next(edit self) -> Int? {
    if @left == 0 { return none }
    lowest = @left.trailing_zeros()
    @left &= @left - 1
    Int(lowest)
  }
}

pub fn bits_of(mask: u32) -> Bits { Bits { left: mask } }

// Which lanes of a block are to be replaced, and by which lanes of another.
pub data Picks { lanes: u32 = 0, sources: [u32; width] = [0; width] }

pub fn Picks.add(edit self, lane: Lane, source: Lane) {
  @lanes |= u32(1) << lane
  @sources[lane] = u32(source)
}

// The lane that replaces this one, if any does.
pub spec fn Picks.source(self, lane: Lane) -> Int? {
  if @lanes & (u32(1) << lane) != 0 { Int(@sources[lane] % width) } else { none }
}

pub inline fn Picks.apply<T: Plain>(self, from: [T; width], edit to: [T; width]) {
  claim every k in 0..width {
    identical(to[k], if @source(k) is some(lane) { from[lane] } else { (old to)[k] })
  }

  source = copy from
  var picked = copy source, kept = to
  for k in 0..width { picked[k] = source[@sources[k] % width] }
  for k in 0..width {
    kept[k] = if @lanes & (u32(1) << k) != 0 { picked[k] } else { kept[k] }
  }

  to = kept
}
