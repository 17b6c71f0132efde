// A row has one number for each SIMD lane.

pub const width = 16
pub type Row = [F32; width]
pub const zeros: Row = [F32(0); width]

// Each of these is one instruction, which `max` and `min` aren't.
pub inline fn larger(a: F32, b: F32) -> F32 {
  if a > b { a } else { b }
}

pub inline fn smaller(a: F32, b: F32) -> F32 {
  if a < b { a } else { b }
}

// Goes through the positions of a mask's set bits.
pub data Bits { left: u32 }

pub Bits is Iterator {
  fn next(edit self) -> Int? {
    if @left == 0 { return none }
    lowest = @left.trailing_zeros()
    @left &= @left - 1
    Int(lowest)
  }
}

pub fn bits_of(mask: u32) -> Bits { Bits { left: mask } }
