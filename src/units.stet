// Quantities as they come in. The ranges are far wider than any plant needs. They turn away NaNs,
// and numbers that would overflow or vanish in single precision.

pub const gravity = 9.81          // m/s²
pub const water_density = 1000.0  // kg/m³

pub type Positive = F64 where 1e-6 <= it <= 1e9, "must be from 0.000001 to 1,000,000,000"
pub type NotNegative = F64 where 0.0 <= it <= 1e9, "must be from 0 to 1,000,000,000"
pub type Signed = F64 where -1e9 <= it <= 1e9, "must be from -1,000,000,000 to 1,000,000,000"
