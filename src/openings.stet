// Turns the gates' whole positions into openings, in double precision.
import ./closing { Position, start_position }
import ./grid { Steps }

// From shut to fully open.
pub type Opening = F64 where 0.0 <= it <= 1.0

pub fn share_of(position: Position) -> F64 {
  claim 0.0 <= result <= 1.0

  F64(position) / F64(start_position)
}

// The opening after some of a tick's steps. The gates move steadily from one position to the next.
pub fn between_ticks(
  starting: Opening,
  from: Position,
  to: Position,
  step: Size,
  steps: Steps,
) -> F64 {
  require step <= steps

  claim if to <= from {
    starting * share_of(to) <= result <= starting * share_of(from)
  }

  claim if to <= from { result <= starting }
  claim if to == 0 and step == steps { result == 0.0 }

  prove if to <= from { share_of(to) <= share_of(from) }
  prove 0.0 <= F64(step) / F64(steps) <= 1.0
  prove if step == steps { F64(step) / F64(steps) == 1.0 }
  prove if to == 0 { identical(share_of(to), 0.0) }
  starting * along(share_of(from), share_of(to), F64(step) / F64(steps))
}

// Rounding could take the last step past `to`, and the next tick would then reopen the gates.
fn along(from: F64, to: F64, part: F64) -> F64 {
  claim if 0.0 <= to <= from <= 1.0 and 0.0 <= part <= 1.0 { to <= result <= from }
  claim if 0.0 <= from <= 1.0 and identical(to, 0.0) and part == 1.0 { result == 0.0 }

  prove if 0.0 <= from <= 1.0 { from + (0.0 - from) * 1.0 == 0.0 }
  max(from + (to - from) * part, to)
}

proof fn falls_along(from: F64, to: F64, earlier: F64, later: F64) {
  require 0.0 <= to <= from <= 1.0, 0.0 <= earlier <= later <= 1.0
  claim 0.0 <= along(from, to, later) <= along(from, to, earlier) <= 1.0
  prove from + (to - from) * later <= from + (to - from) * earlier
}

pub proof fn falls_with_position(starting: Opening, from: Position, to: Position) {
  require to <= from
  claim starting * share_of(to) <= starting * share_of(from)
}

pub proof fn falls_with_steps(
  starting: Opening,
  from: Position,
  to: Position,
  earlier: Size,
  later: Size,
  steps: Steps,
) {
  require to <= from, earlier <= later <= steps
  claim between_ticks(starting, from, to, later, steps)
    <= between_ticks(starting, from, to, earlier, steps)

  prove share_of(to) <= share_of(from)
  prove 0.0 <= F64(earlier) / F64(steps) <= F64(later) / F64(steps) <= 1.0

  falls_along(share_of(from), share_of(to), F64(earlier) / F64(steps), F64(later) / F64(steps))
}
