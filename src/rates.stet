// The closings of a governor with two fixed rates. A schedule gives its stroke from 100% open.
//
// The arithmetic is exact. With a slow first rate and a quick second one, the least rounding in
// when the gates pass the knee would put them far from where they should be.
import ./closing { Closing, Stage, start_position }
import ./schedule { Schedule }

// These units hold any whole percent exactly, and any double from 1/16 up.
pub const one_percent = 1 << 56
pub type ExactOpening = Int where 1 <= it <= 100 * one_percent

// A part load's opening.
pub type Percent = Int where 1 <= it <= 100

pub fn exact_opening(opening: F64) -> ExactOpening {
  100 * ((opening * F64(one_percent)).ceil().to_int(1, one_percent) else panic("it's an opening"))
}

// After some ticks, the gates have `(start - fall * ticks) / scale` of their starting opening.
data Line { start: i128, fall: i128, scale: i128 }

// It rounds up, so that the gates are open until the very tick when they should be shut.
fn Line.position(self, tick: Int) -> i128 {
  ceil_div(start_position * (@start - @fall * tick), @scale)
}

fn ceil_div(dividend: i128, divisor: i128) -> i128 { -(-dividend).floor_div(divisor) }

pub fn closing(schedule: Schedule, opening: ExactOpening) -> Closing {
  (first_ticks, second_ticks) = (i128(schedule.first_ticks), i128(schedule.second_ticks))
  knee = i128(schedule.knee_percent) * one_percent
  if opening <= knee {
    scale = opening * second_ticks
    return ending_on(Line { start: scale, fall: knee, scale }, 0, start_position)
  }

  // The gates pass the knee after `to_knee / first.fall` ticks, and shut `second_ticks` later.
  scale = opening * first_ticks
  first = Line { start: scale, fall: 100 * one_percent - knee, scale }
  to_knee = (opening - knee) * first_ticks
  second = Line {
    start: schedule.knee_percent * (to_knee + first.fall * second_ticks),
    fall: schedule.knee_percent * first.fall,
    scale: (100 - schedule.knee_percent) * second_ticks * opening,
  }

  whole_ticks = Int(to_knee / first.fall)
  ending_on(second, whole_ticks, Int(first.position(whole_ticks)))
}

// The closing that has this first stage, and then follows the line until it's shut.
fn ending_on(line: Line, first_ticks: Int, knee: Int) -> Closing {
  shut_tick = Int(ceil_div(line.start, line.fall))
  from = line.position(first_ticks)

  // A line only ends further below shut than this if it takes one tick, and then any depth will do.
  to = max(line.position(shut_tick), -start_position)
  second = Stage { from: Int(from), drop: Int(from - to), ticks: shut_tick - first_ticks }
  Closing { first_ticks, knee, second }
}
