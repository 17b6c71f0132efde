// The closings of a governor with two fixed rates. A schedule gives its stroke from 100% open.
//
// The arithmetic is exact. With a slow first rate and a quick second one, the least rounding in
// when the gates pass the knee would put them far from where they should be.
part proofs/rates

import ./closing { Closing, Stage, start_position }
import ./schedule { Schedule }

// These units hold any whole percent exactly, and any double from 1/16 up.
pub const one_percent = 1 << 56
pub type ExactOpening = Int where 1 <= it <= 100 * one_percent

// A part load's opening.
pub type Percent = Int where 1 <= it <= 100

pub fn exact_opening(opening: F64) -> ExactOpening {
  100 * ((opening * F64(one_percent)).ceil().to_int(1, one_percent) else panic("it's an opening"))
}

// After some ticks, the gates have `(start - fall * ticks) / scale` of their starting opening.
data Line { start: i128, fall: i128, scale: i128 } where fall > 0, scale > 0

spec fn Line.height(self, tick: Int) -> Int { @start - @fall * tick }

// The position is on the line, or above it by less than this many.
spec fn Line.is_under(self, position: Int, tick: Int, by: Int) -> Bool {
  0 <= position * @scale - start_position * @height(tick) < by * @scale
}

// It rounds up, so that the gates are open until the very tick when they should be shut.
fn Line.position(self, tick: Int) -> i128 {
  claim @is_under(result, tick, 1)

  ceil_div(start_position * (@start - @fall * tick), @scale)
}

fn ceil_div(dividend: i128, divisor: i128) -> i128 {
  require divisor > 0

  claim (result - 1) * divisor < dividend <= result * divisor

  -(-dividend).floor_div(divisor)
}

// The opening that the rates give, as a fraction. It's zero or less once the gates should be shut.
spec fn by_rates(schedule: Schedule, opening: Int, tick: Int) -> (Int, Int) {
  (first_ticks, second_ticks) = (schedule.first_ticks, schedule.second_ticks)
  (upper, lower) = (100 - schedule.knee_percent, schedule.knee_percent)
  knee = lower * one_percent
  if opening <= knee { return (opening * second_ticks - knee * tick, second_ticks) }

  // This is how far below the knee the first rate would be, times its ticks.
  past_knee = upper * one_percent * tick - (opening - knee) * first_ticks
  if past_knee <= 0 { return (knee * first_ticks - past_knee, first_ticks) }
  (knee * upper * second_ticks - lower * past_knee, upper * second_ticks)
}

// The gates are shut just when the rates say so. Until then they're within two positions of where
// the rates put them, which is at most 0.0000004 points of opening.
pub spec fn keeps_to_rates(found: Closing, schedule: Schedule, opening: Int, tick: Int) -> Bool {
  (above, below) = by_rates(schedule, opening, tick)
  if above <= 0 {
    return tick >= found.total_ticks() and found.position(tick) == 0
  }

  error = found.position(tick) * opening * below - start_position * above
  tick < found.total_ticks() and 0 <= error < 2 * opening * below
}

pub fn closing(schedule: Schedule, opening: ExactOpening) -> Closing {
  claim every tick: Size { keeps_to_rates(result, schedule, opening, tick) }

  if opening <= schedule.knee_percent * one_percent {
    from_below_knee(schedule, opening)
  } else {
    from_above_knee(schedule, opening)
  }
}

fn from_below_knee(schedule: Schedule, opening: ExactOpening) -> Closing {
  proved require opening <= schedule.knee_percent * one_percent
  claim every tick: Size { keeps_to_rates(result, schedule, opening, tick) }

  scale = i128(opening) * schedule.second_ticks
  ending_on(
    Line { start: scale, fall: schedule.knee_percent * one_percent, scale },
    0,
    start_position,
  )
}

fn from_above_knee(schedule: Schedule, opening: ExactOpening) -> Closing {
  proved require opening > schedule.knee_percent * one_percent
  claim every tick: Size { keeps_to_rates(result, schedule, opening, tick) }

  (upper, lower) = (i128(100 - schedule.knee_percent), i128(schedule.knee_percent))
  scale = i128(opening) * schedule.first_ticks
  first = Line { start: scale, fall: upper * one_percent, scale }

  // The gates pass the knee after `to_knee / first.fall` ticks, and shut `second_ticks` later.
  to_knee = (opening - lower * one_percent) * schedule.first_ticks
  second = Line {
    start: lower * (to_knee + first.fall * schedule.second_ticks),
    fall: lower * first.fall,
    scale: upper * schedule.second_ticks * opening,
  }

  whole_ticks = Int(to_knee / first.fall)
  knee = Int(first.position(whole_ticks))
  prove first.fall * whole_ticks <= to_knee < first.fall * (whole_ticks + 1)
  prove first.height(whole_ticks) >= lower * one_percent * schedule.first_ticks
  proof knee_is_between(
    knee,
    opening,
    lower * one_percent,
    schedule.first_ticks,
    upper * schedule.second_ticks,
  )
  prove second.fall <= second.scale
  found = ending_on(second, whole_ticks, knee)
  prove every tick: Size { keeps_to_rates(found, schedule, opening, tick) } by {
    if tick <= whole_ticks {
      prove first.fall * tick <= to_knee
      first_stage_follows(found, first, tick)
      is_kept_on(first, found, schedule, opening, tick)
    } else {
      prove first.fall * tick > to_knee
    }
  }

  found
}

// The closing that has this first stage, and then follows the line until it's shut.
fn ending_on(line: Line, first_ticks: Int, knee: Int) -> Closing {
  proved require line.height(first_ticks) > 0
  proved require start_position * line.height(first_ticks + 1) <= knee * line.scale
  proved require line.fall <= line.scale or line.height(first_ticks + 1) <= 0
  claim result.first_ticks == first_ticks and result.knee == knee and not result.in_millionths
  claim every tick: Size { tick <= first_ticks or follows(result, line, tick) }

  shut_tick = Int(ceil_div(line.start, line.fall))
  from = line.position(first_ticks)

  // A line only ends further below shut than this if it takes one tick, and then any depth will do.
  to = max(line.position(shut_tick), -start_position)
  second = Stage { from: Int(from), drop: Int(from - to), ticks: shut_tick - first_ticks }
  found = Closing { first_ticks, knee, second }
  prove every tick: Size { tick <= first_ticks or follows(found, line, tick) } by {
    if first_ticks < tick < shut_tick { second_stage_follows(found, line, tick) }
  }

  found
}
