// Why a closing at fixed rates stays near its two lines.
part of rates

spec fn follows(found: Closing, line: Line, tick: Int) -> Bool {
  if line.height(tick) <= 0 { return tick >= found.total_ticks() }
  tick < found.total_ticks() and line.is_under(found.position(tick), tick, 2)
}

proof fn is_kept_on(line: Line, found: Closing, schedule: Schedule, opening: Int, tick: Size) {
  require by_rates(schedule, opening, tick).0 == line.height(tick)
  require opening * by_rates(schedule, opening, tick).1 == line.scale
  require follows(found, line, tick)
  claim keeps_to_rates(found, schedule, opening, tick)
}

// The first stage's last position is no lower than the knee, and the second's first is no higher.
proof fn knee_is_between(position: Int, opening: Int, knee: Int, first: Int, second: Int) {
  require first > 0, second > 0, position * (opening * first) >= start_position * (knee * first)
  claim start_position * (knee * second) <= position * (second * opening)
}

proof fn first_stage_follows(found: Closing, line: Line, tick: Size) {
  require not found.in_millionths, line.start == line.scale, tick <= found.first_ticks
  require line.height(found.first_ticks) > 0, line.is_under(found.knee, found.first_ticks, 1)
  claim follows(found, line, tick)

  if tick > 0 {
    chord_is_near(line, 0, found.first_ticks, start_position, start_position - found.knee, tick)
  }
}

proof fn second_stage_follows(found: Closing, line: Line, tick: Size) {
  spec second = found.second

  require not found.in_millionths, found.first_ticks < tick < found.total_ticks()
  require line.height(tick) > 0, start_position * line.height(tick) <= found.knee * line.scale
  require line.is_under(second.from, found.first_ticks, 1)
  require line.is_under(second.from - second.drop, found.total_ticks(), 1)

  claim follows(found, line, tick)

  chord_is_near(
    line,
    found.first_ticks,
    second.ticks,
    second.from,
    second.drop,
    tick - found.first_ticks,
  )
}

// A stage's ends are rounded up, and so is each position between them.
proof fn chord_is_near(line: Line, begin: Int, ticks: Int, from: Int, drop: Int, n: Int) {
  require 0 < n <= ticks, drop >= 0
  require line.is_under(from, begin, 1), line.is_under(from - drop, begin + ticks, 1)
  claim line.is_under(from - drop * n / ticks, begin + n, 2)

  spec at_begin = from * line.scale - start_position * line.height(begin)
  spec at_end = (from - drop) * line.scale - start_position * line.height(begin + ticks)
  spec between = (from - drop * n / ticks) * line.scale - start_position * line.height(begin + n)
  spec rest = drop * n - drop * n / ticks * ticks
  mean_is_small(between, at_begin, at_end, rest, line.scale, n, ticks)
}

proof fn mean_is_small(mean: Int, a: Int, b: Int, rest: Int, scale: Int, n: Int, ticks: Int) {
  require 0 <= a < scale, 0 <= b < scale, 0 <= rest < ticks, 0 < n <= ticks
  require mean * ticks == a * (ticks - n) + b * n + rest * scale
  claim 0 <= mean < 2 * scale
}
