// The fast solver. Each SIMD lane follows one event, through the same equations as trace.stet.
// course.stet says what its numbers mean.
import parallel
import ./course { Course }
import ./limits { Outcome }
import ./model { Event, Model, Start }
import ./rows { bits_of, width, zeros }
import ./schedule { start_position }
import ./turbines { Turbines }
import ./waves { Usage, Waves }

// Returns each event's outcome from this start. Every limit has to have some room there.
pub fn follow_all(model: Model, start: Start, events: [Event]) -> List<Outcome> {
  course = Course(model, start)
  blocks = parallel.filled_by(events.size.ceil_div(width), block => {
    follow_block(model, start, course, events[block * width..].first_items(width))
  })

  blocks.flat_map(outcomes => outcomes)
}

// A lane's outcome is taken when its own event ends. It then idles with shut gates, so how long its
// neighbors run makes no difference to it.
simd fn follow_block(model: Model, start: Start, course: Course, events: [Event]) -> List<Outcome> {
  require events.size <= width

  var waves = Waves.steady(course)
  var turbines = Turbines { torque: [F32(start.torque); width] }
  var outcomes = List.filled(events.size, Outcome {})

  // `running` has a bit for each lane with no outcome yet, and `moving` for each with open gates.
  // `from` and `to` are the openings as a tick starts and ends.
  var running = (u32(1) << events.size) - 1
  var from = zeros, to = zeros, rotor_gain = zeros, end_ticks = [0; width]
  for lane, event in events {
    to[lane] = course.opening
    rotor_gain[lane] = if event is :hold { 0.0 } else { course.rotor_gain }
    end_ticks[lane] = model.ticks_for(event)
  }

  steps = model.grid.steps_per_tick
  var tick = 0, moving = running, next_end = 0
  while running != 0 {
    tick += 1
    from = copy to
    for lane in bits_of(moving) {
      position = model.position_at(events[lane], tick)
      to[lane] = course.opening * (F32(position) / F32(start_position))
      if position == 0 { moving &= ~(u32(1) << lane) }
    }

    for step in 1..=steps {
      share = F32(step) / F32(steps)
      for k in 0..width { turbines.opening[k] = from[k] + (to[k] - from[k]) * share }
      turbines.spin(rotor_gain)
      lost = turbines.meet(model, course, waves.at_turbine(course))
      if lost != 0 { waves.catch_up(course, zeros) }
      for lane in bits_of(lost) {
        outcomes[lane] = Outcome {
          ..outcome_of(course, waves.usage, turbines, lane),
          left_curves: true,
        }

        (from[lane], to[lane]) = (0.0, 0.0)
      }

      running &= ~lost
      moving &= ~lost

      if waves.step(course, turbines.flow) {
        var bar = copy turbines.peak_rpm_rise
        for k in 0..width { bar[k] *= course.speed_scale }
        waves.catch_up(course, bar)
      }
    }

    if tick < next_end { continue }
    waves.catch_up(course, zeros)
    next_end = Int.max_value()
    for lane in bits_of(running) {
      if end_ticks[lane] > tick {
        next_end = min(next_end, end_ticks[lane])
        continue
      }

      outcomes[lane] = outcome_of(course, waves.usage, turbines, lane)
      to[lane] = 0.0
      running &= ~(u32(1) << lane)
      moving &= running
    }
  }

  outcomes
}

inline fn outcome_of(course: Course, usage: Usage, turbines: Turbines, lane: Int) -> Outcome {
  Outcome {
    high_pressure: 1.0 - F64(usage.high[lane]),
    low_pressure: 1.0 - F64(usage.low[lane]),
    speed: 1.0 - F64(turbines.peak_rpm_rise[lane] * course.speed_scale),
  }
}
