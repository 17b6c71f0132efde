import random
import ./model { Model }
import ./samples { Digit, long_example }

fn noise(edit rng: random.Rng, count: Size, level: F32, spread: F32) -> List<Row> {
  List.filled_by(count, _ => [level + spread * F32(rng.float()); width])
}

test "a leg only goes unrecorded if it stays under the bar, and its waves are the same" (
  seed: u32,
  levels: (Digit, Digit),
  spread: Digit,
) {
  model = Model(long_example())
  course = Course(model, model.starts[0])
  leg = course.legs.first_where(it => it.plain is not none) else panic("the tunnel is long enough")
  largest = leg.plain else panic("it's plain")
  var rng = random.new(seed)
  size = leg.to - leg.from
  downs = noise(edit rng, size, 10.0 * F32(levels.0 - 5), F32(spread))
  ups = noise(edit rng, size + 2 * (batch - 1), 10.0 * F32(levels.1 - 5), F32(spread))

  var plain_downs = copy downs, plain_ups = copy ups, high = zeros, low = zeros
  for step in 0..batch {
    for i in 0..size {
      base = course.drag_bases[leg.from + i + step]
      heads =
        leave(course.runs[leg.first_run], base, edit plain_downs[i], edit plain_ups[i + 2 * step])
      record(heads, course.node_scales[leg.from + i + step], edit high, edit low)
    }
  }

  most = max(high[0], low[0])
  for bar in [0.99 * most, 2.0 * most] {
    var sent_downs = copy downs, sent_ups = copy ups, usage = Usage {}
    follow(course, leg, largest, [bar; width], edit sent_downs, edit sent_ups, edit usage)
    expect sent_downs == plain_downs and sent_ups == plain_ups
    expect max(max(usage.high[0], usage.low[0]), bar) == max(most, bar)
  }
}

test "a flow that friction only just turns back isn't taken for a forward one" {
  model = Model(long_example())
  course = Course(model, model.starts[0])
  leg = course.legs.first_where(it => it.plain is not none) else panic("the tunnel is long enough")
  largest = leg.plain else panic("it's plain")

  // Fast flows wear the downward waves below the upward ones that they meet last.
  size = leg.to - leg.from
  var downs = List.filled(size, [F32(0.001); width])
  var ups =
    List.filled_by(size + 2 * (batch - 1), i => [F32(if i < size { -200 } else { 0 }); width])
  var plain_downs = copy downs, plain_ups = copy ups, usage = Usage {}
  for step in 0..batch {
    for i in 0..size {
      base = course.drag_bases[leg.from + i + step]
      _ = leave(course.runs[leg.first_run], base, edit plain_downs[i], edit plain_ups[i + 2 * step])
    }
  }

  follow(course, leg, largest, [F32.infinity(); width], edit downs, edit ups, edit usage)
  expect downs == plain_downs and ups == plain_ups
}
