// Shows the pressure extremes along the pipe, over all the starts.
import unicode
import ./grid { Pipe }
import ./model { Model }
import ./trace { Trace }
import ./waterway { Span }

const rows_wanted = 20
const bar_width = 44

// Part of one section. Its span covers every node in it, so no peak falls between two rows.
data Stretch { name: Text, from: F64, to: F64, pressure: Span, allowed: Span }

pub fn draw(model: Model, traces: [Trace]) -> Text {
  var stretches = List<Stretch>()
  for i, pipe in model.grid.pipes {
    stretches.append(stretches_of(model, traces, model.plant.sections[i].name, pipe))
  }

  var scale = stretches[0].allowed
  for stretch in stretches { scale = scale.join(stretch.allowed).join(stretch.pressure) }

  ends = "{metres(scale.low).pad_end(bar_width / 2)}{metres(scale.high).pad_start(bar_width / 2)}"
  var rows: List<List<Text>> = [["Section", "From", "To", "Lowest", "Highest", ends]]
  for stretch in stretches {
    rows.push([
      stretch.name,
      "{stretch.from.to_fixed(0)} m",
      "{stretch.to.to_fixed(0)} m",
      metres(stretch.pressure.low),
      metres(stretch.pressure.high),
      bar(stretch.pressure, stretch.allowed, scale),
    ])
  }

  "Pressure extremes over all the starting flows, between the limits [ and ]:\n"
    + unicode.format_table(rows, [:left, :right, :right, :right, :right, :left])
    + shaft_line(model, traces)
}

fn stretches_of(model: Model, traces: [Trace], name: Str, pipe: Pipe) -> List<Stretch> {
  nodes = model.grid.nodes
  reaches = pipe.last - pipe.first
  count = min((rows_wanted * reaches).ceil_div(nodes.size), reaches)
  List.filled_by(count, i => {
    first = pipe.first + reaches * i / count
    last = pipe.first + reaches * (i + 1) / count
    Stretch {
      name: if i == 0 { name } else { "" },
      from: nodes[first].distance,
      to: nodes[last].distance,
      pressure: widest(traces.map(trace => widest(trace.pressures[first..=last]))),
      allowed: Span { low: model.plant.limits.min_pressure_m, high: nodes[first].max_pressure },
    }
  })
}

fn widest(spans: [Span]) -> Span {
  var all = spans[0]
  for span in spans[1..] { all = all.join(span) }
  all
}

// A limit that's broken shows as `!`, since the scale may be too coarse to show it otherwise.
fn bar(pressure: Span, allowed: Span, scale: Span) -> Text {
  var cells: [Char; bar_width] = [' '; bar_width]
  cells[column(allowed.low, scale)..=column(allowed.high, scale)].fill('·')
  cells[column(allowed.low, scale)] = '['
  cells[column(allowed.high, scale)] = ']'
  cells[column(pressure.low, scale)..=column(pressure.high, scale)].fill('█')
  if pressure.low < allowed.low { cells[column(allowed.low, scale)] = '!' }
  if pressure.high > allowed.high { cells[column(allowed.high, scale)] = '!' }

  var text = ""
  for cell in cells { text.push_char(cell) }
  text.trim_end()
}

fn column(value: F64, scale: Span) -> Int {
  share = (value - scale.low) / (scale.high - scale.low)
  (share * F64(bar_width - 1)).round().to_int(0, bar_width - 1) else panic("it's on the scale")
}

fn shaft_line(model: Model, traces: [Trace]) -> Text {
  shaft = model.plant.surge_shaft else return ""
  level = widest(traces.filter_map(trace => trace.shaft_level))
  "The surge shaft's level swings from {metres(level.low)} to {metres(level.high)}. "
    + "Its floor is at {metres(shaft.floor_m)} and its top at {metres(shaft.top_m)}.\n"
}

fn metres(value: F64) -> Text { "{value.to_fixed(1)} m" }
