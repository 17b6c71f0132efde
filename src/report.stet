// Puts a study into words and tables.
import unicode
import ./chart
import ./choice { Review }
import ./findings { Findings }
import ./limits { Gauge, Limit, Place, gauges }
import ./model { Model, Start }
import ./profile
import ./schedule { Schedule }
import ./study { Refusal, Study }
import ./trace { Trace }

pub fn text(model: Model, findings: Findings) -> Text {
  swept = findings.swept
  study = findings.best(model)

  // The schedule in use may be recommended, and yet have no cell on the chart.
  recommended: Size? = match study.verdict {
    :recommended(review) => swept.schedules.find(study.schedules[review.at])
    else => none
  }

  var opening = summary(model, swept)
  if findings.in_use is some(alone) { opening.add(in_use_line(model, alone)) }
  var parts: List<Text> = [opening, chart.draw(model.plant.sweep, swept.outcomes, recommended)]

  match study.verdict {
    :recommended(review) => parts.append(details(model, study, review, "Recommended"))
    :nearest_miss(review) =>
      parts.append(details(model, study, review, "Do not use. The nearest miss"))
    :all_left_curves => parts.push("Every schedule takes the turbine beyond its curves.\n")
  }

  parts.join("\n")
}

fn summary(model: Model, study: Study) -> Text {
  grid = model.grid
  passing = study.outcomes.count(outcome => outcome.passes()).with_commas()
  var starts = model.flow_count().with_noun("starting flow", "starting flows")
  if model.plant.controller.closing is :fixed_rates {
    part_loads = model.starts.size - model.flow_count()
    starts.add(" and {part_loads.with_noun("part load", "part loads")}")
  }

  reaches = (grid.nodes.size - grid.pipes.size).with_noun("reach", "reaches")
  step = (grid.time_step * 1000.0).to_fixed(3)
  change = (grid.wave_speed_error * 100.0).to_fixed(1)
  """
    Schedules that pass at {starts}: {passing} of {study.schedules.size.with_commas()}.
    The pipe has {reaches}, with steps of {step} ms and wave speeds changed by up to {change}%.
    Each run goes on for {seconds(model, grid.follow_ticks())} after the gates shut.
    With the gates held still, every pressure stays within {study.drift.to_fixed(3)} m.

    """
}

fn in_use_line(model: Model, alone: Study) -> Text {
  judgment: Text = match alone.verdict {
    :recommended(review) =>
      "passes, with a margin of {percent(choice.outcome_of(model, review.traces).margin())}"
    :nearest_miss(review) => {
      outcome = choice.outcome_of(model, review.traces)
      "fails on {outcome.tightest().title}, with a margin of {percent(outcome.margin())}"
    }
    :all_left_curves => "takes the turbine beyond its curves"
  }

  schedule = alone.schedules[0]
  first = schedule.first_ticks.with_noun("tick", "ticks")
  second = schedule.second_ticks.with_noun("tick", "ticks")
  "In use: {first} to a knee of {schedule.knee_percent}%, then {second}. It {judgment}.\n"
}

fn details(model: Model, study: Study, review: Review, title: Str) -> List<Text> {
  margin = percent(choice.outcome_of(model, review.traces).margin())
  var parts: List<Text> = [
    "{title}, with a margin of {margin}:\n{stages(model, study.schedules[review.at])}",
    closest_approaches(model, review),
  ]

  if model.starts.size > model.flow_count() { parts.push(worst_part_loads(model, review)) }
  parts.push(profile.draw(model, review.traces))
  parts
}

fn stages(model: Model, schedule: Schedule) -> Text {
  knee: Text = match model.plant.controller.closing {
    :fixed_times => "close to {schedule.knee_percent}% of the starting opening in"
    :fixed_rates => "close from 100% to {schedule.knee_percent}% open in"
  }

  rows = [
    stage(model, "wait", model.plant.controller.delay_ticks),
    stage(model, knee, schedule.first_ticks),
    stage(model, "close the rest of the way in", schedule.second_ticks),
  ]

  unicode.format_table(rows, [:left, :right, :right])
}

fn stage(model: Model, action: Str, ticks: Int) -> List<Text> {
  ["  {action}", ticks.with_noun("tick", "ticks"), seconds(model, ticks)]
}

// For each starting flow and limit, the place with the least margin.
fn closest_approaches(model: Model, review: Review) -> Text {
  var rows = List<List<Text>>()
  for i, start in model.starts[..model.flow_count()] {
    for limit in Limit.all {
      is_first = limit is :high_pressure
      flow: Text = if is_first { "{start.flow} m³/s" } else { "" }
      opening: Text = if is_first { opening_of(start) } else { "" }
      rows.push([flow, opening] + approach(model, start, review.traces[i], limit))
    }
  }

  approach_table(rows)
}

// For each limit, the part load with the least margin, or the lowest of equals.
fn worst_part_loads(model: Model, review: Review) -> Text {
  (starts, traces) = (model.starts[model.flow_count()..], review.traces[model.flow_count()..])
  rows = Limit.all.map(limit => {
    margins = List.filled_by(starts.size, i => {
      tightest_gauge(model, starts[i], traces[i], limit).margin(traces[i])
    })

    worst = margins.find_min_by(margin => margin) else panic("there's a part load")
    start = starts[worst]
    ["{start.flow.to_fixed(2)} m³/s", opening_of(start)]
      + approach(model, start, traces[worst], limit)
  })

  "The worst part load for each limit:\n{approach_table(rows)}"
}

fn tightest_gauge(model: Model, start: Start, trace: Trace, limit: Limit) -> Gauge {
  candidates = gauges(model, start).filter(gauge => gauge.limit == limit)
  candidates.min_by(gauge => gauge.margin(trace)) else panic("each limit has a gauge")
}

fn approach(model: Model, start: Start, trace: Trace, limit: Limit) -> List<Text> {
  gauge = tightest_gauge(model, start, trace, limit)
  [
    limit.title,
    amount(gauge, gauge.extreme(trace)),
    amount(gauge, gauge.bound),
    percent(gauge.margin(trace)),
    place_name(model, gauge.place),
  ]
}

fn approach_table(rows: [List<Text>]) -> Text {
  titles: List<Text> = ["Flow", "Opening", "Limit", "Reached", "Allowed", "Margin", "Where"]
  unicode.format_table([titles] + rows, [:right, :right, :left, :right, :right, :right, :left])
}

fn opening_of(start: Start) -> Text { "{(start.opening * 100.0).to_fixed(1)}%" }

pub fn refusal_text(model: Model, refusal: Refusal) -> Text {
  match refusal {
    :too_many_schedules => "the sweep has more than {study.max_schedules.with_commas()} schedules"
    :in_use_too_long =>
      "controller.in_use needs over a billion steps; look at its first_ticks and second_ticks"
    :no_room(start, gauge) =>
      "no schedule can pass: steady running at {start_name(start)} leaves no room to the "
        + "{gauge.limit.title} limit ({place_name(model, gauge.place)}: "
        + "{amount(gauge, gauge.steady)} against {amount(gauge, gauge.bound)})"
    :unsteady(start) =>
      "the simulation doesn't stay steady at {start_name(start)} with the gates held still"
  }
}

fn start_name(start: Start) -> Text {
  if start.part_load is some(percent) { "{percent}% open" } else { "{start.flow} m³/s" }
}

fn place_name(model: Model, place: Place) -> Text {
  match place {
    :node(node) => {
      section = model.grid.pipes.partition_point(pipe => pipe.last < node)
      "{model.plant.sections[section].name} at {model.grid.nodes[node].distance.to_fixed(0)} m"
    }
    :shaft => "surge shaft level"
    :rotor => "rotor"
  }
}

fn amount(gauge: Gauge, value: F64) -> Text {
  "{value.to_fixed(1)} {if gauge.limit is :speed { "rpm" } else { "m" }}"
}

// It rounds down, so that a margin never looks better than it is.
fn percent(margin: F64) -> Text { "{((margin * 1000.0).floor() / 10.0).to_fixed(1)}%" }

fn seconds(model: Model, ticks: Int) -> Text {
  "{(F64(ticks) * model.plant.controller.tick_ms / 1000.0).to_fixed(3)} s"
}
