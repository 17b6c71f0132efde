// gates PLANT
//
// Exits with 0 if it recommends a schedule, 1 if none passes, 2 if the plant can't be read or
// simulated, and 3 if the output was lost.
import cli
import io
import json
import system
import ./findings { Findings }
import ./grid { TooFine }
import ./model { Model, UnreachableFlow, UnreachablePartLoad }
import ./plant { Plant }
import ./report
import ./turbine { CurveGap, max_gap }

// Finds the two-stage gate closing that leaves a hydro plant the most margin when it loses its
// load.
data Options {
  plant: cli.FileOrDash,  // the plant's JSON file, or - for standard input
}

Options is cli.Cli { plant as "PLANT" }

fn load(file: cli.FileOrDash) -> Model {
  reader = io.reader_or_stdin(file.path())
  Model(Plant.read(reader.read_all()))
}

fn report_error(exit_code: u8, message: Str) -> u8 {
  io.report(exit_code, "gates: {system.unquoted_line(message)}")
}

fn main() -> u8 {
  options = cli.read<Options>("gates") catch e { return cli.report(e) }
  loaded = load(options.plant) catch e {
    message: Text = match e {
      io.Error(reason) => "{reason}"
      // An error's own text leaves out an unknown name, which its path has.
      json.Error(error) if error.path.starts_with("controller.in_use.") =>
        "\"{error.path}\": {error.reason}"
      json.Error(reason) => "{reason}"
      CurveGap(gap) =>
        "the turbine needs a curve between {gap.from_percent}% and {gap.to_percent}%, since its "
          + "curves may be at most {max_gap} points of opening apart, counting from shut"
      UnreachableFlow(refusal) => "the turbine's curves have no opening that passes {refusal.flow} m³/s at this head and speed"
      UnreachablePartLoad(refusal) => "steady running at {refusal.percent}% open is beyond the turbine's curves at this head and speed"
      TooFine(_) =>
        "this needs over a million reaches or a billion steps; look for a very short section or "
          + "tick, a very light rotor, or a very long run"
    }

    return report_error(2, message)
  }

  findings = Findings(loaded) catch refusal {
    exit_code: u8 = if refusal is :no_room(_, _) { 1 } else { 2 }
    return report_error(exit_code, report.refusal_text(loaded, refusal))
  }

  io.with_stdout(print => print(report.text(loaded, findings))) catch e {
    return report_error(3, "the output is incomplete: {e}")
  }

  if findings.best(loaded).verdict is :recommended(_) { 0 } else { 1 }
}
