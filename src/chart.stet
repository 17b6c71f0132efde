// Charts every schedule's outcome: a panel for each knee, and a character for each schedule.
import ./limits { Outcome }
import ./schedule { Sweep, Ticks }

const page_width = 100
const gap = "   "

const legend = """
  Rows are the first stage's ticks, and columns are the second stage's.
  Passes:  ░▒▓█ from no margin up to the most   @ recommended
  Fails:   ^ high pressure   v low pressure   . speed   ? beyond the turbine's curves

  """

// `outcomes` are in the order of `sweep.schedules()`.
pub fn draw(sweep: Sweep, outcomes: [Outcome], recommended: Size?) -> Text {
  require outcomes.size == sweep.count()

  var best_margin = 0.0
  for outcome in outcomes {
    if outcome.passes() { best_margin = max(best_margin, outcome.margin()) }
  }

  marks = List.filled_by(outcomes.size, at => {
    if at == recommended { '@' } else { mark(outcomes[at], best_margin) }
  })

  firsts = sweep.first_ticks.values()
  seconds = sweep.second_ticks.values()
  area = firsts.size * seconds.size
  var panels = List<List<Text>>()
  for i, knee in sweep.knee_percent.values() {
    panels.push(panel(knee, firsts, seconds, marks[i * area..(i + 1) * area]))
  }

  side_by_side(panels) + legend
}

// A schedule that breaks several limits is marked by the one that it's furthest past. One that left
// the curves is only a question mark if it had broken none by then.
fn mark(outcome: Outcome, best_margin: F64) -> Char {
  claim (result is '░' | '▒' | '▓' | '█') == outcome.passes()

  margin = outcome.margin()
  if outcome.passes() {
    shades: [Char; 4] = ['░', '▒', '▓', '█']
    return shades[[0.25, 0.5, 0.75].count(share => margin > share * best_margin)]
  }

  if margin >= 0.0 { return '?' }
  match outcome.tightest() {
    :high_pressure => '^'
    :low_pressure => 'v'
    :speed => '.'
  }
}

fn panel(knee: Int, firsts: [Ticks], seconds: [Ticks], marks: [Char]) -> List<Text> {
  label_width = "{firsts[firsts.size - 1]}".size
  indent = " ".repeat(label_width + 1)
  var lines: List<Text> = ["{indent}Knee at {knee}%"]
  for row, first in firsts {
    var line = "{"{first}".pad_start(label_width)} │"
    for cell in marks[row * seconds.size..(row + 1) * seconds.size] { line.push_char(cell) }
    lines.push(line)
  }

  label_spacing = "{seconds[seconds.size - 1]}".size + 2
  var axis = "{indent}└", labels = "{indent} "
  for column, second in seconds {
    is_labeled = column % label_spacing == 0
    axis.add(if is_labeled { "┬" } else { "─" })
    if is_labeled {
      labels.add("{second}".pad_end(min(label_spacing, seconds.size - column)))
    }
  }

  lines.push(axis)
  lines.push(labels)
  lines
}

// Fits as many panels across as the page has room for, and at least one.
fn side_by_side(panels: [List<Text>]) -> Text {
  width = panels.flat_map(lines => lines.map(line => line.char_count())).max()
    else panic("a sweep has a knee")
  across = max((page_width + gap.size) / (width + gap.size), 1)
  var text = ""
  for band in panels.chunks(across) {
    for row in 0..band[0].size {
      line = band.map(lines => lines[row] + " ".repeat(width - lines[row].char_count())).join(gap)
      text.add("{line.trim_end()}\n")
    }

    text.add("\n")
  }

  text
}
