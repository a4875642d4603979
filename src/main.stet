// camtest DESIGN [OPTIONS]
//
// Only this module touches files and the terminal.
import cli
import io
import system
import ./chart
import ./design { Design, Speed }
import ./design_file
import ./lines { Mistake }
import ./picture
import ./report
import ./suggest
import ./text_chart
import ./trial { Turns }
import ./verdict

// Turns a wooden automaton's crank in simulation, and shows where its rods jump or jam, and where
// the handle is hard to turn.
data Options {
  design: cli.File,
  speed: Speed?,       // which of the design's speeds to chart, in place of the recommended one
  turns: Turns?,       // which crank turns to chart, such as 5-8
  picture: cli.File?,  // also draw the cams, and charts of every speed, in this SVG file
}

Options is cli.Cli { design as "DESIGN", turns as "--turns FIRST-LAST" }

// A mistake in the design or the options.
type BadInput { message: Text }

fn BadInput.new(message: Str) -> BadInput { BadInput { message } }

// Beyond this many steps of all the rods, a test takes long enough to deserve a warning.
const patient_steps = 500_000_000

fn read_design(path: Path) -> Design {
  text = io.read_text(path) catch e { fail BadInput("{e}") }
  design = design_file.parse(text) catch Mistake { line, message } {
    fail BadInput(if line is some(number) { "line {number}: {message}" } else { message })
  }

  cycle = design.cycle.with_commas()
  steps = trial.total_steps(design)
    else fail BadInput("a cycle of {cycle} turns has too many steps to be counted")
  if steps > patient_steps / design.cams.size {
    io.print_error(
      "camtest: this will take a while, with {cycle} turns in the cycle and {steps.with_commas()} steps for each rod"
    )
  }

  design
}

fn is_same_file(first: cli.File, second: cli.File) -> Bool {
  io.is_same_file(first.path(), second.path()) catch e { fail BadInput("{e}") }
}

// Returns the exit code.
fn run(options: Options) -> u8 {
  // Once a design has been tested, no failure stops us from trying to save its picture.
  claim after verdict.judge returned _ { options.picture is none or io.save called }

  design = read_design(options.design.path())
  shown = options.turns else chart.usual_view(design)
  if shown.last > design.cycle {
    fail BadInput("--turns goes past the cycle, which ends with turn {design.cycle}")
  }

  if options.speed is some(speed) and not design.speeds.has(speed) {
    fail BadInput("--speed isn't one of the design's speeds: {design.speeds}")
  }

  if options.picture is some(file) and is_same_file(file, options.design) {
    fail BadInput("--picture would overwrite the design")
  }

  outcome = verdict.judge(design, shown)
  charted = outcome.runs.first_where(run => run.speed == options.speed) else outcome.main_run()
  charts = text_chart.draw(design, charted, shown)
  offers = suggest.suggestions(design, outcome)
  var exit_code: u8 = if outcome.recommended is none { 1 } else { 0 }

  // An ordinary print would end the program here if its reader had gone.
  io.write_stdout(report.text(design, outcome, offers, charts)) catch e {
    exit_code = if e.reason is :closed {
      141
    } else {
      report_error(3, "the report is incomplete: {e}")
    }
  }

  if options.picture is some(file) {
    io.save(file.path(), picture.draw(design, outcome, shown)) catch e {
      exit_code = report_error(3, "the picture wasn't saved: {e}")
    }
  }

  exit_code
}

fn report_error(exit_code: u8, message: Str) -> u8 {
  io.report(exit_code, "camtest: {system.unquoted_line(message)}")
}

fn main() -> u8 {
  options = cli.read<Options>("camtest") catch e { return cli.report(e) }
  run(options) catch BadInput { message } { report_error(2, message) }
}
