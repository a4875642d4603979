// camtest DESIGN [OPTIONS]
//
// Only this module touches files and the terminal.
import cli
import io
import system
import ./chart
import ./design { Design, Speed }
import ./design_file
import ./lines { Mistake }
import ./picture
import ./report
import ./rig { Rig }
import ./suggest
import ./text_chart
import ./trial
import ./verdict { Verdict }
import ./view { Turns }

// A save only goes ahead if its name ends in .svg, or the latest look found no ordinary file there.
claim before io.save(path, _) {
  path.display().lower_ascii().ends_with(".svg")
    or (last io.stat(path) returned found and not (found is some(stat) and stat.kind is :file))
}

// There's no other way to change a file.
claim never uses files except [files.read, io.save]

// Turns a wooden automaton's crank in simulation, and shows where its rods jump or jam, and where
// the handle is hard to turn.
data Options {
  design: cli.File,
  speed: Speed?,       // which of the design's speeds to chart, in place of the recommended one
  turns: Turns?,       // which crank turns to chart, such as 5-8
  picture: cli.File?,  // also draw the cams, and charts of every speed, in this SVG file
}

Options is cli.Cli { design as "DESIGN", turns as "--turns FIRST-LAST" }

// A mistake in the design or the options.
type BadInput { message: Text }

fn BadInput.new(message: Str) -> BadInput { BadInput { message } }

table Exit    | code: u8 {
  recommended | 0
  no_speed    | 1
  bad_input   | 2
  output_lost | 3
  reader_gone | 141
}

// Beyond this many steps of all the rods, a test takes long enough to deserve a warning.
const patient_steps = 500_000_000

fn read_design(path: Path) -> Design {
  text = io.read_text(path) catch e { fail BadInput("{e}") }
  design = design_file.parse(text) catch Mistake { line, message } {
    fail BadInput(if line is some(number) { "line {number}: {message}" } else { message })
  }

  cycle = design.cycle.with_commas()
  steps = trial.total_steps(design)
    else fail BadInput("a cycle of {cycle} turns has too many steps to be counted")
  if steps > patient_steps / design.cams.size {
    io.print_error(
      "camtest: this will take a while, with {cycle} turns in the cycle and {steps.with_commas()} steps for each rod"
    )
  }

  design
}

// Returns the turns to chart, once it has checked that the design has them and the chosen speed.
fn check_charts(options: Options, design: Design) -> Turns {
  shown = options.turns else chart.usual_view(design)
  if shown.last > design.cycle {
    fail BadInput("--turns goes past the cycle, which ends with turn {design.cycle}")
  }

  if options.speed is some(speed) and not design.speeds.has(speed) {
    fail BadInput("--speed isn't one of the design's speeds: {design.speeds}")
  }

  shown
}

// Refuses a picture that would replace the wrong file. It fails with an `io.Error` if the path
// can't be looked up.
fn check_picture(path: Path, design: Path) {
  if io.is_same_file(path, design) { fail BadInput("--picture would overwrite the design") }
  if path.display().lower_ascii().ends_with(".svg") { return }
  if io.stat(path) is some(stat) and stat.kind is :file {
    fail BadInput("--picture would overwrite a file that isn't a picture")
  }
}

// What's to be done about the picture, after the report. A path that can't be looked up might be
// the design's. That costs the picture, but not the report.
type PicturePlan = skip | save(Path) | refuse(BadInput)

fn plan_picture(options: Options) -> PicturePlan {
  file = options.picture else return :skip
  check_picture(file.path(), options.design.path()) catch io.Error(e) {
    return :refuse(BadInput("{e}"))
  }

  :save(file.path())
}

fn print_report(rig: Rig, outcome: Verdict, speed: Speed?, shown: Turns) -> Exit {
  proved require outcome.is_true_to(rig.design)

  charted = outcome.runs.first_where(run => run.speed == speed) else outcome.main_run()
  charts = text_chart.draw(rig, charted, shown)
  offers = suggest.suggestions(rig, outcome)

  // An ordinary print would end the program here if its reader had gone.
  io.write_stdout(report.text(rig, outcome, offers, charts)) catch e {
    if e.reason is :closed { return :reader_gone }
    return complain(:output_lost, "the report is incomplete: {e}")
  }

  if outcome.recommended is none { :no_speed } else { :recommended }
}

fn save_picture(svg: Str, path: Path, design: Path) {
  // A long test leaves time for a file to appear under that name.
  check_picture(path, design)
  io.save(path, svg)
}

fn run(options: Options) -> Exit {
  // Once a design has been tested, we try to save its picture unless that path is ruled out.
  claim not (verdict.judge returned _)
    or options.picture is none
    or check_picture failed _
    or io.save called

  design = read_design(options.design.path())
  shown = check_charts(options, design)
  plan = plan_picture(options)
  rig = Rig(design)
  outcome = verdict.judge(rig, shown)
  exit = print_report(rig, outcome, options.speed, shown)
  match plan {
    :skip => {}
    :refuse(mistake) => fail mistake
    :save(path) => {
      svg = picture.draw(rig, outcome, shown)
      save_picture(svg, path, options.design.path()) catch io.Error(e) {
        return complain(:output_lost, "the picture wasn't saved: {e}")
      }
    }
  }

  exit
}

fn complain(exit: Exit, message: Str) -> Exit {
  _ = io.report(exit.code, "camtest: {system.unquoted_line(message)}")
  exit
}

fn main() -> u8 {
  options = cli.read<Options>("camtest") catch e { return cli.report(e) }
  exit = run(options) catch BadInput { message } { complain(:bad_input, message) }
  exit.code
}
