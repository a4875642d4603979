// Runs the real main on a simulated machine. The tests here are of its options, refusals and exit
// codes. Those of what it prints are in scenes/, by subject, and share these helpers.
import server/scenarios { CommandResult, read_file, run_command, start_command, write_file }
import ./samples { cam_lines }
import ./scenes/advice { hardest_in }

pub const workshop: [u8] = embed "../examples/workshop.cams"
pub const jammed: [u8] = embed "../examples/jammed.cams"
const reports = embed "scenes/reports/"

pub fn with_tool(scene: fn()) {
  scenarios.run(main, autostart: false, files: [("workshop", workshop), ("jammed", jammed)], scene)
}

pub fn run_design(text: Str, options: Str = "") -> CommandResult {
  write_file("design", text)
  run_command("design {options}")
}

// A run that prints just what's in scenes/reports/NAME.txt.
pub fn whole_report(name: Str, exit_code: u8) -> CommandResult {
  (_, text) = reports.first_where(file => file.0 == "{name}.txt") else panic("no such report")
  CommandResult { exit_code, stdout: text.utf8_lossy() }
}

pub fn effort_of(design: Str) -> F64 { hardest_in(run_design(design).stdout) }

pub fn refusal(message: Str) -> CommandResult {
  CommandResult { exit_code: 2, stderr: "camtest: {message}\n" }
}

pub fn recommending(speed: Int, tested: Str) -> Text {
  "\nRecommended speed: up to {speed} turns a minute.\n"
    + "  That was tested at {tested}. Other speeds can be worse.\n"
}

const readme: [u8] = embed "../README.md"
const smithy: [u8] = embed "../examples/smithy.cams"

test "README.md's first design prints the report that it shows" with scenarios {
  page = readme.utf8_lossy().replace("\n    ", "\n")
  with_tool(() => {
    outcome = run_design(smithy.utf8_lossy())
    expect outcome.exit_code == 0
    expect page.contains("{smithy.utf8_lossy()}\nBuild the program")
    expect page.contains("It prints this report:\n\n{outcome.stdout}\n")
  })
}

test "input that can't be used is refused" with scenarios {
  with_tool(() => {
    expect run_command("x") == refusal("\"x\": no such file or folder")
    expect run_design("\nfriction")
      == refusal("there are no cams; begin one with a line like `cam bird`")
    expect run_design("\ncam") == refusal("line 2: write this like `cam bird`")
    expect run_design("friction 0\ngear crank 1 drives b {1 << 60}\n{cam_lines("a", "snail 2 3")}")
      == refusal("a cycle of 1,152,921,504,606,846,976 turns has too many steps to be counted")
    expect run_command("").exit_code == 2
    expect run_command("--help").stdout.contains("usage")
  })
}

test "a reader that goes away ends the tool with 141" with scenarios {
  with_tool(() => {
    process = start_command("jammed")
    process.close_output()
    expect process.wait_for_exit(1m) == 141
  })
}

test "the picture is saved even if the report's reader goes away" with scenarios {
  with_tool(() => {
    process = start_command("workshop --picture out.svg")
    process.close_output()
    expect process.wait_for_exit(1m) == 141
    expect run_command("workshop --picture usual.svg").exit_code == 0
    expect read_file("out.svg") == read_file("usual.svg")
  })
}

test "the charts show each figure and the effort, at the speed and turns asked for" with scenarios {
  with_tool(() => {
    stdout = run_command("workshop").stdout
    expect stdout.contains(
      "Charts at 60 turns a minute, for the whole cycle\n  left-arm\n    20.0 mm │"
    )
    expect stdout.contains("  cat\n    22.0 mm │")
      and stdout.contains("Effort at the handle\n      2.9 N │")
    expect run_command("workshop --speed 150 --turns 2-3")
      == whole_report("workshop-at-150", exit_code: 0)
  })
}

test "turns or a speed that the design doesn't have are refused" with scenarios {
  with_tool(() => {
    expect run_command("workshop --turns 4")
      == refusal("--turns goes past the cycle, which ends with turn 3")
    expect run_command("workshop --speed {each(7, 120)}")
      == refusal("--speed isn't one of the design's speeds: [15, 30, 45, 60, 90, 150]")
    expect run_command("workshop --turns {each("0", "3-2", "a")}").exit_code == 2
  })
}

test "an angle that's all but 0 is taken as 0" with scenarios {
  with_tool(() => {
    tiny = run_design("friction 0.2\n{cam_lines("a", "outline 1e-300:20 160:30 360:30")}")
    expect tiny == run_design("friction 0.2\n{cam_lines("a", "outline 0:20 160:30 360:30")}")
    expect tiny.exit_code == 0
  })
}
