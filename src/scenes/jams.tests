// What the report says of rods that jam, or nearly do. Most jams of feet are in feet.tests.
import server/scenarios { CommandResult, run_command }
import ../main { run_design, whole_report, with_tool }
import ../samples { cam_lines }

test "a design that jams is told where and why, and gets no speed" with scenarios {
  with_tool(() => {
    CommandResult { exit_code, stdout, .. } = run_command("jammed")
    expect exit_code == 1
    expect stdout.contains("""
      Jams
        frog jams from 60° to 110° on its outline.
          It binds in its guides. Space them well over 51 mm apart, or ease the climb.
        woodpecker jams at 120°, at 240°, at 360° on its outline.
          It runs into a ledge from the wrong side. Flip the cam over.
      """)
    expect stdout.ends_with("\nNo recommended speed: this design jams.\n")
    expect not stdout.contains("Recommended")
  })
}

test "a design whose only rod jams has no table of speeds" with scenarios {
  with_tool(() => {
    stdout =
      run_design("friction 0.3\n{cam_lines("a", "outline 0:20 9:20 9:30 90:30 90:20")}").stdout
    expect stdout.contains("a jams at 9° on its outline.\n    It runs into a wall.")
    expect not stdout.contains("Speeds")
  })
}

test "a rod that nearly jams gets a warning" with scenarios {
  with_tool(() => {
    outcome = run_design("friction 0.3\n{cam_lines("a", "outline 0:20 35:30 90:30", grams: 500)}")
    expect outcome.exit_code == 1
    expect outcome.stdout.contains(
      "friction to 0.375\n  a would jam from 0° to 35° on its outline."
    )
    expect outcome.stdout.ends_with("there's trouble even at 15 turns a minute.\n")
  })
}

test "a rod that jams is lifted out, and the others are still warned of" with scenarios {
  design = """
    friction 0.3
    speeds 15 30

    cam cliff
      outline 0:20 180:35 350:35 355:20
      weight 50
      guide-spacing 50
      flipped

    cam tight
      outline 0:20 40:30 90:30
      weight 60
      guide-spacing 50

    cam dowel
      outline 0:20 31:30 90:30 200:20
      weight 50
      guide-spacing 50
      foot round 4
    """
  with_tool(() => {
    expect run_design(design) == whole_report("jam-and-near-jams", exit_code: 1)
  })
}
