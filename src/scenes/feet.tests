// What the report says of rods with feet: how they move, where they jam, and the room that they
// need.
import server/scenarios { run_command }
import ../main { effort_of, refusal, run_design, whole_report, with_tool }
import ../samples { cam_lines }
import ./advice { offers_in }

test "each rod with a foot is listed, between the charts and the jams" with scenarios {
  frog = cam_lines("frog", "outline 0:20 60:38 120:38 300:20\nfoot flat 14")
  point = cam_lines("point", "snail 20 30\nflipped")
  dowel = cam_lines("dowel", "outline 0:30 100:30 100:24 110:24 110:30\nfoot round 6.0")
  with_tool(() => {
    expect run_design("friction 0.3\n{frog}{point}{dowel}").stdout.contains("""
      270°

      Feet
        frog has a flat foot, 14 mm across. It travels 18.0 mm, of the 18.0 mm that's drawn.
          Its edge scrapes a climb. Try a wider foot.
        dowel has a round foot, 6 mm across. It travels 1.6 mm, of the 6.0 mm that's drawn.

      Jams
      """)
    expect not run_command("workshop").stdout.contains("Feet")
  })
}

test "a plate hangs on a snail's ledge, and travels less than is drawn" with scenarios {
  design = """
    friction 0.3
    speeds 60 120

    cam bird
      snail 20 34
      foot flat 20
      weight 50
      guide-spacing 45
      rotation 20
    """
  with_tool(() => {
    expect run_design(design) == whole_report("plate-on-snail", exit_code: 0)
  })
}

test "a round foot takes off from the corner that it touches" with scenarios {
  design = """
    friction 0.3
    speeds 60 150

    cam hammer
      outline 0:20 30:20 130:38 150:38 150:20
      foot round 8
      weight 40
      guide-spacing 45
      rotation 20
    """
  with_tool(() => {
    expect run_design(design) == whole_report("round-foot-takes-off", exit_code: 0)
  })
}

test "a narrow plate scrapes a climb, which costs it no speed" with scenarios {
  design = """
    friction 0.3
    speeds 60 120

    cam frog
      outline 0:20 60:38 120:38 300:20
      foot flat 14
      weight 30
      guide-spacing 50
    """
  with_tool(() => {
    expect run_design(design) == whole_report("plate-scrapes", exit_code: 0)
  })
}

test "a wide plate binds in a thin guide, where it touches the outline" with scenarios {
  cam = cam_lines("frog", "outline 0:15 60:50 120:50 300:15\nfoot flat 80", 40, spacing: 6)
  with_tool(() => {
    expect run_design("friction 0.3\n{cam}") == whole_report("plate-in-thin-guide", exit_code: 1)
  })
}

test "a foot that meets a ledge from the wrong side is told to flip the cam" with scenarios {
  cam = cam_lines("cat", "on back\noutline 0:20 340:35 340:20\nfoot round 8", grams: 40)
  with_tool(() => {
    expect run_design("friction 0.3\ngear crank 12 drives back 12\n{cam}")
      == whole_report("foot-on-backward-ledge", exit_code: 1)
  })
}

test "a roller climbs a cam that jams a point" with scenarios {
  design = """
    friction 0.3
    speeds 45 60

    cam point
      outline 0:20 60:40 120:40 300:20
      weight 40
      guide-spacing 50

    cam wheel
      outline 0:20 60:40 120:40 300:20
      foot roller 16
      weight 40
      guide-spacing 50
    """
  with_tool(() => {
    expect run_design(design) == whole_report("roller-and-point", exit_code: 1)
  })
}

test "a plate bridges a notch whose wall jams a dowel" with scenarios {
  design = """
    friction 0.3
    speeds 45 60

    cam plate
      outline 0:30 100:30 100:24 110:24 110:30
      foot flat 12
      weight 40
      guide-spacing 50
      rotation 10

    cam dowel
      outline 0:30 100:30 100:24 110:24 110:30
      foot round 6
      weight 40
      guide-spacing 50
    """
  with_tool(() => {
    expect run_design(design) == whole_report("plate-and-dowel", exit_code: 1)
  })
}

test "a foot that nearly binds gets a warning, and a suggestion allows for feet" with scenarios {
  lift = "outline 0:20 31:30 90:30 200:20\nfoot round 4"
  design = "friction 0.3\nspeeds 30\n{cam_lines("a", lift)}{cam_lines("b", lift)}"
  with_tool(() => {
    stdout = run_design(design).stdout
    expect stdout.contains("friction to 0.375\n  a would jam from 1° to 6° on its outline.")
    offer = offers_in(stdout).first() else panic("nothing is suggested")
    expect effort_of(offer.followed(design)) == offer.effort
  })
}

test "a wheel that needs a higher guide jams in it, and a guide that it would hit is refused"
    with scenarios {
  frog = "friction 0.3\n" + cam_lines("frog", "outline 0:20 50:35 180:35 300:20", spacing: 9)
  with_tool(() => {
    expect run_design("{frog}foot roller 20")
      == whole_report("wheel-jams-in-usual-guide", exit_code: 1)

    expect run_design("{frog}foot roller 20\nguide-height 55")
      == refusal("line 7: the foot reaches 55 mm, so it would hit this guide")
  })
}

test "a wide round foot raises the usual guide, which makes the handle harder" with scenarios {
  design = """
    friction 0.3
    speeds 30 60
    cam frog
      outline 0:20 90:35 180:35 300:20
      weight 200
      guide-spacing 25
      foot round 30
    """
  with_tool(() => {
    expect run_design(design) == whole_report("round-foot-raises-guide", exit_code: 0)
  })
}

test "a foot of another kind is a mistake on its line" with scenarios {
  with_tool(() => {
    expect run_design("friction 0.3\n\n{cam_lines("bird", "snail 20 35\nfoot square 10")}")
      == refusal("line 5: `square` isn't one of the feet: flat, round, roller")
  })
}
