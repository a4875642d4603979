// The suggestions that a report prints: what they promise, their timing, their margin, and that
// good ones are found.
import server/scenarios { run_command }
import ../main { effort_of, recommending, run_design, whole_report, with_tool, workshop }
import ../model { Figure, Toy }
import ../samples { Grams, Shape, cam_lines, drawn_cams, numbered_cams }
import ./advice { expect_model_agrees, offers_in, rotated }

test "following a suggestion gives the effort and the speed that it promised" with scenarios {
  with_tool(() => {
    stdout = run_command("workshop").stdout
    expect stdout.contains("""
        Suggestion 1 brings that down to 1.95 N:
          Set left-arm to `rotation 205` (it's now 0).
          Set right-arm to `rotation 235` (it's now 30).
          It could then be turned at up to 90 turns a minute.
      """)
    followed = run_design(offers_in(stdout)[0].followed(workshop.utf8_lossy()))
    expect followed.stdout.contains(" 60          1.95 N ")
    expect followed.stdout.ends_with(recommending(90, "15, 30, 45, 60, 90"))
  })
}

test "each of two suggestions gives the rotation of every cam that either one moves"
    with scenarios {
  design = """
    friction 0.3
    speeds 30

    cam swan
      eccentric 30 10
      weight 40
      guide-spacing 50

    cam frog
      outline 40:25 140:40 150:40 180:25
      weight 40
      guide-spacing 50

    cam duck
      eccentric 30 10
      weight 60
      guide-spacing 50
    """
  with_tool(() => {
    expect run_design(design) == whole_report("two-suggestions", exit_code: 0)
  })
}

const one_speed = "friction 0.3\nspeeds 30\n"

// Suggestion 1 moves c2, and suggestion 2 needs it where it was.
test "trying the first suggestion doesn't spoil the second" with scenarios {
  design = one_speed + numbered_cams([
    ("eccentric 30 10", 40),
    ("outline 40:25 140:40 150:40 180:25", 40),
    ("eccentric 30 10", 60),
  ])
  with_tool(() => {
    [first, second] = offers_in(run_design(design).stdout) else { panic("expected two offers") }
    expect second.effort == 0.59
    expect effort_of(second.followed(first.followed(design))) == 0.59
  })
}

test "a suggestion gives the effort that it promises, whichever was tried before it" (
  drawn: [(Shape, Grams); 4],
) with scenarios {
  set_time_limit(120s)
  design = one_speed + drawn_cams(drawn)
  with_tool(() => {
    offers = offers_in(run_design(design).stdout)
    for offer in offers {
      for earlier in offers {
        expect effort_of(offer.followed(earlier.followed(design))) == offer.effort
      }
    }
  })
}

test "the printed rotations keep a pair the same angle apart" with scenarios {
  with_tool(() => {
    lift = "outline 0:20 40:28 80:28 80:20"
    pairs = ["x", "y"].map(name => {
      cams = cam_lines("{name}1", lift) + cam_lines("{name}2", "{lift}\nrotation 350")
      "{cams}together {name}1 {name}2\n"
    })

    stdout = run_design("friction 0.2\nspeeds 30\n{pairs.join("")}").stdout
    [a, b] = offers_in(stdout).flat_map(offer => offer.instructions) else {
      panic("expected one pair to move")
    }

    expect (b.rotation - a.rotation).floor_mod(360) == 350
  })
}

test "the printed rotations keep the timing of geared, backward and flipped cams" with scenarios {
  set_time_limit(120s)
  trains: List<List<(Int, Int)>> = [[], [(20, 20)], [(12, 36)], [(30, 15)], [(20, 30), (20, 20)]]
  (first, second) = each((0, 1), (0, 2), (3, 0), (1, 4), (2, 3))
  flips = each([false, false], [false, true], [true, false])
  lift = model.corners("0:20 50:28 80:28 160:20")
  pair: List<Figure> = [
    Figure { corners: lift, teeth: trains[first], is_flipped: flips[0], rotation: 10 },
    Figure { corners: lift, teeth: trains[second], is_flipped: flips[1], rotation: 345 },
  ]

  // The two pairs lift at the same moments, so one of them has to move.
  toy = Toy { figures: pair + pair, friction: 0.2 }
  with_tool(() => {
    printed = run_design("speeds 45\n{toy.file()}together c0 c1\ntogether c3 c2").stdout
    offers = offers_in(printed)
    expect not offers.is_empty()
    for offer in offers { expect_model_agrees(offer, toy, [[0, 1], [2, 3]], 45) }
  })
}

// In the first, c0 at 111 takes 5.76 N. In the second, c0 at 356 gains nothing.
test "advice for three snails still helps if a cam is glued a degree out" with scenarios {
  (cams, speed, now) = each(
    ([("snail 20 28 3", 200), ("snail 20 28 3", 50), ("snail 20 35", 200)], 60, 3.96),
    ([("snail 20 35", 100), ("snail 20 35", 100), ("snail 20 30 2", 50)], 90, 4.48),
  )
  design = "friction 0.3\n{numbered_cams(cams, spacing: 60)}"
  with_tool(() => {
    stdout = run_design(design).stdout
    expect stdout.contains("At {speed} turns a minute, the hardest effort is {now} N")
    for offer in offers_in(stdout) {
      followed = offer.followed("speeds {speed}\n{design}")
      expect effort_of(followed) == offer.effort
      for each in offer.instructions {
        for slip in [-1, 1] {
          glued = rotated(followed, each.cam, each.rotation + slip)
          expect effort_of(glued) <= (now + offer.effort) / 2.0
        }
      }
    }
  })
}

test "no rotation is offered if none has a margin" with scenarios {
  design = """
    friction 0.3
    speeds 90
    gear crank 12 drives slow 24
    cam bird
      snail 20 26 3
      weight 150
      guide-spacing 60
      glued
    cam cat
      on slow
      flipped
      snail 20 30 2
      weight 300
      guide-spacing 60
      rotation 271
    """
  with_tool(() => {
    expect run_design(design) == whole_report("no-margin", exit_code: 0)
  })
}

// In turn, these are helped by c1 at 105, 150 and 10. The first would take 3.68 N with c0 at 105,
// but that has no margin, since it takes 3.90 N at 104.
test "a rotation that helps isn't missed" with scenarios {
  cases: List<(List<(Str, Int)>, Str, F64)> = [
    ([("snail 20 28 3", 200), ("snail 20 28 3", 50), ("snail 20 35", 200)], "", 3.75),
    (
      [("snail 20 35\non slow\nflipped", 300), ("snail 20 30 2", 200)],
      "gear crank 12 drives slow 24",
      2.60,
    ),
    (
      [("snail 20 28 3\non slow\nflipped", 300), ("snail 20 30 2", 100)],
      "gear crank 12 drives slow 48",
      3.03,
    ),
  ]
  (cams, gear, best) = each(cases)
  design = "friction 0.3\n{numbered_cams(cams, spacing: 60)}{gear}"
  with_tool(() => {
    expect offers_in(run_design(design).stdout) is [first, ..] and first.effort <= best * 1.05
  })
}

test "a cycle of over 12 turns gets the estimate's move" with scenarios {
  design = """
    friction 0.25
    speeds 30 60
    gear crank 12 drives third 36
    gear crank 10 drives fifth 50

    cam saw
      eccentric 28 10
      weight 90
      guide-spacing 50

    cam head
      eccentric 26 7
      weight 120
      guide-spacing 50
      on third

    cam arm
      outline 0:20 120:34 140:34 300:20
      weight 100
      guide-spacing 50

    cam sun
      eccentric 30 8
      weight 150
      guide-spacing 50
      on fifth
      foot flat 24

    together saw head
    """
  with_tool(() => {
    expect run_design(design) == whole_report("fifteen-turns", exit_code: 0)
  })
}

test "a toy that's all one group gets no suggestion" with scenarios {
  design = """
    friction 0.3
    speeds 30 60
    gear crank 12 drives slow 24

    cam left
      eccentric 28 10
      weight 90
      guide-spacing 50

    cam right
      eccentric 28 10
      weight 90
      guide-spacing 50

    cam tail
      eccentric 25 6
      weight 60
      guide-spacing 50
      on slow

    together left right
    together right tail
    """
  with_tool(() => {
    expect run_design(design) == whole_report("one-group", exit_code: 0)
  })
}
