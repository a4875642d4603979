The full cycle is 3 turns of the crank.
  left-arm makes 3 turns
  right-arm makes 3 turns
  hammer makes 3 turns
  cat makes 1 turn, backward

Charts at 150 turns a minute, for turns 2 to 3 of 3
  left-arm
    20.0 mm │          ⢀⣠⠖⠛⠉⠉⠙⠲⣤⡀                    ⢀⣠⠖⠛⠉⠉⠙⠲⣤⡀
            │        ⣠⡴⠋        ⠙⠦⣄                ⣠⡴⠋        ⠙⠦⣄
            │     ⢀⡤⠞⠁            ⠈⠳⢤⡀          ⢀⡤⠞⠁            ⠈⠳⢤⡀
          0 │⣀⣀⡤⠴⠚⠉                  ⠉⠓⠦⢤⣀⣀⣀⣀⡤⠴⠚⠉                  ⠉⠓⠦⢤⣀⣀
  right-arm
    20.0 mm │        ⣀⡴⠚⠋⠉⠉⠓⢦⣄                     ⣀⡴⠚⠋⠉⠉⠓⢦⣄
            │     ⢀⣤⠞⠁       ⠈⠳⢤⡀               ⢀⣤⠞⠁       ⠈⠳⢤⡀
            │   ⣠⠴⠋             ⠙⠦⣄           ⣠⠴⠋             ⠙⠦⣄
          0 │⠤⠖⠋⠁                 ⠈⠙⠲⠤⣄⣀⣀⣀⣠⠤⠖⠋⠁                 ⠈⠙⠲⠤⣄⣀⣀⣀⣠
  hammer
    19.3 mm │         ⣠⡴⠋⠙⢲⡄                        ⣠⡴⠋⠙⢲⡄
            │      ⢀⣠⠞⠁    ⠹⡄                    ⢀⣠⠞⠁    ⠹⡄
            │    ⢀⡴⠋⠁       ⠹⡄                 ⢀⡴⠋⠁       ⠹⡄
          0 │⣀⣀⣠⠞⠋           ⢳⡤⠤⣄⣀⣀⣀⣀⣀⣀⣀⣀⣀⣀⣀⣀⣠⠞⠋           ⢳⡤⠤⣄⣀⣀⣀⣀⣀⣀⣀⣀⣀⣀
  cat
    22.0 mm │                                      ⢀⣀⣀⣀⣀⣀⣀⡤⠤⠤⠤⠤⠤⠖⠒⠒⠒⠒⠚⠋⠉⠉
            │               ⣀⣀⣀⣀⣀⣠⡤⠤⠤⠤⠤⠤⠖⠒⠒⠒⠒⠒⠋⠉⠉⠉⠉⠉⠁
            │⠤⠤⠤⠖⠒⠒⠒⠒⠒⠋⠉⠉⠉⠉⠉⠁
          0 │
  Effort at the handle
      6.0 N │  ⢸                             ⢸
            │  ⢸                             ⢸
            │  ⢸⠒⠋⠉⠉⠙⠓⠲⢤⡀    ⢸⡇              ⢸⠚⠉⠉⠉⠉⠓⠲⢦⡀    ⢸⡇
          0 │⠚⠉⠉        ⠙⠒⠲⠦⠤⠼⠧⠤⣴⡦⠤⠤⠤⠤⠤⠤⠴⠒⠒⠚⠉⠉        ⠙⠒⠒⠦⠤⠼⠧⠤⠴⡦⠤⠤⠤⠤⠤⠤⠴⠒⠒
            └┬─────────────────────────────┬─────────────────────────────
             turn 2                        turn 3

Speeds (allowing 3 N at the handle, and jumps of 1 mm)
  Turns a minute  Hardest effort  Highest jump  Result
              15          2.66 N        0.0 mm  fine
              30          2.66 N        0.1 mm  fine
              45          2.67 N        0.1 mm  fine
              60          2.91 N        0.2 mm  fine
              90          4.07 N        0.5 mm  hard to turn
             150          6.00 N        1.3 mm  hammer jumps, hard to turn

Trouble
  At 90, the handle needs 4.07 N at 40° into turn 1.
    The heaviest load there is cat. It's too hard for 1% of the cycle.
  At 150, hammer jumps 1.3 mm, taking off at 130° on its outline.
  At 150, the handle needs 6.00 N at 34° into turn 3.
    The heaviest load there is hammer. It's too hard for 2% of the cycle.

Bounces at 60 turns a minute
  hammer bounces 1.6 mm when it lands.
  cat bounces 2.0 mm when it lands.

Spreading out the lifts
  At 60 turns a minute, the hardest effort is 2.91 N, at 34° into turn 3.
  Suggestion 1 brings that down to 1.95 N:
    Set left-arm to `rotation 205` (it's now 0).
    Set right-arm to `rotation 235` (it's now 30).
    It could then be turned at up to 90 turns a minute.

Recommended speed: up to 60 turns a minute.
  That was tested at 15, 30, 45, 60. Other speeds can be worse.
