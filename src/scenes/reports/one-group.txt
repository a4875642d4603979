The full cycle is 2 turns of the crank.
  left makes 2 turns
  right makes 2 turns
  tail makes 1 turn, backward

Charts at 60 turns a minute, for the whole cycle
  left
    20.0 mm │          ⢀⣠⠖⠛⠉⠉⠙⠲⣤⡀                    ⢀⣠⠖⠛⠉⠉⠙⠲⣤⡀
            │        ⣠⡴⠋        ⠙⠦⣄                ⣠⡴⠋        ⠙⠦⣄
            │     ⢀⡤⠞⠁            ⠈⠳⢤⡀          ⢀⡤⠞⠁            ⠈⠳⢤⡀
          0 │⣀⣀⡤⠴⠚⠉                  ⠉⠓⠦⢤⣀⣀⣀⣀⡤⠴⠚⠉                  ⠉⠓⠦⢤⣀⣀
  right
    20.0 mm │          ⢀⣠⠖⠛⠉⠉⠙⠲⣤⡀                    ⢀⣠⠖⠛⠉⠉⠙⠲⣤⡀
            │        ⣠⡴⠋        ⠙⠦⣄                ⣠⡴⠋        ⠙⠦⣄
            │     ⢀⡤⠞⠁            ⠈⠳⢤⡀          ⢀⡤⠞⠁            ⠈⠳⢤⡀
          0 │⣀⣀⡤⠴⠚⠉                  ⠉⠓⠦⢤⣀⣀⣀⣀⡤⠴⠚⠉                  ⠉⠓⠦⢤⣀⣀
  tail
    12.0 mm │                     ⣀⣠⠤⠖⠒⠚⠉⠉⠉⠉⠉⠉⠓⠒⠲⠤⣄⣀
            │                ⣀⡤⠴⠚⠉⠁                ⠈⠉⠓⠦⢤⣀
            │          ⢀⣀⡤⠴⠚⠉⠁                          ⠈⠉⠓⠦⢤⣀⡀
          0 │⣀⣀⣀⣀⡤⠤⠴⠒⠒⠋⠉                                      ⠉⠙⠓⠒⠦⠤⢤⣄⣀⣀⣀
  Effort at the handle
      1.7 N │     ⣠⠶⠋⠉⠙⠶⣄                       ⢀⡴⠖⠒⠲⣤⡀
            │   ⣠⠞⠁     ⠈⠙⢦⣀                  ⣠⡴⠋     ⠙⠦⣄
            │⣀⡴⠚⠁          ⠉⠧⣄⣀            ⣀⡤⠞⠁         ⠈⠳⣆⡀
       -0.1 │⠁                ⠈⠙⠒⠲⠤⠤⠤⠤⠖⠒⠒⠚⠉⠁              ⠈⠉⠓⠦⢤⣄⣀⣀⣀⣠⡤⠤⠴⠒⠚
            └┬─────────────────────────────┬─────────────────────────────
             turn 1                        turn 2

Speeds (allowing 5 N at the handle, and jumps of 1 mm)
  Turns a minute  Hardest effort  Highest jump  Result
              30          1.72 N        0.0 mm  fine
              60          1.73 N        0.0 mm  fine

Spreading out the lifts
  At 60 turns a minute, the hardest effort is 1.73 N, at 100° into turn 1.
  No rotation was found that makes it noticeably easier.

Recommended speed: up to 60 turns a minute.
  That was tested at 30, 60. Other speeds can be worse.
