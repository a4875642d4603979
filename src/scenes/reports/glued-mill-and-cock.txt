The full cycle is 2 turns of the crank.
  mill makes 1 turn, backward
  hen makes 2 turns
  cock makes 2 turns

Charts at 60 turns a minute, for the whole cycle
  mill
    18.0 mm │            ⢀⣀⣤⠤⠖⠒⠚⠋⠉⠉⠉⠉⠉⠉⠓⠒⠲⠤⢤⣀⡀
            │       ⢀⣠⠤⠖⠋⠉                   ⠉⠙⠲⠤⣄⣀
            │  ⣀⣠⠴⠒⠋⠉                             ⠉⠙⠒⠦⣄⣀
          0 │⠚⠉⠁                                       ⠈⠉⠛⠒⠦⠤⢤⣄⣀⣀⣀⣀⣀⣀⡤⠤⠴⠒
  hen
    10.0 mm │            ⢀⡴⠞⠉⠉⠳⢤⡀                      ⢀⡴⠞⠉⠉⠳⢤⡀
            │         ⢀⣠⠞⠋      ⠉⠳⢦⣀                ⢀⣠⠞⠋      ⠉⠳⢦⣀
            │       ⣠⠴⠋            ⠈⠓⢦⣀           ⣠⠴⠋            ⠈⠓⢦⣀
          0 │⣀⣀⣀⣀⣀⡴⠚⠁                 ⠈⠓⠦⣄⣀⣀⣀⣀⣀⣀⡴⠚⠁                 ⠈⠓⠦⣄⣀
  cock
    16.0 mm │          ⢀⣤⠖⠛⠉⠉⠙⠲⢤⡀                    ⢀⣤⠖⠛⠉⠉⠙⠲⢤⡀
            │        ⣠⠖⠋        ⠙⠲⣄                ⣠⠖⠋        ⠙⠲⣄
            │     ⢀⡴⠞⠁            ⠈⠓⢦⣀          ⢀⡴⠞⠁            ⠈⠓⢦⣀
          0 │⣀⣀⡤⠴⠚⠉                  ⠉⠓⠦⢤⣀⣀⣀⣀⡤⠴⠚⠉                  ⠉⠓⠦⢤⣀⣀
  Effort at the handle
      1.5 N │    ⢀⡶⠒⠋⠉⠉⠓⠲⠤⣄⡀
            │ ⢀⣀⡤⠞⠁        ⠙⣇⡀                 ⢀⡶⠚⠉⠉⠉⠓⠲⠤⣄⡀
            │⠚⠉              ⠙⠲⠤⣄⣀⣀        ⣀⣠⠤⠖⠛         ⠙⣇⣀          ⣀⣠⠴
          0 │                     ⠈⠉⠓⠒⠒⠒⠒⠋⠉⠁               ⠈⠓⠒⠒⠒⠒⠒⠒⠋⠉⠉⠁
            └┬─────────────────────────────┬─────────────────────────────
             turn 1                        turn 2

Feet
  mill has a flat foot, 30 mm across. It travels 18.0 mm, of the 18.0 mm that's drawn.
  hen has a round foot, 6 mm across. It travels 10.0 mm, of the 10.0 mm that's drawn.

Speeds (allowing 5 N at the handle, and jumps of 1 mm)
  Turns a minute  Hardest effort  Highest jump  Result
              30          1.52 N        0.0 mm  fine
              60          1.52 N        0.0 mm  fine

Spreading out the lifts
  At 60 turns a minute, the hardest effort is 1.52 N, at 104° into turn 1.
  Left as glued: mill, cock.
  Suggestion 1 brings that down to 1.21 N:
    Set hen to `rotation 150` (it's now 300).

Recommended speed: up to 60 turns a minute.
  That was tested at 30, 60. Other speeds can be worse.
