The full cycle is 1 turn of the crank.
  frog makes 1 turn

Charts at 60 turns a minute, for the whole cycle
  frog
    15.0 mm │           ⣀⡤⠖⠋⠉⠉⠉⠉⠉⠉⠉⠉⠉⠉⠉⠉⠉⠉⠉⠙⠒⠦⢤⣀⡀
            │      ⢀⣠⠴⠒⠋⠁                       ⠉⠓⠲⠤⣄⡀
            │  ⢀⣠⠴⠚⠉                                 ⠉⠙⠒⠦⢤⣀
          0 │⠴⠚⠉                                          ⠈⠉⠓⠲⠤⣄⣀⣀⣀⣀⣀⣀⣀⣀⣠
  Effort at the handle
      2.4 N │                                                           ⢸
            │⠙⠒⠒⠒⠒⠒⠒⠒⠒⠲⠤⠤⠤⠤⣄                                            ⡏
            │              ⢸⡀                                           ⡇
          0 │               ⠉⠉⠉⠉⠉⠉⠉⠉⠉⠉⠉⠉⠉⠉⠉⠳⠤⠤⠤⠤⠤⠤⠤⠤⠤⠤⣄⣀⣀⣀⣀⣀⣀⣀⣀⣠⠟⠒⠒⠒⠒⠒⠒⠒⠃
            └┬──────────────┬──────────────┬──────────────┬──────────────
             0°             90°            180°           270°

Feet
  frog has a round foot, 30 mm across. It travels 15.0 mm, of the 15.0 mm that's drawn.

Speeds (allowing 5 N at the handle, and jumps of 1 mm)
  Turns a minute  Hardest effort  Highest jump  Result
              30          1.84 N        0.0 mm  fine
              60          2.36 N        0.0 mm  fine

Spreading out the lifts
  At 60 turns a minute, the hardest effort is 2.36 N, at 359° into turn 1.
  No rotation was found that makes it noticeably easier.

Recommended speed: up to 60 turns a minute.
  That was tested at 30, 60. Other speeds can be worse.
