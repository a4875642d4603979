The full cycle is 1 turn of the crank.
  frog makes 1 turn

Charts at 60 turns a minute, for the whole cycle
  frog
    18.0 mm │      ⣠⠴⠋⠉⠉⠉⠉⠉⠉⠉⠉⠉⠉⠉⠉⠙⠒⠲⠤⢤⣀⣀
            │   ⣠⠴⠋⠁                    ⠈⠉⠙⠒⠲⠤⢤⣀⣀
            │⣠⠴⠋⠁                               ⠈⠉⠙⠒⠒⠦⠤⣄⣀⡀
          0 │⠁                                           ⠉⠉⠓⠒⠦⠤⣄⣀⣀⣀⣀⣀⣀⣠⠴⠋
  Effort at the handle
      0.4 N │                                                         ⢠⡇
            │⠤⠤⠤⠤⠤⠤⠤⠤⡄                                                ⣸⠧⠤
            │        ⢳⣠                                               ⡇
          0 │        ⠸⠏⠉⠉⠉⠉⠉⠉⠉⠉⠉⠉⠓⠦⠤⠤⠤⠤⠤⠤⠤⠤⠤⠤⠤⠤⠤⠤⠤⠤⠤⠤⣄⣀⣀⣀⣀⣀⣀⣀⣀⣀⣀⡴⠒⠒⠒⠒⠒⠃
            └┬──────────────┬──────────────┬──────────────┬──────────────
             0°             90°            180°           270°

Feet
  frog has a flat foot, 14 mm across. It travels 18.0 mm, of the 18.0 mm that's drawn.
    Its edge scrapes a climb. Try a wider foot.

Speeds (allowing 5 N at the handle, and jumps of 1 mm)
  Turns a minute  Hardest effort  Highest jump  Result
              60          0.43 N        0.2 mm  fine
             120          0.95 N        1.4 mm  frog jumps

Trouble
  At 120, frog jumps 1.4 mm, taking off at 60° on its outline.

Spreading out the lifts
  At 60 turns a minute, the hardest effort is 0.43 N, at 349° into turn 1.
  No rotation was found that makes it noticeably easier.

Recommended speed: up to 60 turns a minute.
  That was tested at 60. Other speeds can be worse.
