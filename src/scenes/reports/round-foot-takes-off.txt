The full cycle is 1 turn of the crank.
  hammer makes 1 turn

Charts at 60 turns a minute, for the whole cycle
  hammer
    18.1 mm │              ⣀⡤⠴⠚⠉⠉⠉⠉⠳⡄
            │         ⢀⣠⠤⠖⠋⠁        ⠹⡄
            │     ⣀⡤⠴⠚⠉              ⢳
          0 │⣀⣠⠤⠖⠋⠁                  ⠘⣦⠤⣄⣀⣀⣀⣀⣀⣀⣀⣀⣀⣀⣀⣀⣀⣀⣀⣀⣀⣀⣀⣀⣀⣀⣀⣀⣀⣀⣀⣀⣀⣀⣀⣀
  Effort at the handle
      0.5 N │ ⢰⡇
            │ ⡼⠓⠒⠒⠲⠤⠤⠤⠤⠤⠤⠤⠤⠤⠤⠤⠤⡄      ⡤⡄
            │ ⡇                ⣇⣀     ⡇⡇ ⡀
          0 │⠒⠃                ⠘⠋⠉⠙⣆⣀⣀⡇⣇⡏⠷⠒⠒⠒⠒⠒⠒⠒⠒⠒⠒⠒⠒⠒⠒⠒⠒⠒⠒⠒⠒⠒⠒⠒⠒⠒⠒⠒⠒⠒⠒⠒
            └┬──────────────┬──────────────┬──────────────┬──────────────
             0°             90°            180°           270°

Feet
  hammer has a round foot, 8 mm across. It travels 18.0 mm, of the 18.0 mm that's drawn.

Speeds (allowing 5 N at the handle, and jumps of 1 mm)
  Turns a minute  Hardest effort  Highest jump  Result
              60          0.53 N        0.1 mm  fine
             150          1.44 N        1.2 mm  hammer jumps

Trouble
  At 150, hammer jumps 1.2 mm, taking off at 130° on its outline.

Bounces at 60 turns a minute
  hammer bounces 1.6 mm when it lands.

Spreading out the lifts
  At 60 turns a minute, the hardest effort is 0.53 N, at 12° into turn 1.
  No rotation was found that makes it noticeably easier.

Recommended speed: up to 60 turns a minute.
  That was tested at 60. Other speeds can be worse.
