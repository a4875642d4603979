The full cycle is 1 turn of the crank.
  bird makes 1 turn

Charts at 120 turns a minute, for the whole cycle
  bird
    12.9 mm │⣀                                          ⣀⣀⣀⣀⡤⠤⠤⠴⠒⠒⠒⠚⠉⠉⠉⠓⠦
            │⠈⢧⡀                         ⢀⣀⣀⣀⡤⠤⠤⠤⠖⠒⠒⠚⠉⠉⠉⠁
            │  ⢳⡀         ⢀⣀⣀⣀⣠⠤⠤⠤⠖⠒⠒⠚⠉⠉⠉⠉
          0 │   ⠳⠖⠋⠙⠒⠒⠒⠋⠉⠉⠉
  Effort at the handle
      1.2 N │   ⢸⢹
            │   ⢸⢸
            │   ⢸⢸  ⡤⡄
          0 │⣀⣀⣀⣸⢸⣀⣀⡇⣷⠓⠒⠒⠒⠒⠒⠒⠒⠒⠒⠒⠒⠒⠒⠒⠒⠒⠒⠒⠒⠒⠒⠒⠒⠒⠒⠒⠒⠒⠒⠒⠒⠒⠒⠒⠒⠒⠒⠒⠒⠒⠒⠒⠒⠒⠒⠒⠦⢤⣀⣀
            └┬──────────────┬──────────────┬──────────────┬──────────────
             0°             90°            180°           270°

Feet
  bird has a flat foot, 20 mm across. It travels 12.9 mm, of the 14.0 mm that's drawn.

Speeds (allowing 5 N at the handle, and jumps of 1 mm)
  Turns a minute  Hardest effort  Highest jump  Result
              60          0.58 N        0.0 mm  fine
             120          1.21 N        0.0 mm  fine

Bounces at 120 turns a minute
  bird bounces 1.2 mm when it lands.

Spreading out the lifts
  At 120 turns a minute, the hardest effort is 1.21 N, at 22° into turn 1.
  No rotation was found that makes it noticeably easier.

Recommended speed: up to 120 turns a minute.
  That was tested at 60, 120. Other speeds can be worse.
