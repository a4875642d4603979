The full cycle is 4 turns of the crank.
  bird makes 4 turns
  mill makes 1 turn, backward
  cat makes 1 turn, backward

Charts at 60 turns a minute, for the whole cycle
  bird
     8.0 mm │⡇  ⢀⡼⡇  ⢀⡼⡇  ⢀⡼⡇  ⢀⡼⡇  ⢀⡼⡇  ⢀⡼⡇  ⢀⡼⡇  ⢀⡼⡇  ⢀⡼⡇  ⢀⡼⡇  ⢀⡼⡇  ⢀⡼
            │⣇ ⢠⠞ ⣇ ⢠⠞ ⣇ ⢠⠞ ⣇ ⢠⠞ ⣇ ⢠⠞ ⣇ ⢠⠞ ⣇ ⢠⠞ ⣇ ⢠⠞ ⣇ ⢠⠞ ⣇ ⢠⠞ ⣇ ⢠⠞ ⣇ ⢠⠞
            │⢻⣰⠋  ⢻⣰⠋  ⢻⣰⠋  ⢻⣰⠋  ⢻⣰⠋  ⢻⣰⠋  ⢻⣰⠋  ⢻⣰⠋  ⢻⣰⠋  ⢻⣰⠋  ⢻⣰⠋  ⢻⣰⠋
          0 │⠘⠁   ⠘⠁   ⠘⠁   ⠘⠁   ⠘⠁   ⠘⠁   ⠘⠁   ⠘⠁   ⠘⠁   ⠘⠁   ⠘⠁   ⠘⠁
  mill
     8.0 mm │⡇              ⣀⣠⠤⠖⠋⡇              ⣀⣠⠤⠖⠋⡇              ⣀⣠⠤⠖⠋
            │⣇         ⣀⡤⠴⠚⠋⠁    ⣇         ⣀⡤⠴⠚⠋⠁    ⣇         ⣀⡤⠴⠚⠋⠁
            │⢿   ⢀⣀⡤⠖⠚⠉⠁         ⢿   ⢀⣀⡤⠖⠚⠉⠁         ⢿   ⢀⣀⡤⠖⠚⠉⠁
          0 │⠸⠴⠖⠋⠉               ⠸⠴⠖⠋⠉               ⠸⠴⠖⠋⠉
  cat
     8.0 mm │                       ⢀⡴⠚⠉⠉⠉⣇
            │                    ⢀⣠⠞⠉     ⢻
            │                  ⣠⠴⠋        ⢸
          0 │⣀⣀⣀⣀⣀⣀⣀⣀⣀⣀⣀⣀⣀⣀⣀⣀⡴⠚⠁          ⢸⣄⣀⣀⣀⣀⣀⣀⣀⣀⣀⣀⣀⣀⣀⣀⣀⣀⣀⣀⣀⣀⣀⣀⣀⣀⣀⣀⣀⣀⣀
  Effort at the handle
      3.3 N │⢠                   ⢸    ⢠              ⢠
            │⢸    ⢸    ⢸    ⢸⡀   ⢸⡄   ⢸    ⢸    ⢸    ⢸    ⢸    ⢸    ⢸
            │⣸⣇⣀⣀⣀⣸⣆⣀⣀⣀⣸⣆⣀⣀⣀⣸⡗⠒⠒⠒⣾⡗⠒⠒⠒⣾⣆⣀⣀⣰⣾⣆⣀⣀⣀⣸⣆⣀⣀⣀⣸⣇⣀⣀⣀⣸⣆⣀⣀⣀⣸⣆⣀⣀⣀⣸⣆⣀⣀⣀
          0 │⠿⠇   ⠛⠃   ⠛⠃   ⠛⠁   ⠉⠁   ⠈⠁  ⠉⠟⠃   ⠛⠃   ⠿⠇   ⠛⠃   ⠛⠃   ⠛⠃
            └┬──────────────┬──────────────┬──────────────┬──────────────
             turn 1         turn 2         turn 3         turn 4

Speeds (allowing 5 N at the handle, and jumps of 1 mm)
  Turns a minute  Hardest effort  Highest jump  Result
              60          3.30 N        0.0 mm  fine

Bounces at 60 turns a minute
  bird bounces 0.7 mm when it lands.
  mill bounces 0.7 mm when it lands.
  cat bounces 0.7 mm when it lands.

Spreading out the lifts
  At 60 turns a minute, the hardest effort is 3.30 N, at 134° into turn 2.
  Left as glued: bird, mill.
  Suggestion 1 brings that down to 2.83 N:
    Set cat to `rotation 85` (it's now 265).

Recommended speed: up to 60 turns a minute.
  That was tested at 60. Other speeds can be worse.
