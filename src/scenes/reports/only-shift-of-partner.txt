The full cycle is 2 turns of the crank.
  bird makes 2 turns
  mill makes 1 turn, backward
  cat makes 1 turn, backward

Charts at 90 turns a minute, for the whole cycle
  bird
     8.0 mm │⢳                      ⣀⣀⡤⠤⠖⠒⠋⢳                      ⣀⣀⡤⠤⠖⠒⠋
            │⠈⡇             ⣀⣀⡤⠤⠖⠒⠋⠉⠁      ⠈⡇             ⣀⣀⡤⠤⠖⠒⠋⠉⠁
            │ ⢳     ⣀⣀⡤⠤⠖⠒⠋⠉⠁               ⢳     ⣀⣀⡤⠤⠖⠒⠋⠉⠁
          0 │ ⠸⠻⠒⠒⠋⠉⠁                       ⠸⠻⠒⠒⠋⠉⠁
  mill
    12.0 mm │⢳⡀                                            ⣀⣀⣀⣀⡤⠤⠤⠤⠖⠒⠒⠒⠋⠉
            │ ⢧                            ⣀⣀⣀⣀⡤⠤⠤⠤⠖⠒⠒⠒⠋⠉⠉⠉⠁
            │ ⢸⡀           ⣀⣀⣀⣀⡤⠤⠤⠤⠖⠒⠒⠒⠋⠉⠉⠉⠁
          0 │ ⠈⠷⠦⠤⠤⠖⠒⠒⠒⠋⠉⠉⠉⠁
  cat
    15.0 mm │⠹⡄                                            ⣀⣀⣀⣀⡤⠤⠤⠤⠖⠒⠒⠒⠋⠉
            │ ⢳                            ⣀⣀⣀⣀⡤⠤⠤⠤⠖⠒⠒⠒⠋⠉⠉⠉⠁
            │ ⠘⡆           ⣀⣀⣀⣀⡤⠤⠤⠤⠖⠒⠒⠒⠋⠉⠉⠉⠁
          0 │  ⠷⠲⠤⠤⠖⠒⠒⠒⠋⠉⠉⠉⠁
  Effort at the handle
      3.8 N │  ⣿
            │  ⣿
            │ ⢠⢿⢀⡄                          ⢸⣇⣀          ⣀⣀⣀⣀⣀⣀⣀⣀⣀⣀⣀⣀⣀⣀⣀⣀
          0 │⣇⣸⠘⠾⠋⠉⠉⠉⠉⠉⠉⠉⠉⠉⠉⠉⠉⠉⠉⠉⠉⠉⠉⠉⠉⠉⠉⠉⠉⠉⠓⠚⠛⠉⠉⠉⠉⠉⠉⠉⠉⠉⠉⠉⠁
            └┬─────────────────────────────┬─────────────────────────────
             turn 1                        turn 2

Speeds (allowing 5 N at the handle, and jumps of 1 mm)
  Turns a minute  Hardest effort  Highest jump  Result
              90          3.84 N        0.0 mm  fine

Bounces at 90 turns a minute
  bird bounces 0.7 mm when it lands.
  mill bounces 1.1 mm when it lands.
  cat bounces 1.3 mm when it lands.

Spreading out the lifts
  At 90 turns a minute, the hardest effort is 3.84 N, at 29° into turn 1.
  Left as glued: bird, mill.
  Suggestion 1 brings that down to 2.27 N:
    Set cat to `rotation 180` (it's now 0).

Recommended speed: up to 90 turns a minute.
  That was tested at 90. Other speeds can be worse.
