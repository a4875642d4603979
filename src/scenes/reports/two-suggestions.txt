The full cycle is 1 turn of the crank.
  swan makes 1 turn
  frog makes 1 turn
  duck makes 1 turn

Charts at 30 turns a minute, for the whole cycle
  swan
    20.0 mm │                     ⢀⣠⡤⠴⠒⠚⠋⠉⠉⠉⠉⠉⠓⠒⠦⠤⣄⡀
            │                ⢀⣠⠤⠖⠋⠉                ⠉⠙⠲⠦⣄⡀
            │           ⣀⣠⠤⠖⠋⠉                          ⠉⠙⠲⠤⣄⣀
          0 │⣀⣀⣀⣀⡤⠤⠤⠖⠒⠛⠉⠁                                    ⠈⠉⠙⠒⠲⠤⠤⢤⣀⣀⣀⣀
  frog
    15.0 mm │                   ⣀⣠⠴⠚⠉⠉⢳⡀
            │               ⣀⡤⠖⠋⠉      ⠻⣄
            │          ⢀⣠⠴⠚⠉⠁           ⠙⣦
          0 │⣀⣀⣀⣀⣀⣀⣀⡤⠖⠋⠉                 ⠈⢷⣀⣀⣀⣀⣀⣀⣀⣀⣀⣀⣀⣀⣀⣀⣀⣀⣀⣀⣀⣀⣀⣀⣀⣀⣀⣀⣀⣀⣀⣀
  duck
    20.0 mm │                     ⢀⣠⡤⠴⠒⠚⠋⠉⠉⠉⠉⠉⠓⠒⠦⠤⣄⡀
            │                ⢀⣠⠤⠖⠋⠉                ⠉⠙⠲⠦⣄⡀
            │           ⣀⣠⠤⠖⠋⠉                          ⠉⠙⠲⠤⣄⣀
          0 │⣀⣀⣀⣀⡤⠤⠤⠖⠒⠛⠉⠁                                    ⠈⠉⠙⠒⠲⠤⠤⢤⣀⣀⣀⣀
  Effort at the handle
      1.2 N │         ⣀⣠⠤⠖⠒⠋⠉⠉⠉⠉⠙⠒⠲⠤⣄
            │      ⢀⡟⠉⠁             ⠘⠲⣄
            │⢀⣀⣀⡤⠴⠒⠋                  ⠘⠦⢤⣀⡀⣀⣀⡀
          0 │⠉                            ⠉⠁ ⠉⠉⠉⠓⠒⠒⠦⠤⠤⠤⠤⠤⠤⠤⠤⠤⠤⠤⠤⠤⠤⠤⠖⠒⠒⠒⠒⠒
            └┬──────────────┬──────────────┬──────────────┬──────────────
             0°             90°            180°           270°

Speeds (allowing 5 N at the handle, and jumps of 1 mm)
  Turns a minute  Hardest effort  Highest jump  Result
              30          1.16 N        0.4 mm  fine

Spreading out the lifts
  At 30 turns a minute, the hardest effort is 1.16 N, at 100° into turn 1.
  Suggestion 1 brings that down to 0.61 N:
    Keep swan at `rotation 0`, or put it back if you've moved it.
    Keep frog at `rotation 0`, or put it back if you've moved it.
    Set duck to `rotation 170` (it's now 0).
  Suggestion 2 brings that down to 0.59 N:
    Set swan to `rotation 165` (it's now 0).
    Set frog to `rotation 225` (it's now 0).
    Keep duck at `rotation 0`, or put it back if you've moved it.

Recommended speed: up to 30 turns a minute.
  That was tested at 30. Other speeds can be worse.
