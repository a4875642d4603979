The full cycle is 1 turn of the crank.
  plate makes 1 turn
  dowel makes 1 turn

Charts at 45 turns a minute, for the whole cycle
  plate
     1.0 mm │
            │
            │
          0 │⠒⠒⠒⠒⠒⠒⠒⠒⠒⠒⠒⠒⠒⠒⠒⢦⠖⠒⠒⠒⠒⠒⠒⠒⠒⠒⠒⠒⠒⠒⠒⠒⠒⠒⠒⠒⠒⠒⠒⠒⠒⠒⠒⠒⠒⠒⠒⠒⠒⠒⠒⠒⠒⠒⠒⠒⠒⠒⠒⠒
  Effort at the handle
      0.1 N │                ⣾⡀
            │⠉⠉⠉⠉⠉⠉⠉⠉⠉⠉⠉⠉⠉⠉⠉⢿⠁⠉⠉⠉⠉⠉⠉⠉⠉⠉⠉⠉⠉⠉⠉⠉⠉⠉⠉⠉⠉⠉⠉⠉⠉⠉⠉⠉⠉⠉⠉⠉⠉⠉⠉⠉⠉⠉⠉⠉⠉⠉⠉⠉
            │
          0 │
            └┬──────────────┬──────────────┬──────────────┬──────────────
             0°             90°            180°           270°

Feet
  plate has a flat foot, 12 mm across. It travels 0.1 mm, of the 6.0 mm that's drawn.
  dowel has a round foot, 6 mm across. It travels 1.6 mm, of the 6.0 mm that's drawn.

Jams
  dowel jams at 110° on its outline.
    It runs into a wall. Make that a slope.

Speeds, with the rods that jam lifted out (allowing 5 N at the handle, and jumps of 1 mm)
  Turns a minute  Hardest effort  Highest jump  Result
              45          0.12 N        0.0 mm  fine
              60          0.13 N        0.0 mm  fine

No recommended speed: this design jams.
