The full cycle is 1 turn of the crank.
  point makes 1 turn
  wheel makes 1 turn

Charts at 45 turns a minute, for the whole cycle
  wheel
    20.0 mm │       ⣠⠴⠋⠉⠉⠉⠉⠉⠉⠉⠉⠉⠉⠉⠓⠒⠦⠤⣄⣀⡀
            │    ⣀⡴⠚⠁                   ⠉⠉⠓⠒⠦⠤⣄⣀⡀
            │ ⢀⡴⠚⠁                              ⠉⠉⠓⠒⠦⠤⣄⣀⡀
          0 │⠚⠉                                         ⠉⠉⠓⠒⠦⠤⣄⣀⣀⣀⣀⣀⣀⣀⣀⣀⡤
  Effort at the handle
      0.4 N │                                                           ⣸
            │⠉⠉⠉⠓⠒⠒⠒⠒⠒⣆                                                 ⡏
            │         ⢸⡀                                               ⢸⠁
       -0.1 │          ⠓⠒⠒⠒⠒⠒⠒⠒⠒⠒⢦⣀⣀⣀⣀⣀⣀⣀⣀⣀⣀⣀⣀⣀⣀⣀⣀⣀⣀⣀⣀⣀⣀⣀⣀⣀⣀⣀⣀⣀⣠⠖⠒⠒⠒⠒⠒⠒⠚
            └┬──────────────┬──────────────┬──────────────┬──────────────
             0°             90°            180°           270°

Feet
  wheel has a roller foot, 16 mm across. It travels 20.0 mm, of the 20.0 mm that's drawn.

Jams
  point jams from 0° to 60° on its outline.
    It binds in its guides. Space them well over 68 mm apart, or ease the climb.

Speeds, with the rods that jam lifted out (allowing 5 N at the handle, and jumps of 1 mm)
  Turns a minute  Hardest effort  Highest jump  Result
              45          0.37 N        0.0 mm  fine
              60          0.46 N        0.0 mm  fine

No recommended speed: this design jams.
