The full cycle is 1 turn of the crank.
  cliff makes 1 turn
  tight makes 1 turn
  dowel makes 1 turn

Charts at 15 turns a minute, for the whole cycle
  tight
    10.0 mm │     ⣠⠟⠉⠉⠉⠉⠉⠉⠉⠉⠉⠓⠒⠒⠦⠤⠤⣄⣀⣀⡀
            │   ⣠⠞⠁                   ⠉⠉⠉⠓⠒⠒⠦⠤⠤⣄⣀⣀⡀
            │ ⢀⡾⠁                                 ⠉⠉⠉⠛⠒⠒⠶⠤⠤⣤⣀⣀⣀
          0 │⡴⠋                                               ⠉⠉⠉⠛⠒⠒⠶⠤⠤⣤⣀
  dowel
    10.0 mm │   ⢀⡾⠉⠉⠉⠉⠉⠉⠉⠉⠉⠉⠙⠲⠤⣄⡀
            │  ⣠⠏               ⠉⠙⠲⠤⣄⡀
            │⢀⡼⠃                     ⠉⠛⠲⢤⣀⡀
          0 │⠞                            ⠉⠓⠲⢤⣀⣀⣀⣀⣀⣀⣀⣀⣀⣀⣀⣀⣀⣀⣀⣀⣀⣀⣀⣀⣀⣀⣀⣀⣀⣀⣠
  Effort at the handle
      2.5 N │⡼⢦⡀
            │⡇ ⠙⠲⢤⡀
            │⠁    ⠳⢤                                                    ⢠
          0 │      ⠈⠧⠤⠤⠤⠤⠤⠤⠤⠤⠤⠤⠤⠤⠤⠤⠤⠤⠤⠤⠤⠤⠤⠤⠤⠤⠤⠤⠤⠤⠤⠤⠤⠤⠤⠤⠤⠤⠤⠤⠤⠤⠤⠤⠤⠤⠤⠤⠤⠤⠤⠤⠤⠼
            └┬──────────────┬──────────────┬──────────────┬──────────────
             0°             90°            180°           270°

Feet
  dowel has a round foot, 4 mm across. It travels 10.0 mm, of the 10.0 mm that's drawn.

Jams
  cliff jams from 350° to 355° on its outline.
    The climb is too steep for any guides. Make it gentler.

Close to jamming, if damp or wear raises the friction to 0.375
  tight would jam from 0° to 40° on its outline.
  dowel would jam from 1° to 6° on its outline.

Speeds, with the rods that jam lifted out (allowing 5 N at the handle, and jumps of 1 mm)
  Turns a minute  Hardest effort  Highest jump  Result
              15          2.46 N        0.0 mm  fine
              30          2.64 N        0.1 mm  fine

No recommended speed: this design jams.
