The full cycle is 1 turn of the crank.
  cat makes 1 turn, backward

Feet
  cat has a round foot, 8 mm across. It travels 15.0 mm, of the 15.0 mm that's drawn.

Jams
  cat jams at 340° on its outline.
    It runs into a ledge from the wrong side. Flip the cam over.

No recommended speed: this design jams.
