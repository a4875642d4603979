The full cycle is 1 turn of the crank.
  cat makes 1 turn

Jams
  cat jams at 360° on its outline.
    It runs into a ledge from the wrong side. Flip the cam over.

No recommended speed: this design jams.
