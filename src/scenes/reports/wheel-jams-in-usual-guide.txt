The full cycle is 1 turn of the crank.
  frog makes 1 turn

Feet
  frog has a roller foot, 20 mm across. It travels 15.0 mm, of the 15.0 mm that's drawn.

Jams
  frog jams from 5° to 6° on its outline.
    It binds in its guides. Space them well over 10 mm apart, or ease the climb.

No recommended speed: this design jams.
