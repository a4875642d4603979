The full cycle is 1 turn of the crank.
  frog makes 1 turn

Feet
  frog has a flat foot, 80 mm across. It travels 35.0 mm, of the 35.0 mm that's drawn.

Jams
  frog jams from 27° to 60° on its outline.
    It binds in its guides. Space them well over 13 mm apart, or ease the climb.

No recommended speed: this design jams.
