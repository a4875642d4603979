# Two common mistakes: guides that are too close together, and a snail that turns backward.
friction 0.35
gear crank 16 drives back 32

cam frog
  outline 0:18 60:18 110:30 200:30 300:18
  weight 40
  guide-spacing 15

cam woodpecker
  on back
  snail 20 32 3
  weight 30
  guide-spacing 50

cam fish
  eccentric 25 8
  weight 25
  guide-spacing 40
