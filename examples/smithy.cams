friction 0.3
speeds 30 60 120

cam smith
  outline 0:20 150:34 170:34 320:20
  weight 120
  guide-spacing 50

cam dog
  snail 20 32
  weight 100
  guide-spacing 50
