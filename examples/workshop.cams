# A carpenter saws with both arms while his mate hammers and a cat looks up.
friction 0.3
speeds 15 30 45 60 90 150
handle 40
max-effort 3     # so that a child can turn it

gear crank 12 drives slow 36

cam left-arm
  eccentric 28 10
  weight 90
  guide-spacing 50

cam right-arm
  eccentric 28 10
  rotation 30
  weight 90
  guide-spacing 50

cam hammer
  outline 0:20 30:20 130:38 150:38 150:20
  weight 110
  guide-spacing 60

cam cat
  on slow
  snail 18 40
  flipped        # because the slow shaft turns backward
  weight 150
  guide-spacing 50

together left-arm right-arm
