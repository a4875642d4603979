# Reviews

## 2027-01-09, of 09b2356

### Bug: no rotation is suggested for a toy that nearly any rotation helps

    friction 0.3
    gear crank 12 drives slow 24
    cam a
      on slow
      flipped
      snail 20 35
      weight 300
      guide-spacing 60
    cam b
      snail 20 30 2
      weight 200
      guide-spacing 60

**Right answer:** a suggestion. SPEC.md asks for rotations that spread out the heavy lifts, and NOTES.md
offers one that lowers the hardest effort by 3% and spoils no speed. Of the 72 multiples of 5° for b, 60
do that, by the program's own figures. `rotation 150` takes the effort at 45 turns a minute from 3.84 N
to 2.60 N, and the recommended speed from 45 to 90. README.md allows a suggestion that isn't the best,
but here there's none.

**What it did:** "No rotation was found that makes it noticeably easier", and "up to 45 turns a minute".
It's the same with a `glued`, where the ticket promises "the best move that's left".

A second toy: change the gear to `12 drives slow 48`, a to `snail 20 28 3`, and b's weight to 100. None
is found, though `rotation 10` for b takes 4.85 N to 3.03 N. With `speeds 120` and `max-effort 4`, that
rotation is the difference between no recommended speed and one.

Of 3,000 random two-cam toys (some drawn more than once), 49 got no suggestion although one rotation
saves over 10%. Of those, 44 had a gear.

### Named gaps that could hurt, for the owner to decide

- **The usual guide leaves no room for a roller over 10 mm, and that can hide a jam.** Take friction 0.3,
  `outline 0:20 50:35 180:35 300:20`, 50 g, `guide-spacing 9` and `foot roller 20`. It's recommended up to
  90 with no warning, but the wheel can't fit under that guide. With `guide-height 56`, where it just
  fits, it jams. The ticket left this room out, and README.md says so, but the report doesn't.
- **A loose cam that's `together` with a glued one stays put, and the report doesn't say why.** This is
  the open question in NOTES.md. Two cams of `outline 0:20 90:32 110:32 110:20` (friction 0.3, 100 g,
  guides 60 apart), one glued, get "No rotation was found" at 3.03 N. Without `together`, they get 1.66 N.
- These three are as the owner has already settled them:
  - A handle that pulls ahead costs no speed. `outline 0:20 300:40 325:20` (friction 0.2, 800 g, guides
    60 apart, `foot roller 6`) is "fine" at 15 with `max-effort 2`, and takes 6.5 N to hold back.
  - Speeds between the listed ones aren't tested. `outline 0:20 120:38 140:38 230:20` (friction 0.2,
    150 g, guides 50 apart) gets "up to 120" and jumps at 117. The report warns of this.
  - The effort's average is taken every half degree. Moving two climbs by 0.4° changed it by 4%.

### Tried, with no bug found

- 6,000 odd outlines (spikes, walls, tiny stretches, feet from 0.01 mm to 10 m), with pictures: no panic.
- 4,000 cams, each also marked from another 0° and drawn mirrored but `flipped`: the same exit code, travel
  and warnings. Four that jam in many places had their advice grouped differently, and three that throw
  a rod over 100 mm had different figures.
- 1,000 cams with feet against a separate brute-force model, for travel, jams, slow effort and jumps.
  Eight differed, by up to 10% or by one brief jam. All eight have a wall, which that model steps too
  coarsely to judge. The advice to widen the guides or flip the cam freed the rod each time.
- 800 toys with gears, glue and `together`. Every printed suggestion gave its promised effort when
  followed, spoiled no speed and left the glued cams alone. Glue changed no other part of the report.
- Bouncing rods at different starting rotations, and on geared shafts.
- Outlines of 36,000 points, 200 speeds, and the largest tooth counts.
- Odd names, Windows line ends, other encodings, and mistakes in `glued`, `foot` and the options.
- A picture aimed at the design through links, at a folder or at standard output, and a report sent to a
  full or closed output.
