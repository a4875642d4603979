# Reviews

## 2027-01-09, of 09b2356

### Bug: no rotation is suggested for a toy that nearly any rotation helps

    friction 0.3
    gear crank 12 drives slow 24
    cam a
      on slow
      flipped
      snail 20 35
      weight 300
      guide-spacing 60
    cam b
      snail 20 30 2
      weight 200
      guide-spacing 60

**Right answer:** a suggestion. SPEC.md asks for rotations that spread out the heavy lifts, and NOTES.md
offers one that lowers the hardest effort by 3% and spoils no speed. Of the 72 multiples of 5° for b, 60
do that, by the program's own figures. `rotation 150` takes the effort at 45 turns a minute from 3.84 N
to 2.60 N, and the recommended speed from 45 to 90. README.md allows a suggestion that isn't the best,
but here there's none.

**What it did:** "No rotation was found that makes it noticeably easier", and "up to 45 turns a minute".
It's the same with a `glued`, where the ticket promises "the best move that's left".

A second toy: change the gear to `12 drives slow 48`, a to `snail 20 28 3`, and b's weight to 100. None
is found, though `rotation 10` for b takes 4.85 N to 3.03 N. With `speeds 120` and `max-effort 4`, that
rotation is the difference between no recommended speed and one.

Of 3,000 random two-cam toys (some drawn more than once), 49 got no suggestion although one rotation
saves over 10%. Of those, 44 had a gear.

### Named gaps that could hurt, for the owner to decide

- **The usual guide leaves no room for a roller over 10 mm, and that can hide a jam.** Take friction 0.3,
  `outline 0:20 50:35 180:35 300:20`, 50 g, `guide-spacing 9` and `foot roller 20`. It's recommended up to
  90 with no warning, but the wheel can't fit under that guide. With `guide-height 56`, where it just
  fits, it jams. The ticket left this room out, and README.md says so, but the report doesn't.
- **A loose cam that's `together` with a glued one stays put, and the report doesn't say why.** This is
  the open question in NOTES.md. Two cams of `outline 0:20 90:32 110:32 110:20` (friction 0.3, 100 g,
  guides 60 apart), one glued, get "No rotation was found" at 3.03 N. Without `together`, they get 1.66 N.
- These three are as the owner has already settled them:
  - A handle that pulls ahead costs no speed. `outline 0:20 300:40 325:20` (friction 0.2, 800 g, guides
    60 apart, `foot roller 6`) is "fine" at 15 with `max-effort 2`, and takes 6.5 N to hold back.
  - Speeds between the listed ones aren't tested. `outline 0:20 120:38 140:38 230:20` (friction 0.2,
    150 g, guides 50 apart) gets "up to 120" and jumps at 117. The report warns of this.
  - The effort's average is taken every half degree. Moving two climbs by 0.4° changed it by 4%.

### Tried, with no bug found

- 6,000 odd outlines (spikes, walls, tiny stretches, feet from 0.01 mm to 10 m), with pictures: no panic.
- 4,000 cams, each also marked from another 0° and drawn mirrored but `flipped`: the same exit code, travel
  and warnings. Four that jam in many places had their advice grouped differently, and three that throw
  a rod over 100 mm had different figures.
- 1,000 cams with feet against a separate brute-force model, for travel, jams, slow effort and jumps.
  Eight differed, by up to 10% or by one brief jam. All eight have a wall, which that model steps too
  coarsely to judge. The advice to widen the guides or flip the cam freed the rod each time.
- 800 toys with gears, glue and `together`. Every printed suggestion gave its promised effort when
  followed, spoiled no speed and left the glued cams alone. Glue changed no other part of the report.
- Bouncing rods at different starting rotations, and on geared shafts.
- Outlines of 36,000 points, 200 speeds, and the largest tooth counts.
- Odd names, Windows line ends, other encodings, and mistakes in `glued`, `foot` and the options.
- A picture aimed at the design through links, at a folder or at standard output, and a report sent to a
  full or closed output.

## 2027-01-09, of d653236

This looked where the review above didn't. The code is the same, so that review's bug is still open.

### Bug: a suggestion can make the handle much harder to turn, and spoil the recommended speed

    friction 0.3
    cam a
      snail 20 28 3
      weight 200
      guide-spacing 60
    cam b
      snail 20 28 3
      weight 50
      guide-spacing 60
    cam c
      snail 20 35
      weight 200
      guide-spacing 60

**What it did:** at 60 turns a minute the hardest effort is 3.96 N, and "Suggestion 1 brings that down to
3.63 N: Set a to `rotation 110`". Suggestion 2 sets a the same way, and promises 3.32 N.

**Right answer:** not that rotation. Rule 6 says that a suggestion really makes the hardest moment easier,
and spoils no speed that worked. On paper, c's rod lands at 19.91° of the crank and a's at 14.54°, which is
over 5° apart. With `rotation 110`, a's lands at 24.54°. That's 4.63° apart, so the hand now feels the two
heaviest knocks as one. The effort goes up to 5.76 N, which is over the limit. `rotation 105` does help,
and gives 3.68 N.

To see it in the program, mark the same three cams from a 0° that's a quarter of a degree away,
which leaves their shapes and their timing as they were:

    outline 0.25:28 0.25:20 120.25:28 120.25:20 240.25:28 240.25:20    # for a and b
    outline 0.25:35 0.25:20                                            # for c

Unrotated, that's still 3.96 N and "up to 60". With a at `rotation 110`, it's "5.76 N, hard to turn" and
"up to 45". Eight of ten markings from 0° to 0.45° give that, and all ten give 3.96 N unrotated.

README.md admits that knocks 4.5° to 5° apart may be missed, and the owner has accepted that of a figure.
The claims hold too, since they're about the sampled effort. But here the advice itself does the harm, with
no warning, to a toy that was fine.

Of 2,320 suggestions for random toys with ledges (some drawn more than once), 117 were over 10% harder
than promised under some marking. Twelve were over 3% harder than leaving the toy alone, and four took it
from within the 5 N limit to over it.

### Gaps that could hurt, for the owner to decide

- **A suggestion can need a cam glued to within a degree, and doesn't say so.** Take two of `snail 20 35`
  at 100 g and a `snail 20 30 2` at 50 g (friction 0.3, guides 60 apart). Suggestion 2 sets the first to 355
  and the third to 160, for 2.24 N in place of 4.48 N. At 356, which is 0.6 mm on the rim, it's 4.48 N again.
  Of 1,116 suggestions, 101 got over 20% harder with one cam a degree out.
- **A point that doesn't change a cam's shape can hide most of a jump.** A ledge is judged stretch by
  stretch, so the lower part of a fall that's just under 60° can become one. `outline 0:20 300:40 317:20`
  (friction 0.3, 50 g, guides 50 apart) jumps 18.4 mm at 120. With `301.7:38`, which is on that same line,
  it jumps 2.1 mm. With `max-jump 3`, that's "up to 30" for one and "up to 120" for the other.
- **`--picture` will overwrite another design.** Forget the picture's name, as in `camtest --picture
  a.cams b.cams`, and a.cams is replaced without a word. Only the design that's being tested is guarded.

### Tried, with no bug found

- 6,000 toys that no rotation can help (one cam, or all `together`, mostly geared): none got a suggestion.
- 2,157 outlines with a point against feet of 0.01 mm: the same jams, and jumps within 0.1 mm but for
  one that was 0.5 mm out. About ten efforts differed by over 20%, and I didn't trace them all. The worst has
  a rod that lands just on a corner.
- A 0.01 mm nick at a corner of 6,000 cams, and bounces on 4,000 cams with no ledge. At the usual bounce, a
  nick that changed the advice moved a printed jump by just 0.1 mm, and no bounce at a recommended speed
  was over the jump limit.
- 1,500 pictures and charts, on geared and flipped cams: valid XML, red just where the report says that
  a rod jams, and each turn's effort chart agreeing with the table. I couldn't view the pictures here.
- Time: 300 cams, 3,600 points with a foot on a cycle of 1,517 turns, and ratchets of up to 360 teeth that
  turn backward. None took over 5 seconds.
- A design read from a pipe, a report or a picture given as the design, and two designs at once.
