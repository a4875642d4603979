# camtest

camtest is for people who build wooden automata, in which a crank turns cams and the cams lift rods.
It turns the crank in simulation, before any cams are cut. It shows where rods jump, jam or make the
handle hard to turn, and charts each figure's movement and the effort. Then it recommends a speed, and
suggests cam rotations that spread out the heavy lifts.

## A first design

This toy has two figures on one crank. It's saved as examples/smithy.cams.

    friction 0.3
    speeds 30 60 120

    cam smith
      outline 0:20 150:34 170:34 320:20
      weight 120
      guide-spacing 50

    cam dog
      snail 20 32
      weight 100
      guide-spacing 50

Build the program, and give it that file:

    stet build -o camtest
    ./camtest examples/smithy.cams

It prints this report:

    The full cycle is 1 turn of the crank.
      smith makes 1 turn
      dog makes 1 turn

    Charts at 120 turns a minute, for the whole cycle
      smith
        14.2 mm │                   ⣀⣀⡤⠴⠒⠚⠉⠉⠉⠉⠓⠦⠤⣄⣀
                │            ⢀⣀⡤⠤⠖⠚⠉⠁             ⠈⠉⠙⠒⠦⢤⣀⣀
                │     ⢀⣀⣠⠤⠖⠒⠋⠉                           ⠈⠉⠓⠒⠦⢤⣀⡀
              0 │⣠⠤⠴⠒⠋⠉                                         ⠉⠉⠓⠲⠤⣄⣀⣀⣀⣀⣀⣀⣀
      dog
        12.0 mm │⠉⠓⢦⡀                                          ⣀⣀⣀⣀⡤⠤⠤⠤⠖⠒⠒⠒⠋⠉
                │   ⠹⡄                         ⣀⣀⣀⣀⡤⠤⠤⠤⠖⠒⠒⠒⠋⠉⠉⠉⠁
                │    ⠙⡆        ⣀⣀⣀⣀⡤⠤⠤⠤⠖⠒⠒⠒⠋⠉⠉⠉⠁
              0 │     ⠙⠚⠉⠉⠛⠉⠉⠉⠉⠁
      Effort at the handle
          3.0 N │     ⢸⢹
                │     ⢸⢸
                │⢴    ⢸⢸  ⡏⣇⣄⣀⣀⣀⣀⣀⣀⣀⣀⣀⣀⣀⣀⣀⡀⢀⡀
              0 │⠈⠉⠉⠉⠉⠉⠈⠉⠉⠁⠉              ⠹⠼⠉⠙⠶⠚⠒⠒⠒⠒⠒⠒⠒⠒⠒⠒⠒⠒⠒⠒⠒⠒⠒⠒⠒⠒⠒⠒⠋⠉⠉⠉⠉⠉⠉
                └┬──────────────┬──────────────┬──────────────┬──────────────
                 0°             90°            180°           270°

    Speeds (allowing 5 N at the handle, and jumps of 1 mm)
      Turns a minute  Hardest effort  Highest jump  Result
                  30          1.17 N        0.0 mm  fine
                  60          1.79 N        0.1 mm  fine
                 120          3.04 N        0.2 mm  fine

    Bounces at 120 turns a minute
      dog bounces 1.1 mm when it lands.

    Spreading out the lifts
      At 120 turns a minute, the hardest effort is 3.04 N, at 40° into turn 1.
      Suggestion 1 brings that down to 2.50 N:
        Set dog to `rotation 85` (it's now 0).

    Recommended speed: up to 120 turns a minute.
      That was tested at 30, 60, 120. Other speeds can be worse.

So the toy works at all three speeds. Its hardest moment comes as the dog's rod lands after its ledge,
and fixing that cam 85° further ahead makes it easier.

## Options and exit codes

- `--speed N` chooses which of the design's speeds the report's charts show. Without it, they show the
  recommended speed, or the slowest if there's none. Every speed is tested either way.
- `--turns FIRST-LAST` chooses which turns of the crank the charts show, in the report and in the
  picture. It takes a range such as `5-8`, or one turn such as `3`, which must be within the cycle.
  Without it, they show the whole cycle, or the first 12 turns of a longer one.
- `--picture PATH` also saves an SVG picture, which you can open in a browser. It draws each cam, marks
  in red where its rod jams, and has every speed on each chart.

The first of these commands takes a closer look at a jump, and the second draws two cams that jam:

    ./camtest examples/workshop.cams --speed 150 --turns 1
    ./camtest examples/jammed.cams --picture jammed.svg

A new picture may have any name. It only replaces a file if the name that you give ends in `.svg`, in
capitals or not, and it never replaces the design that's being tested.

The command exits with 0 if it recommends a speed, 1 if it can't, 2 for a mistake in the design or the
options, and 3 if its report or its picture couldn't be written. If one of those is lost, you still
get the other. If the report's reader has gone, as with `| head`, it exits quietly with 141, unless
the picture couldn't be saved either.

## Writing a design

A design is a text file. Lengths are in millimeters, and `#` begins a comment.

    friction 0.3
    gear crank 12 drives slow 36

    cam bird
      outline 0:20 30:20 130:38 150:38 150:20
      weight 60
      guide-spacing 50

    cam cat
      on slow
      snail 18 40
      flipped
      weight 100
      guide-spacing 50

    together bird cat

| For the whole design | Meaning | If left out |
|-|-|-|
| `friction 0.3` | Of wood on wood: about 0.2 waxed, and 0.4 bare | required |
| `speeds 20 40 60` | The hand speeds to test, in crank turns a minute | 15 30 45 60 90 120 |
| `handle 40` | From the crank's shaft to the hand | 40 |
| `bounce 0.3` | The share of its speed that a rod keeps when it lands | 0.3 |
| `max-effort 5` | The most force that turning the handle may take, in newtons (1 N lifts about 100 g) | 5 |
| `max-jump 1` | The highest jump that doesn't matter | 1 |
| `gear crank 12 drives slow 36` | 12 teeth on the shaft `crank` turn 36 on a new shaft, `slow` | |
| `together bird cat` | These cams keep their relative timing in every suggestion | |

| Below `cam NAME` | Meaning | If left out |
|-|-|-|
| `outline 0:20 90:30 90:20` | Points as angle:radius, joined evenly, on one line or several. The same angle twice makes a ledge | one shape is required |
| `snail 20 35`, `snail 20 35 3` | Climbs from 20 at 0° to 35 and drops, once or 3 times a turn | |
| `eccentric 25 8` | A disc of radius 25, with its hole 8 off center. It's lowest at 0° | |
| `foot flat 30`, `foot round 6`, `foot roller 12` | The rod's foot, and how wide it is | a sharp point |
| `weight 40` | Of the rod, its foot and all that it lifts, in grams | required |
| `guide-spacing 50` | Between the rod's two guides, or the thickness of a single one | required |
| `guide-height 45` | From the shaft's center up to the lower guide | 10 above the cam's highest point, or 1 above a foot's reach if that's higher |
| `on slow` | The cam's shaft | `crank` |
| `rotation 90` | Whole degrees that the cam is fixed ahead, the way its shaft turns | 0 |
| `flipped` | The cam is put on back to front | |
| `glued` | The cam is fixed for good at its `rotation`, so no suggestion moves it | it's loose |

Look from the handle's end, with the crank turning clockwise. Mark 0° at the top of a cam, and count
counterclockwise. Each pair of gears reverses the direction, so a snail behind one pair has to be
`flipped`, or its ledge becomes a wall.

## Suggestions

Nobody glues a cam exactly. So a suggestion is only offered if it keeps at least half of its gain when
any one cam that it moves is a degree out, either way. The gain is how far the hardest effort falls
from that of your design as it stands, at the speed that the report names for it. The effort that's
printed is for the exact rotations.

That margin doesn't cover:
- Two or more cams that are out at once, or one that the suggestion doesn't move.
- An error of more than a degree, or of a part of one. Only a whole degree each way is tried, and on a
  cam that's geared down, that can step over a bad spot.
- Other speeds, jumps, or your limits. With a cam a degree out, a speed that only just worked may not,
  and that includes one that "It could then be turned at".
- An outline that's cut or marked a little differently from the design.

Cams are moved in steps of 5° from where they are. A group whose cams turn at different speeds is moved
by the least shift that turns each of them by whole degrees. A move of one cam or group is *sound* if
it has that margin, spoils no speed, and respects glue and timing.

In a cycle of up to 12 turns, every such move is tried. If a sound one saves 10% or more, Suggestion 1
is a sound move that's at most 5% harder than the best. A longer cycle is searched less fully: only the
move that looks best by an estimate is tried, so the report can find no rotation even though one helps a
lot. Moving several cams or groups at once is always left to that estimate. A lone cam, or a toy that's
all one group, has nothing to be moved against, and gets no suggestion.

A toy of six cams usually takes a second or two. With feet, and a rod that never settles, one took
about 20 seconds.

## Glued cams

Once you've glued a cam on, add a `glued` line below it. Its load still counts, and the suggestions
are chosen among the cams that are still loose. Nothing else in the report or the picture changes.

    Spreading out the lifts
      At 60 turns a minute, the hardest effort is 1.52 N, at 104° into turn 1.
      Left as glued: mill, cock.
      Suggestion 1 brings that down to 1.21 N:
        Set hen to `rotation 150` (it's now 300).

If every cam is glued, the report says that there's nothing to rotate.

A loose cam that's `together` with a glued one has to keep time with it, so it usually stays put too.
If they turn at different speeds, it may still be shifted by whole turns of the glued cam: one that
turns half as fast can be rotated 180°. To free it altogether, take it out of the `together` line.

## Feet

A `flat` foot is a level plate, a `round` one is a half circle, and a `roller` is a wheel that turns
freely, so nothing drags where it meets the cam. Each is centered on its rod.

A roller reaches its width above the cam's highest point, and a round foot half its width. A
`guide-height` has to be above that reach. A higher guide gives the cam more leverage, so a large foot
can jam where a small one doesn't.

A resting rod is as low as it can be with no part of its foot inside the cam. So a foot meets a climb
early, bridges a narrow hollow, and hangs on a ledge's corner until it's clear. Its chart shows its
height above its lowest rest, and the report says how much of the drawn movement is left:

    Feet
      frog has a flat foot, 14 mm across. It travels 18.0 mm, of the 18.0 mm that's drawn.
        Its edge scrapes a climb. Try a wider foot.

That last line means that the cam lifts a plate by its edge somewhere. It costs no speed.

The cam pushes where it touches the foot, and a push that's off center levers the rod against its
guides. A rod jams wherever it has to rise and no push could lift it. So a foot may ride over a low
wall, and a wide plate may bind in a thin guide. The report's angles are where the foot touches the
outline, to the nearest degree. The picture draws each foot to scale, with 0° under its rod.

Ledges are found on the outline as it's drawn, and for a foot, ledges in a row make one. A fall is
that ledge's drop while the foot would be touching it or its top corner, up to the ledge's depth.
Any other fall is a gentler one.

These are left out:
- The room that a rod needs to jump. If it flies higher than its cam, allow for that in `guide-height`.
- A roller's spin, and the friction of its axle.
- The thickness of a plate and of the rod, any play in the guides, and a foot's twisting or wear.

## What's simulated

Each rod is upright, with its tip or its foot resting on top of its cam, and the crank turns steadily.
The parts are rigid and corners are sharp, so knocks come out somewhat harder than on a sanded cam.
It leaves out levers, springs and the friction of the shafts' bearings. It hasn't been compared with
a real automaton, so leave a margin.

A fall that's steeper than 60° at its top is a ledge, and dropping off one isn't a jump. Until it
next lands, a rod that has flown over ledges is also excused the gentler falls that then pass under
it, the first ones first, up to the depth of those ledges again. So a 4 mm ledge excuses the next
4 mm of slope, such as wood left in its corner, and a 0.01 mm nick excuses 0.02 mm in all. Any
landing, even one that bounces, ends what's left of that allowance.

A ledge is judged stretch by stretch, from one point of the outline to the next. So an extra point on a
fall that's just under 60° can make its lower part a ledge, and hide most of a jump.
`outline 0:20 300:40 317:20` jumps 18.4 mm at 120 turns a minute, but only 2.1 mm with `301.7:38` added.

The recommended speed is the fastest listed one that works, if every slower one works too. Only the
listed speeds are tested, and one between them can be worse than both its neighbors. So a
recommendation is followed by the speeds that it rests on, in the report and in the picture. If a
design is near a limit, list more `speeds`.

    Recommended speed: up to 60 turns a minute.
      That was tested at 15, 30, 45, 60. Other speeds can be worse.

Every turn of the cycle is stepped at every speed. Most designs take a moment, but four cams with a
cycle of 113,693 turns took about 100 seconds. A rod that's still bouncing may do something
else in the next cycle, so it's followed until it repeats itself, or for 1,000 turns of its cam.
A rod with a foot takes about three times as long, and a second or two more if its outline has
thousands of points.

## What's proved

The compiler proves the promises in this section for all designs, while a test covers only those that it
tries. Most of the proofs have exceptions, which are all in the next section.

The crank is turned in small steps. Below, an effort is the force that turns the handle, averaged over
5° and taken every half degree.

1. **The cycle** is the fewest crank turns that bring every shaft back to where it started, by the
   teeth in the file's `gear` lines.
2. **The whole cycle is tested.** At every listed speed, every rod that doesn't jam takes every step,
   with its cam at the angle that its gears and its rotation give. The worst jump and the hardest effort
   of those steps are the ones recorded.
3. **A design that jams gets no recommended speed.** A pointed rod is said to jam if it meets a wall, or
   a climb that's past the textbook's limit for binding, whichever way its cam turns and faces. A design
   whose rods are all pointed isn't said to jam otherwise. A foot that's found to bind also rules out
   every speed.
4. **The advice fits the runs.** At the recommended speed and each slower one that's listed, no jump or
   effort was over your limits. Those are just the speeds that the advice is said to rest on. Unless a
   rod jams, the next listed speed is only held back by a jump or an effort that's over them.
5. **Timing is kept.** The cams that a `together` line names are shifted by equal times in every
   suggestion. Two that share a shaft stay the same angle apart.
6. **A suggestion helps,** and changes nothing but rotations. At the one speed that the report names for
   it, the hardest effort is the one promised, and is lower than before. With any one cam that it moves
   a degree out, a run at that speed keeps half of the gain. Any speed that had no trouble still has none.
7. **A glued cam stays put.** No suggestion changes its rotation.
8. **A rod doesn't sink or fall too fast.** It never ends a step below the height that was worked out
   for its cam, or more than 0.001 mm lower than a free fall would take it.
9. **A foot clears its guide.** In every design that's accepted, a foot that rests on its cam's highest
   point is all below its guide.
10. **A picture spares your other files.** It's only saved under a name that doesn't end in `.svg` if a
    last look found no ordinary file there. Once a design is tested, the command tries to save the
    picture that you asked for, unless its path was refused or couldn't be looked up.

## Where the proofs stop

The proofs take each step's jump and torque as given. Those, the cam's height and the force that a
torque makes at the handle are only tested. These are the other limits, by the numbers above:

- **The whole cycle (2).** It's only tested that a bouncing rod is followed far enough into later cycles.
- **Jams (3).** Within 0.01% of the limit for binding, rounding may decide. The proof assumes wide ranges
  for the numbers, and it's only tested that every design is within them. Finding where a foot binds is
  only tested.
- **Suggestions (6).** Other speeds than the named one may get harder. The promise holds because each
  suggestion is tried over the whole cycle, and dropped if it fails. The search itself is only tested,
  against a full run of every move of made-up toys. So is the promise that Suggestion 1 is within 5% of
  the best.
- **Glue (7).** This is checked on every move that the search proposes, and the command would stop at a
  bad one. It's only tested that the search never proposes one.
- **Falling (8).** The limit on falling is proved for steps of up to 2 ms, rods that are under 100 m up
  and slower than 1 km a second, and cams with up to 100,000 stretches. (A foot cuts a usual cam into a
  few thousand.) A rod with a foot is simply held to both limits, and it's only tested that this does no
  more than make up for rounding. It's also only tested that a height is always a number.
- **Guides (9).** Finding the cam's highest point is only tested. So are the height of the usual guide,
  and that a radius is within the proof's range of 1,000 km.
- **The picture (10).** A file that another program makes in the instant between the last look and the
  save isn't seen. It's only tested that no other path is refused, and that a closed pipe doesn't end
  the command first.

## What's only tested

The physics is tested against cases worked out on paper, and against a second model that takes no steps
(src/model.tests). On made-up toys with pointed rods, whole runs agree with that model as follows:

| What | Within |
|-|-|
| Heights, jumps and bounces | 0.000001 mm |
| The effort at each half degree | 0.01% of the hardest |
| The same, with a rod that's warned of as close to jamming | 7% of the hardest |

Those are for a run's first cycle. A geared-down rod on the very edge of jamming can be further out:
one that was within 0.001% of the limit had its effort understated by 15%.

Where a foot rests, where it binds and how it moves are only tested, on paper and against a model
that searches the outline afresh at each angle (src/foot_model.tests). The program meets every corner
and stretch in turn, and is tested on spikes with no width and on a wall that's 0.000000001 mm too high.

| For a foot | Within |
|-|-|
| How far it's inside its cam, or above its true rest | 0.00000001 mm, and 0.00001 mm |
| Heights, jumps and bounces, on 30 made-up toys | 0.02 mm |
| The hardest effort, on those toys | 0.5% |

That a ledge excuses at most twice its depth is tested at every step of made-up toys. That a figure
over its limit is never printed as within it is tested with limits a hair under the real figures.

Jumps and knocks are tested to be the same wherever a corner falls within a step. The hardest effort
can still move a little, since its 5° average is only taken every half degree. The average with a
knock at its start can miss up to a tenth of the climb that follows, and two knocks that are between
4.5° and 5° apart may or may not be felt together.

Splitting the file into words is only tested, as is reading any line but `gear` and `together`, which
includes `glued`. So are making an outline from a shape, the charts, the messages and the exit codes.
So is all that the report prints, including its list of speeds and its "Set" and "Keep" lines. The
printed rotations are followed through the model, for cams that are geared, backward or flipped.

To run the proofs and the tests, use `stet prove --thorough` and `stet test --thorough --scripts`. Each
module's tests are beside it. The tests of the whole command are in src/main.tests and, by subject, in
src/scenes. The scripts in test/ try the built program on large designs and on outputs that fail.
