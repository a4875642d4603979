# Notes

## Rules that must always hold
1. The cycle is exactly the fewest crank turns that bring every shaft back to where it started, even
   one with no cam.
2. The whole cycle is tested, so trouble that only comes on its last turn is still found. So is
   trouble that a bouncing rod only gets into in a later cycle.
3. A design that jams gets no recommended speed, however short the stretch that jams, and however
   briefly a foot binds.
4. No rod jumps, and the handle isn't too hard to turn, at any tested speed up to the recommended one.
   Every speed that the report's last line names was tested, and had no trouble.
5. Cams that I marked as moving together keep their relative timing in every suggestion.
6. A suggestion really makes the hardest moment easier, spoils no speed that worked, and keeps half of
   its gain with any one cam on its "Set" lines a degree out. Each slips alone, even if it's in a group.
7. A rod never sinks into its cam, and never falls faster than gravity pulls it. No part of a foot
   goes into its cam, however thin a spike is.
8. A ledge never excuses more than twice its own depth.
9. A jump or an effort that's over my limit is never printed as within it. Figures are rounded to the
   nearest, and up where this rule needs it. That includes the top of an effort chart, in the picture too.
10. No suggestion ever changes a glued cam's rotation, or has a "Set" or "Keep" line for it.
11. Glue changes nothing but the section on spreading out the lifts.
12. A picture never replaces a file unless I called it `.svg`.
13. No foot passes through its guide. A foot's reach is measured at rest on its cam, so a jump or a
    bounce doesn't count toward it.

## Other rules that a user would notice
The design file:
- Lines for the whole design go above the first cam, apart from `gear` and `together`. A shaft has to
  be driven before it drives another. `together` lines that share a cam make one group.
- Numbers have wide ranges, and a refusal names the range. A cycle may be as long as 64 bits can count,
  and one that will be slow to test is announced first.

Jumps and bounces:
- Rods start at rest, early enough for the slowest cam to make one turn before the cycle is measured.
- A rod that can't keep up with a fall that isn't a ledge is jumping. The bounce that follows a ledge's
  drop isn't a jump.
- A rod that would rebound at under 30 mm a second stays on its cam.
- The report lists the speeds at which a rod didn't end the first cycle as it began it, and the charts
  show that first cycle. A rod that never settles is warned of, and can still get a speed if the turns
  that were tested show no trouble.

Jams:
- A rod that jams is lifted out, and the others are still tested. The design gets no suggestions.
- A rod that would jam with a quarter more friction gets a warning, which doesn't cost it a speed.
- A foot that binds on a wall, or on its top corner, gets the advice for a wall. A wall whose top
  comes just level with a plate slips under it.
- A foot's jam runs on for as long as it binds, even if it bridges a hollow meanwhile. Jams that are
  within a degree of each other on the outline make one. One that crosses 0° is listed as two.

Effort:
- Effort includes knocks and what the gears' teeth lose. That loss is counted for each cam by itself,
  so it's overstated where one cam helps another on its shaft.
- A handle that pulls ahead isn't hard to turn. The chart shows it below 0, and it costs no speed.

Suggestions:
- Suggestions are for the recommended speed, or else the slowest.
- There are at most two: the best move of one cam or group, and the best move of them all. Each has to
  lower the hardest effort by 3% more than what came before. They're alternatives, and each gives the
  rotation of every cam that either one moves.
- The move that the estimate picks is Suggestion 1 if it's sound, saves that 3%, and is within 5% of the
  best one.
- "Left as glued" and "Every cam is glued" go by the `glued` lines alone, in the file's order. A loose
  cam that's held by its `together` line doesn't count as glued. The first is there even if no rotation
  is found, and the second replaces it and ends the section.

The report and the picture:
- Every rod with a foot is listed with its travel, in the file's order, even if it jams.
- The picture draws a cam smaller if its foot wouldn't otherwise fit.
- If the report and the picture both fail, the exit code is the picture's. A picture's path that can't
  even be looked up is a mistake in the options, so it gives 2, after the report. So does a file that
  appears there during the test, if the picture may not replace it.
