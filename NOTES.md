# Notes

## Open questions about the spec
- Should a jump count toward a foot's reach? The ticket for guides measures it from the cam's highest
  point, so rule 14 is kept for a foot that's on its cam. The usual guide may be just 1 mm above that,
  and a rod that jumps or bounces higher isn't stopped by it. README.md says to allow for that.
- Should a lone cam, or a toy that's all one group, ever be rotated? That only shifts the cycle's start,
  but a rod that never settles can make it look over 10% easier, which the ticket for the search would
  have offered. That would break rule 6, so such a toy gets no suggestion.

## Rules that must always hold
1. The cycle is exactly the fewest crank turns that bring every shaft back to where it started.
2. The whole cycle is tested, so trouble that only comes on its last turn is still found. So is
   trouble that a bouncing rod only gets into in a later cycle.
3. A design that jams gets no recommended speed, however short the stretch that jams, and however
   briefly a foot binds.
4. No rod jumps, and the handle isn't too hard to turn, at any tested speed up to the recommended one.
   Every speed that the report's last line names was tested, and had no trouble.
5. Cams that I marked as moving together keep their relative timing in every suggestion.
6. A suggestion really makes the hardest moment easier, and spoils no speed that worked.
7. A rod never sinks into its cam, and never falls faster than gravity pulls it. No part of a foot
   goes into its cam, however thin a spike is.
8. A ledge never excuses more than twice its own depth.
9. A jump or an effort that's over my limit is never printed as within it.
10. A design with no `foot` line gets the report and the picture of pointed rods, and feet cost it no time.
11. No suggestion ever changes a glued cam's rotation, or has a "Set" or "Keep" line for it.
12. Glue changes nothing but the section on spreading out the lifts, and a design with no `glued` line
    gets no word about glue.
13. A picture never replaces a file unless I called it `.svg`.
14. No foot passes through its guide.
15. Every suggestion keeps half of its gain with any one of its cams a degree out.

## Other rules that a user would notice
- The recommended speed is the fastest tested one that works, if every slower one works too.
- Unless a design sets its own limits, they're 5 newtons at the handle and jumps of 1 mm.
- The cycle counts every shaft, even one with no cam.
- Cams that move together are shifted by the same amount of time, so one that turns three times as
  fast is rotated three times as far.
- A fall that's steeper than 60° at its top is a ledge. A rod that can't keep up with a gentler one is jumping.
- A ledge's drop isn't a jump, and nor is the bounce that follows.
  README.md says how much of the slope after a ledge is excused too.
- A foot that binds on a wall, or on its top corner, gets the advice for a wall. A wall whose top
  comes just level with a plate slips under it.
- A foot's jam runs on for as long as it binds, even if it bridges a hollow meanwhile. Jams that are
  within a degree of each other on the outline make one. One that crosses 0° is listed as two.
- Every rod with a foot is listed with its travel, in the file's order, even if it jams.
- The picture draws a cam smaller if its foot wouldn't otherwise fit.
- A rod that would rebound at under 30 mm a second stays on its cam.
- Rods start at rest, early enough for the slowest cam to make one turn before the cycle is measured.
- The cycle is tested again until each rod ends it just as it began it, or that rod's cam has made
  1,000 turns. The report lists the speeds that needed this, and the charts show the first cycle.
- A rod that never settles is warned of, and can still get a speed if those turns show no trouble.
- A rod that jams is lifted out, and the others are still tested. The design gets no suggestions.
- A rod that would jam with a quarter more friction gets a warning, which doesn't cost it a speed.
- Effort is averaged over 5° of the crank, and includes knocks and what the gears' teeth lose. That
  loss is counted for each cam by itself, so it's overstated where one cam helps another on its shaft.
- That average is taken every half degree, and not at every instant. README.md says what it can miss.
- A handle that pulls ahead isn't hard to turn. The chart shows it below 0, and it costs no speed.
- The terminal's charts and the suggestions are for the recommended speed, or else the slowest.
  Charts show the first 12 turns unless `--turns` names others.
- Figures are rounded to the nearest. But a jump or an effort that's over its limit is rounded up if
  it would otherwise show as within it. So is the top of an effort chart, in the picture too.
- There are at most two suggestions: the best move of one cam or group, and the best move of them all.
  Each has to lower the hardest effort by 3% more than what came before. They're alternatives, and
  each gives the rotation of every cam that either one moves.
- The move that the estimate picks is Suggestion 1 if it's sound, saves that 3%, and is within 5% of the
  best one.
- The cams that may be a degree out are those on a suggestion's "Set" lines, and each slips alone even
  if it's in a group. Both suggestions measure their gain from the design as it stands.
- "Left as glued" and "Every cam is glued" go by the `glued` lines alone, in the file's order. A loose
  cam that's held by its `together` line doesn't count as glued. The first is there even if no rotation
  is found, and the second replaces it and ends the section.
- If the report and the picture both fail, the exit code is the picture's. A picture's path that can't
  even be looked up is a mistake in the options, so it gives 2, after the report. So does a file that
  appears there during the test, if the picture may not replace it.
- Lines for the whole design go above the first cam, apart from `gear` and `together`. A shaft has to
  be driven before it drives another. `together` lines that share a cam make one group.
- Numbers have wide ranges, and a refusal names the range. A cycle may be as long as 64 bits can count,
  and one that will be slow to test is announced first.
