# Notes

## Open questions about the spec
- **What does "moving together" mean for cams on shafts of different speeds?** We take it to mean
  that they're shifted by the same amount of time, so a cam that turns three times as fast is rotated
  three times as far.
- **Is falling off a ledge a jump?** We say no, since that's what a ledge is for. Nor is the bounce
  that follows. Only height that neither explains counts as a jump.
- **How hard is "hard to turn", and how high is a jump?** The spec gives no numbers. We use 5 newtons
  at the handle and 1 mm, and a design can set its own.

## Rules that must always hold
1. The cycle is exactly the fewest crank turns that bring every shaft back to where it started.
2. The whole cycle is tested, so trouble that only comes on its last turn is still found.
3. A design that jams gets no recommended speed, however short the stretch that jams.
4. I'm never told to use a speed at which a rod jumps or the handle is too hard to turn.
5. Cams that I marked as moving together keep their relative timing in every suggestion.
6. A suggestion really makes the hardest moment easier, and spoils no speed that worked.
7. A rod never sinks into its cam, and never falls faster than gravity pulls it.
