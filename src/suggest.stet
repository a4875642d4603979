// Decides which rotations to suggest. Three files share that job:
// - estimate.stet quickly guesses the best move of one cam or group, and the best move of them all.
// - sweep.stet ranks every move of one cam or group by its real effort. That's only done in a short
//   cycle, to see if any beats the first guess.
// - This file trusts neither. It offers a move only once full runs have borne it out, at every
//   speed and with each cam that it moves a degree out.
import parallel
import ./design { Degrees, Design, Speed }
import ./history
import ./rig { Rig }
import ./estimate
import ./sweep
import ./timing { Retiming }
import ./trial { Run }
import ./verdict { Verdict }
import ./view { first_turn }

// Nobody would reglue a cam unless the hardest effort fell below this share of what it was.
const worthwhile = 0.97

// In a cycle of up to this many turns, every move of one cam or group is tried.
const longest_swept_cycle = 12

// A move that's at most this many times as hard as the best one will do.
const near_enough = 1.05

// `effort` is the hardest at the speed of the original design's main run.
pub data Suggestion { retiming: Retiming, outcome: Verdict, effort: F64 }

// What the user is promised, in terms of the steps that the rods took before and after. This must
// not call `is_improvement`, `hardest_before` or `works`, which decide what's offered.
pub spec fn Suggestion.keeps_promise(self, design: Design, before: Verdict) -> Bool {
  (moved, after) = (@retiming.design, @outcome)
  timing.keeps_timing(design, @retiming)
    and timing.only_rotates(design, moved)
    and timing.leaves_glued_cams(design, moved)
    and after.is_true_to(moved)
    and after.runs.size == before.runs.size
    and every i, run in after.runs {
      verdict.has_all_rods(run, moved)
        and (verdict.had_trouble(before.runs[i], design) or not verdict.had_trouble(run, moved))
        and if run.speed == (before.recommended else design.speeds[0]) {
          is_eased(before.runs[i], run, @effort)
        }
    }
}

// The hardest moment is now `effort`, and some moment used to be harder.
spec fn is_eased(before: Run, after: Run, effort: F64) -> Bool {
  (every tick in 0..after.ticks { history.felt(after.histories(), tick) <= effort })
    and (any tick in 0..after.ticks { history.felt(after.histories(), tick) == effort })
    and any tick in 0..before.ticks { history.felt(before.histories(), tick) > effort }
}

// A move keeps half of its gain when any one cam that it moves is a degree out, either way.
spec fn survives_the_glue(rig: Rig, before: Verdict, moved: Design, effort: F64) -> Bool {
  main = before.main_index()
  every i in 0..rig.design.cams.size {
    every error in -1..=1 {
      if error != 0 and moved.cams[i].rotation != rig.design.cams[i].rotation {
        hardest_at(rig.rotated(timing.slipped(moved, i, error)), rig.design.speeds[main])
          <= (hardest_before(before) + effort) / 2.0
      }
    }
  }
}

spec fn Suggestion.is_sound(self, rig: Rig, before: Verdict) -> Bool {
  @keeps_promise(rig.design, before)
    and is_improvement(rig.design, before, self)
    and survives_the_glue(rig, before, @retiming.design, @effort)
}

// Each one is easier to turn than the one before. No rotation frees a jam, so a design that jams
// gets none.
pub fn suggestions(rig: Rig, outcome: Verdict) -> List<Suggestion> {
  proved require outcome.is_true_to(rig.design)
  claim every offer in result { offer.keeps_promise(rig.design, outcome) }
  claim if outcome.jams { result.is_empty() }
  claim every offer in result { is_improvement(rig.design, outcome, offer) }
  claim every offer in result {
    survives_the_glue(rig, outcome, offer.retiming.design, offer.effort)
  }

  if outcome.jams { return [] }

  // Moving every cam together only shifts the cycle's start, which can seem to calm a bouncing rod.
  if rig.design.cams.all(cam => cam.group == rig.design.cams[0].group) { return [] }

  [single, all] = estimate.proposals(rig.design, outcome.main_run())
  var offers = List<Suggestion>(), to_beat = hardest_before(outcome)
  if first_suggestion(rig, outcome, single, to_beat * worthwhile) is some(offer) {
    to_beat = offer.effort
    offers.push(offer)
  }

  if all != single and try_guess(rig, outcome, all, to_beat * worthwhile) is some(offer) {
    offers.push(offer)
  }

  offers
}

// The estimate's guess also evens out the lesser lifts, so it stands unless it's beaten clearly.
fn first_suggestion(rig: Rig, outcome: Verdict, guess: [Degrees], limit: F64) -> Suggestion? {
  proved require outcome.is_true_to(rig.design), not outcome.jams
  claim if result is some(offer) { offer.is_sound(rig, outcome) }

  var best = try_guess(rig, outcome, guess, limit)
  if rig.design.cycle > longest_swept_cycle { return best }

  var to_beat = if best is some(offer) { offer.effort / near_enough } else { limit }
  for move in sweep.moves_under(rig, outcome.main_run(), to_beat) {
    if move.least_effort >= to_beat { break }
    offer = try_swept_move(rig, outcome, move.notches(rig.design), to_beat) else continue
    to_beat = offer.effort / near_enough
    best = offer
  }

  best
}

// The margin takes two runs for each cam that's moved, so it's left until last.
fn try_guess(rig: Rig, outcome: Verdict, notches: [Degrees], to_beat: F64) -> Suggestion? {
  proved require outcome.is_true_to(rig.design), not outcome.jams
  claim if result is some(offer) { offer.is_sound(rig, outcome) }

  if notches.all(notch => notch == 0) { return none }
  offer = try retest(rig, outcome, timing.retime(rig.design, notches), to_beat)
  if has_margin(rig, outcome, offer.retiming.design, offer.effort) { offer } else { none }
}

// Many moves may fail at the main speed alone, which is much quicker to try than every speed.
fn try_swept_move(rig: Rig, outcome: Verdict, notches: [Degrees], to_beat: F64) -> Suggestion? {
  proved require outcome.is_true_to(rig.design), not outcome.jams
  claim if result is some(offer) { offer.is_sound(rig, outcome) }

  retiming = timing.retime(rig.design, notches)
  effort = hardest_at(rig.rotated(retiming.design), rig.design.speeds[outcome.main_index()])
  if effort >= to_beat or not has_margin(rig, outcome, retiming.design, effort) { return none }
  retest(rig, outcome, retiming, to_beat)
}

// Runs a move at every speed. It passes if it's an improvement, with an effort under `to_beat`.
fn retest(rig: Rig, outcome: Verdict, take retiming: Retiming, to_beat: F64) -> Suggestion? {
  proved require outcome.is_true_to(rig.design), not outcome.jams
  proved require timing.keeps_timing(rig.design, retiming)
  proved require timing.only_rotates(rig.design, retiming.design)
  proved require timing.leaves_glued_cams(rig.design, retiming.design)
  claim if result is some(offer) {
    offer.keeps_promise(rig.design, outcome) and is_improvement(rig.design, outcome, offer)
  }

  // So a margin that was checked beforehand needn't be checked again.
  claim if result is some(offer) {
    identical(offer.retiming, old retiming)
      and identical(
        offer.effort,
        hardest_at(rig.rotated((old retiming).design), rig.design.speeds[outcome.main_index()]),
      )
  }

  main = outcome.main_index()
  retested = verdict.judge(rig.rotated(retiming.design), first_turn)
  effort = retested.runs[main].hardest().effort
  offer = Suggestion { retiming, outcome: retested, effort }
  if not (is_improvement(rig.design, outcome, offer) and offer.effort < to_beat) { return none }

  prove every i in 0..outcome.runs.size {
    verdict.works(outcome.runs[i], rig.design)
        == not verdict.had_trouble(outcome.runs[i], rig.design)
      and verdict.works(offer.outcome.runs[i], rig.design)
        == not verdict.had_trouble(offer.outcome.runs[i], offer.retiming.design)
  } by {
    verdict.works_unless_troubled(outcome.runs[i], rig.design)
  }

  // No speed that worked is spoiled.
  prove every i, run in offer.outcome.runs {
    verdict.had_trouble(outcome.runs[i], rig.design)
      or not verdict.had_trouble(run, offer.retiming.design)
  }

  prove not offer.outcome.jams
  prove every run in offer.outcome.runs { verdict.has_all_rods(run, offer.retiming.design) }
  prove is_eased(outcome.runs[main], offer.outcome.runs[main], offer.effort)
  prove every i, run in offer.outcome.runs {
    if run.speed == (outcome.recommended else rig.design.speeds[0]) {
      i == main and is_eased(outcome.runs[i], run, offer.effort)
    }
  }

  offer
}

// The effort that suggestions have to lower.
fn hardest_before(outcome: Verdict) -> F64 { outcome.main_run().hardest().effort }

fn hardest_at(rig: Rig, speed: Speed) -> F64 { trial.run(rig, speed, first_turn).hardest().effort }

// The hardest moment is easier, and every speed that worked still does.
fn is_improvement(design: Design, before: Verdict, offer: Suggestion) -> Bool {
  offer.effort < hardest_before(before) and every i in 0..before.runs.size {
    verdict.works(offer.outcome.runs[i], design) or not verdict.works(before.runs[i], design)
  }
}

// Nobody glues a cam exactly, so half of the gain has to be left when one is a degree out.
fn has_margin(rig: Rig, before: Verdict, moved: Design, effort: F64) -> Bool {
  proved require timing.only_rotates(rig.design, moved)
  claim if result { survives_the_glue(rig, before, moved, effort) }

  main = before.main_index()
  halfway = (hardest_before(before) + effort) / 2.0
  for error in [-1, 1] {
    kept = parallel.filled_by(rig.design.cams.size, i => {
      moved.cams[i].rotation == rig.design.cams[i].rotation
        or hardest_at(rig.rotated(timing.slipped(moved, i, error)), rig.design.speeds[main])
          <= halfway
    })

    if kept.has(false) { return false }
  }

  true
}
