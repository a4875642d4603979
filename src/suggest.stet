// Tests the rotations that the search proposes over the whole cycle, and keeps those that help.
import ./design { Design }
import ./search
import ./timing { Retiming }
import ./trial { Turns }
import ./verdict { Verdict }

// Nobody would reglue a cam unless the hardest effort fell below this share of what it was.
const worthwhile = 0.97

// `effort` is the hardest at the speed of the original design's main run.
pub data Suggestion { retiming: Retiming, outcome: Verdict, effort: F64 }

// Each one is easier to turn than the one before. No rotation frees a jam, so a design that jams
// gets none.
pub fn suggestions(design: Design, outcome: Verdict) -> List<Suggestion> {
  claim every offer in result { timing.keeps_timing(design, offer.retiming) }
  claim every offer in result { is_improvement(design, outcome, offer) }

  if outcome.jams { return [] }
  main = outcome.main_index()
  var offers = List<Suggestion>(), to_beat = hardest(outcome, main)
  var proposals =
    search.proposals(design, outcome.runs[main]).filter(notches => notches.any(n => n != 0))
  proposals.dedup()
  for notches in proposals {
    retiming = timing.retime(design, notches)
    retested = verdict.judge(retiming.design, Turns { first: 1, last: 1 })
    offer = Suggestion { retiming, outcome: retested, effort: hardest(retested, main) }
    if is_improvement(design, outcome, offer) and offer.effort < to_beat * worthwhile {
      to_beat = offer.effort
      offers.push(offer)
    }
  }

  offers
}

pub fn hardest(outcome: Verdict, index: Int) -> F64 {
  outcome.runs[index].peak?.effort else panic("only a jam leaves a run with no rods")
}

// The hardest moment is easier, and every speed that worked still does.
fn is_improvement(design: Design, before: Verdict, offer: Suggestion) -> Bool {
  offer.effort < hardest(before, before.main_index()) and every i in 0..before.runs.size {
    verdict.works(offer.outcome.runs[i], design) or not verdict.works(before.runs[i], design)
  }
}
