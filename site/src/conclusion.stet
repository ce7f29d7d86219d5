// What the report makes of the expedition and the trials together. A trial is the better evidence,
// so it has the headline whenever it shows something.
import ./findings { caveat, headline, most_missed, names }
import ./logbook { Pick }
import ./outcome { outcome_of }
import ./station { Cue }
import ./trial { Trial }

// `marked` has the cues whose cards stand out.
pub data Conclusion { headline: Text, caveat: Text?, marked: List<Cue> }

spec fn is_shown_by(cue: Cue, trials: [Trial]) -> Bool {
  outcome_of(cue, trials) is some(outcome) and outcome.cost >= max(15, outcome.margin)
}

pub fn conclude(picks: [Pick], trials: [Trial]) -> Conclusion {
  spec is_by_trials = any cue: Cue { is_shown_by(cue, trials) }
  claim result.headline.starts_with("Your trials show") == is_by_trials
  claim if is_by_trials {
    result.caveat is none and every cue: Cue { result.marked.has(cue) == is_shown_by(cue, trials) }
  } else {
    result.headline == headline(picks)
      and result.caveat == caveat(picks)
      and result.marked == most_missed(picks)
  }

  marked = Cue.all.filter(cue => outcome_of(cue, trials)?.is_leaned_on() == true)
  if marked.is_empty() {
    Conclusion { headline: headline(picks), caveat: caveat(picks), marked: most_missed(picks) }
  } else {
    Conclusion {
      headline: "Your trials show that you lean on {names(marked)}",
      caveat: none,
      marked,
    }
  }
}
