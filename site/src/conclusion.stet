// What the report makes of the expedition and the trials together. A trial is the better evidence,
// so it has the headline whenever it shows something, and has the last word on its own cue.
import ./findings { caveat, headline, leaned_most_on, most_missed, names }
import ./logbook { Pick }
import ./outcome { outcome_of }
import ./station { Cue }
import ./trial { Trial }

// `marked` has the cues whose cards stand out.
pub data Conclusion { headline: Text, caveat: Text?, marked: List<Cue> }

spec fn is_shown_by(cue: Cue, trials: [Trial]) -> Bool {
  outcome_of(cue, trials) is some(outcome) and outcome.cost >= max(15, outcome.margin)
}

spec fn has_finished_trial(cue: Cue, trials: [Trial]) -> Bool {
  any trial in trials { trial.cue == cue and trial.is_finished() }
}

pub fn conclude(picks: [Pick], trials: [Trial]) -> Conclusion {
  spec is_by_trials = any cue: Cue { is_shown_by(cue, trials) }
  claim result.headline.starts_with("Your trials show") == is_by_trials
  claim every cue: Cue {
    result.marked.has(cue)
      == if is_by_trials {
        is_shown_by(cue, trials)
      } else {
        most_missed(picks).has(cue) and not has_finished_trial(cue, trials)
      }
  }

  claim if is_by_trials {
    result.caveat is none
  } else if most_missed(picks).is_empty() {
    result.headline == headline(picks) and result.caveat == caveat(picks)
  } else if result.marked.is_empty() {
    result.headline == "Your trials haven't confirmed that you lean on {names(most_missed(picks))}"
      and result.caveat is none
  } else {
    result.headline == "You leaned most on {names(result.marked)}" and result.caveat is none
  }

  // No card is ever marked above a trial's result that doesn't bear it out.
  claim every cue in result.marked {
    if outcome_of(cue, trials) is some(outcome) { outcome.is_leaned_on() }
  }

  shown = Cue.all.filter(cue => outcome_of(cue, trials)?.is_leaned_on() == true)
  if not shown.is_empty() {
    return Conclusion {
      headline: "Your trials show that you lean on {names(shown)}",
      caveat: none,
      marked: shown,
    }
  }

  missed = most_missed(picks)
  untried = missed.filter(cue => not trials.any(it => it.cue == cue and it.is_finished()))
  if untried == missed {
    Conclusion { headline: headline(picks), caveat: caveat(picks), marked: missed }
  } else if untried.is_empty() {
    Conclusion {
      headline: "Your trials haven't confirmed that you lean on {names(missed)}",
      caveat: none,
      marked: [],
    }
  } else {
    Conclusion { headline: leaned_most_on(untried), caveat: none, marked: untried }
  }
}
