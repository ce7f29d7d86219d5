// What the report makes of the expedition and the trials together. A trial is the better evidence,
// so it has the headline whenever it shows something, and has the last word on its own cue.
import ./findings { caveat, headline, headline_naming, leaned_on }
import ./logbook { Pick }
import ./outcome { outcome_of }
import ./station { Cue, cues_in_words }
import ./trial { Trial }

// `marked` has the cues whose cards stand out.
pub data Conclusion { headline: Text, caveat: Text?, marked: List<Cue> }

spec fn is_shown_by(cue: Cue, trials: [Trial]) -> Bool {
  outcome_of(cue, trials) is some(outcome) and outcome.cost >= max(15, outcome.margin)
}

spec fn has_finished_trial(cue: Cue, trials: [Trial]) -> Bool {
  any trial in trials { trial.cue == cue and trial.is_finished() }
}

pub fn conclude(picks: [Pick], trials: [Trial]) -> Conclusion {
  spec is_by_trials = any cue: Cue { is_shown_by(cue, trials) }
  claim result.headline.starts_with("Your trials show") == is_by_trials
  claim every cue: Cue {
    result.marked.has(cue)
      == if is_by_trials {
        is_shown_by(cue, trials)
      } else {
        leaned_on(picks).has(cue) and not has_finished_trial(cue, trials)
      }
  }

  claim if is_by_trials {
    result.caveat is none
  } else if leaned_on(picks).is_empty() {
    result.headline == headline(picks) and result.caveat == caveat(picks)
  } else if result.marked.is_empty() {
    result.headline
        == "Your trials haven't confirmed that you lean on {cues_in_words(leaned_on(picks))}"
      and result.caveat is none
  } else {
    result.headline == "You leaned most on {cues_in_words(result.marked)}" and result.caveat is none
  }

  // No card is ever marked above a trial's result that doesn't bear it out.
  claim every cue in result.marked {
    if outcome_of(cue, trials) is some(outcome) { outcome.is_leaned_on() }
  }

  shown = Cue.all.filter(cue => outcome_of(cue, trials)?.is_leaned_on() == true)
  prove shown.is_empty() == not is_by_trials
  if not shown.is_empty() {
    return Conclusion {
      headline: "Your trials show that you lean on {cues_in_words(shown)}",
      caveat: none,
      marked: shown,
    }
  }

  found = leaned_on(picks)
  if found.is_empty() {
    return Conclusion { headline: headline(picks), caveat: caveat(picks), marked: [] }
  }

  // No trial shows a lean, so any that's finished overrules what the expedition found of its cue.
  standing = found.filter(cue => not trials.any(it => it.cue == cue and it.is_finished()))
  if standing.is_empty() {
    Conclusion {
      headline: "Your trials haven't confirmed that you lean on {cues_in_words(found)}",
      caveat: none,
      marked: [],
    }
  } else {
    Conclusion { headline: headline_naming(standing), caveat: none, marked: standing }
  }
}
