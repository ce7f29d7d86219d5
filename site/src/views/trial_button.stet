import ../plan { trial_size }
import ../station { Cue }
import ../trials

// Starts a trial of `cue`, unless there's one to resume.
pub view TrialButton(cue: Cue, label: Str, ...button) {
  <button on.click={trials.take_up(cue)} ...>
    if trials.log.unfinished(cue) is some(trial) {
      "Resume, {trial.picks.size} of {trial_size} picked"
    } else {
      {label}
    }
  </button>
}
