// The page's state for trials.
import storage
import ./chance { new_seed }
import ./compose { Outcrop }
import ./logbook { Pick }
import ./plan { Plan }
import ./saves
import ./station { Cue }
import ./trial_log { TrialLog }

// They're kept apart from the logbook, since a tab that's still running a page from before there
// were trials would drop them when it saved that.
live saved = storage.slot("trials", TrialLog())
pub live log = @saved.value
pub live is_damaged = saves.is_damaged(@saved)

// The trial whose scenes are showing.
pub live under_way = if @log.showing() is some(trial) and not trial.is_finished() {
  some(copy trial)
} else {
  none
}

pub fn take_up(cue: Cue) {
  plan = Plan(new_seed())
  @saved.change(it => it.take_up(cue, plan))
}

pub fn record(outcrop: Outcrop, pick: Pick) { @saved.change(it => it.record(outcrop, pick)) }

pub fn move_on() { @saved.change(it => it.move_on()) }

pub fn open_result(cue: Cue) { @saved.change(it => it.open_result(cue)) }

pub fn close() { @saved.change(it => it.close()) }

pub fn erase() { saves.erase(@saved, "trials", TrialLog()) }
