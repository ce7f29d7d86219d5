// All of the player's trials, which are saved in the browser.
import json { Json }
import ./compose { Outcrop }
import ./logbook { Pick }
import ./plan { Plan }
import ./station { Cue }
import ./trial { Trial }

// `open` is the position of the trial that's showing in place of the report. If that one is
// finished, its cue's result shows.
pub type TrialLog { pub readonly trials: List<Trial> = [], open: Int? = none }
  claim if @open is some(at) { 0 <= at < @trials.size }
  // A cue has at most one unfinished trial.
  claim every cue in Cue.all {
    @trials.count(trial => trial.cue == cue and not trial.is_finished()) <= 1
  }
  // No method changes or drops a trial's pick, or moves it to another cue or side, even one that's
  // added later.
  claim every method {
    (old @trials).size <= @trials.size
      and every at, before in old @trials { @trials[at].continues(before) }
  }

pub TrialLog is Json

pub fn TrialLog.new() -> TrialLog { TrialLog {} }

pub fn TrialLog.showing(self) -> read Trial? { @trials[try @open] }

pub fn TrialLog.unfinished(self, cue: Cue) -> read Trial? { @trials[try @find(cue, false)] }

fn TrialLog.find(self, cue: Cue, is_finished: Bool) -> Int? {
  @trials.find_where(trial => trial.cue == cue and trial.is_finished() == is_finished)
}

// Resumes the cue's unfinished trial, or starts one with `plan` if it has none.
pub fn TrialLog.take_up(edit self, cue: Cue, take plan: Plan) {
  claim @showing() is some(trial) and trial.cue == cue and not trial.is_finished()
  claim @trials
    == if old @unfinished(cue) is none { old @trials + [Trial(cue, old plan)] } else { old @trials }

  if @find(cue, false) is some(at) {
    @open = at
  } else {
    @trials.push(Trial(cue, plan))
    @open = @trials.size - 1
  }
}

pub fn TrialLog.open_result(edit self, cue: Cue) {
  claim @trials == old @trials
  claim if @showing() is some(trial) { trial.cue == cue and trial.is_finished() }

  @open = @find(cue, true)
}

pub fn TrialLog.close(edit self) {
  claim @trials == old @trials and @showing() is none

  @open = none
}

pub fn TrialLog.record(edit self, outcrop: Outcrop, pick: Pick) {
  // A pick goes to the trial that's showing, if that was waiting for it, and to no other.
  claim @trials.size == (old @trials).size and every at, before in old @trials {
    @trials[at].picks
      == if @open == at and before.awaits(outcrop) { before.picks + [pick] } else { before.picks }
  }

  if @open is some(at) { @trials[at].record(outcrop, pick) }
}

pub fn TrialLog.move_on(edit self) {
  if @open is some(at) { @trials[at].move_on() }
}
