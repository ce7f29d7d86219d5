// One cue's trial, and the picks that have been made in it.
import json { Json }
import ./compose { Outcrop }
import ./logbook { Pick, is_start_of }
import ./plan { Plan, trial_size }
import ./station { Cue }

// `scene` counts from 0, and is `trial_size` once the trial is finished.
pub type Trial {
  pub readonly cue: Cue,
  pub readonly plan: Plan,
  pub readonly scene: Int = 0,
  pub readonly picks: List<Pick> = [],
}
  // No scene is skipped, and none is answered before it's reached.
  claim 0 <= @scene <= @picks.size <= min(@scene + 1, trial_size)

pub Trial is Json

pub fn Trial.new(cue: Cue, take plan: Plan) -> Trial { Trial { cue, plan } }

pub fn Trial.is_finished(self) -> Bool { @scene == trial_size }

// It's the same trial, with all of the picks that it had.
pub spec fn Trial.continues(self, before: Trial) -> Bool {
  @cue == before.cue
    and @plan == before.plan
    and @scene >= before.scene
    and is_start_of(before.picks, @picks)
}

pub fn Trial.outcrop(self, scene: Int) -> Outcrop {
  require 0 <= scene < trial_size
  claim result.station.has(@cue) == @plan.steps[scene].has_cue
  claim result.weather == @plan.steps[scene].weather

  step = @plan.steps[scene]
  Outcrop { seed: step.seed, station: @cue.station(step.has_cue), weather: step.weather }
}

// The picks that were made with the cue, or without it.
pub fn Trial.side(self, has_cue: Bool) -> List<Pick> {
  claim result
    == range_list(0, @picks.size).filter(i => @plan.steps[i].has_cue == has_cue).map(i => @picks[i])

  var found = List<Pick>()
  for scene, pick in @picks {
    if @plan.steps[scene].has_cue == has_cue { found.push(pick) }
  }

  found
}

pub spec fn Trial.awaits(self, outcrop: Outcrop) -> Bool {
  not @is_finished() and @outcrop(@scene) == outcrop and @picks.get(@scene) is none
}

// A scene takes only its first pick. The caller says which outcrop it was showing, since another
// tab may have moved on, or to another trial.
pub fn Trial.record(edit self, outcrop: Outcrop, pick: Pick) {
  claim @picks == if old @awaits(outcrop) { old @picks + [pick] } else { old @picks }
  claim @scene == old @scene and @continues(old self)

  if @scene == @picks.size and @scene < trial_size and outcrop == @outcrop(@scene) {
    @picks.push(pick)
  }
}

// Goes on to the next scene, if this one has been answered.
pub fn Trial.move_on(edit self) {
  claim @picks == old @picks and @continues(old self)
  claim @scene == old (if @picks.get(@scene) is none { @scene } else { @scene + 1 })

  @scene = @picks.size
}
