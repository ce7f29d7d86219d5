// A trial that's under way.
import ../plan { trial_size }
import ../trial { Trial }
import ../trials
import ./fieldwork { Fieldwork }

pub view TrialScenes(trial: Trial) {
  // The report may have been scrolled a long way down.
  <div on.mount={Window.scroll("html", 0, 0)}>
    // The next scene is traced out of sight while this one is played.
    for scene in trial.scene..min(trial.scene + 2, trial_size) {
      outcrop = trial.outcrop(scene)
      <Fieldwork
        key={outcrop}
        outcrop={outcrop}
        scene={scene}
        scene_count={trial_size}
        finish="See the result"
        pick={trial.picks.get(scene)}
        is_current={scene == trial.scene}
        on.pick={trials.record(outcrop, value)}
        on.next={trials.move_on()}
      />
    }
  </div>
}
