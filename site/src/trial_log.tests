import json
import ./testing/samples { at_fifth_scene, play_trial, scored }

fn here(log: TrialLog) -> Outcrop {
  trial = log.showing() else panic("no trial is open")
  trial.outcrop(trial.scene)
}

test "only the first pick counts, and only for the scene that's showing" {
  var log = TrialLog()
  log.take_up(:sky, Plan(1))
  first = here(log)
  log.record(log.trials[0].outcrop(1), scored(1))
  log.record(first, scored(2))
  log.record(first, scored(3))
  log.move_on()
  log.move_on()
  log.record(first, scored(4))
  expect log.trials[0].picks == [scored(2)] and log.trials[0].scene == 1
}

test "a late pick from one cue's trial doesn't land in another's" {
  var log = TrialLog()
  log.take_up(:sky, Plan(1))
  stale = here(log)
  log.take_up(:ground, Plan(2))
  log.record(stale, scored(1))
  expect log.trials.map(it => it.picks.size) == [0, 0]
}

test "a cue's unfinished trial is resumed, and only a finished one makes way for another" {
  var log = TrialLog()
  play_trial(edit log, :sky, List.filled(8, i16(90)), List.filled(7, i16(60)))
  log.close()
  paused = copy log.trials
  log.take_up(:sky, Plan(9))
  expect log.trials == paused and log.showing() == paused[0]

  play_trial(edit log, :sky, List.filled(8, i16(90)), List.filled(8, i16(60)))
  expect log.trials.size == 1 and log.unfinished(:sky) is none
  log.take_up(:sky, Plan(9))
  expect log.trials.map(it => it.scene) == [16, 0]
  log.open_result(:sky)
  expect log.showing() == log.trials[0]
}

test "a saved log reads back, unless it breaks the rules" {
  var log = at_fifth_scene(:sky)
  log.take_up(:ground, Plan(2))
  text = json.encode(log)
  expect json.try_decode<TrialLog>(text) == log

  (piece, damage) =
    each((`"open":1`, `"open":2`), (`"ground"`, `"sky"`), (`"scene":4`, `"scene":5`))
  expect text.contains(piece) and json.try_decode<TrialLog>(text.replace(piece, damage)) is none
}
