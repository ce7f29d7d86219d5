// What the page says of finished trials.
import test_tabs { BrowserTab, css, wait }
import ../playing {
  clear_with, clear_without, eight, ground_with, ground_without, open_with_trials, pick_and_watch,
  play_trial, saved_trials,
}
import ../trial_log { TrialLog }

with test_tabs

fn after_one(cue: Cue, with_it: [i16], without_it: [i16]) -> TrialLog {
  var log = TrialLog()
  play_trial(edit log, cue, with_it, without_it)
  log
}

// Plays all but the last scene, whichever side that's on.
fn at_last_scene(take before: TrialLog, cue: Cue, with_it: [i16], without_it: [i16]) -> TrialLog {
  var log = before
  play_trial(edit log, cue, with_it[..7], without_it[..7])
  if log.unfinished(cue)?.plan.steps[15].has_cue == true {
    play_trial(edit log, cue, with_it[..7], without_it)
  } else {
    play_trial(edit log, cue, with_it, without_it[..7])
  }

  log
}

fn expect_result(tab: BrowserTab, headline: Str, figures: Str) {
  expect tab.texts(css(".eyebrow")) == ["Trial result"]
  expect tab.texts(css("h2")) == [headline] and tab.texts(css(".figures")) == [figures]
}

test "a result has a row with the cue and a row without it, and survives a reload" {
  tab = open_with_trials(after_one(:highlights, clear_with, clear_without))
  if each(false, true) { tab.reload() }
  expect_result(tab, "You lean on the highlights", "Lost 30 points, give or take 11")
  expect tab.texts(css(".summary")) == ["This counts 1 finished trial, with 8 picks on each side."]
  expect tab.texts(css(".station h3")) == ["With the highlights", "Without the highlights"]
  expect tab.texts(css(".station small")) == ["On foot", "Dust flats"]
  expect tab.texts(css(".station strong")) == ["90%", "60%"] and tab.count(css(".pick")) == 16
  expect tab.texts(css("main button")) == ["Test it again", "Back to report"]
  tab.click("Back to report")
  expect tab.is_visible("Field report")
}

test "a second trial is counted with the first" {
  var log = after_one(:ground, ground_with, ground_without)
  play_trial(edit log, :ground, ground_with, ground_without)
  tab = open_with_trials(log)
  expect_result(tab, "You lean on the ground", "Lost 20 points, give or take 14")
  expect tab.texts(css(".summary"))
    == ["This counts 2 finished trials, with 16 picks on each side."]
  expect tab.count(css(".pick")) == 32
}

test "the keyboard alone finishes a trial, tests again with new heaps, and goes back" {
  set_time_limit(120s)
  tab = open_with_trials(at_last_scene(TrialLog(), :sky, eight(100), eight(0)))
  expect tab.has_text(css(".eyebrow"), "Scene 16 of 16")
  tab.press("tab")
  tab.press("enter")
  wait(6s)
  expect tab.is_focused("See the result")
  tab.press("enter")
  expect tab.texts(css("h2")) == ["You lean on the sky"] and tab.is_focused(css("h2"))

  tab.press("tab")
  tab.press("enter")
  wait(1s)
  expect tab.has_text(css(".eyebrow"), "Scene 1 of 16")
  steps = saved_trials(tab).trials.flat_map(trial => trial.plan.steps)
  expect Set.of(steps.map(step => step.seed)).size == 32

  for _ in 0..3 { tab.press("shift+tab") }
  tab.press("enter")
  expect tab.is_visible("Resume, 0 of 16 picked") and tab.is_focused(css("h2"))
}

test "a trial that's paused in its last reveal is finished by resuming it" {
  set_time_limit(120s)
  tab = open_with_trials(at_last_scene(TrialLog(), :sky, eight(100), eight(0)))
  pick_and_watch(tab, 1)
  tab.click("Back to report")
  tab.click("Resume, 16 of 16 picked")
  wait(7s)
  tab.click("See the result")
  expect tab.texts(css("h2")) == ["You lean on the sky"]
}
