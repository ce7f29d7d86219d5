// Playing a trial on the page, and what's saved of it.
import json
import test_tabs { BrowserTab, css, role, wait }
import ./compose { compose }
import ./darkroom
import ./outline { Outline }
import ./testing/playing {
  open_page, open_with, open_with_text, open_with_trials, pick_and_watch, replace_logbook,
  saved_logbook, saved_trials,
}
import ./testing/samples { at_fifth_scene, at_last_scene, book_with, eight, mixed_scores, play_on }

with test_tabs

fn buttons(tab: BrowserTab) -> List<Text> { tab.texts(css(".lessons button")) }

fn click_and_wait(tab: BrowserTab, target: Str) {
  tab.click(target)
  wait(1s)
}

test "each card starts a trial of its own cue" {
  set_time_limit(120s)
  tab = open_with(book_with(mixed_scores))
  labels: List<Text> = [
    "Test the equipment",
    "Test the highlights",
    "Test the sky",
    "Test the ground",
  ]
  expect buttons(tab) == labels
  cue = Cue.all[each(0..4)]
  click_and_wait(tab, labels[Int(cue)])
  expect tab.texts(css(".trail .name")) == [labels[Int(cue)].replace("Test", "Trial of")]
  expect tab.has_text(css(".eyebrow"), "Scene 1 of 16") and tab.count(css(".target")) == 12
  expect saved_trials(tab).trials.map(it => it.cue) == [cue]
}

test "a trial's scene is its plan's own, and the canyon's sky isn't named until the pick" {
  set_time_limit(120s)
  stored = at_fifth_scene(:sky)
  tab = open_with_trials(stored)

  // A round's first two scenes are on opposite sides.
  for scene in [4, 5] {
    outcrop = stored.trials[0].outcrop(scene)
    draft = compose(outcrop, darkroom.width, darkroom.height).draft
    (station, sky) = if stored.trials[0].plan.steps[scene].has_cue {
      ("Dust flats", outcrop.weather.title)
    } else {
      ("The canyon", "Unknown sky")
    }

    expect tab.texts(css(".panel h3")) == [station] and tab.count(css(".trail .swatch")) == scene
    expect tab.texts(css(".eyebrow")) == ["Scene {scene + 1} of 16 · {sky}"]
    expect tab.attribute("Stone 1", "points")
      == Outline.around(draft.plate, 0).corners.map(it => "{it.x},{it.y}").join(" ")

    pick_and_watch(tab, draft.answer + 1)
    expect tab.texts(css(".eyebrow")) == ["Scene {scene + 1} of 16 · {outcrop.weather.title}"]
    expect tab.texts(css("h2")) == ["That's the gray one"]
    expect saved_trials(tab).trials[0].picks[scene].correction == 100
    click_and_wait(tab, "Next scene")
  }

  expect tab.stored(:local, "logbook") == json.encode(book_with(mixed_scores))
}

test "a trial that's paused in a reveal outlasts another trial, an expedition and a reload" {
  set_time_limit(120s)
  tab = open_with_trials(at_fifth_scene(:equipment))
  fifth = tab.attribute("Stone 3", "points")
  click_and_wait(tab, "Stone 3")
  tab.click("Back to report")
  expect buttons(tab)[0] == "Resume, 5 of 16 picked"
  tab.click("Test the sky")
  tab.click("Back to report")
  tab.click("Set out again")
  expect tab.has_text(css(".eyebrow"), "Scene 1 of 15")

  var book = saved_logbook(tab)
  play_on(edit book, List.filled(14, i16(0)))
  replace_logbook(tab, book)
  pick_and_watch(tab, 1)
  tab.click("See your field report")
  expect buttons(tab) == [
    "Resume, 5 of 16 picked",
    "Test the highlights",
    "Resume, 0 of 16 picked",
    "Test the ground",
  ]

  tab.click("Resume, 5 of 16 picked")
  wait(7s)
  expect tab.has_text(css(".eyebrow"), "Scene 5 of 16") and tab.count(css(".target")) == 0
  expect tab.attribute(css(".picked"), "points") == fifth
  click_and_wait(tab, "Next scene")
  sixth = tab.attribute("Stone 3", "points")
  tab.reload()
  wait(1s)
  expect tab.has_text(css(".eyebrow"), "Scene 6 of 16")
  expect tab.attribute("Stone 3", "points") == sixth and sixth != fifth
}

test "the keyboard alone finishes a trial, tests again with new heaps, and goes back" {
  set_time_limit(120s)
  tab = open_with_trials(at_last_scene(TrialLog(), :sky, eight(100), eight(0)))
  expect tab.has_text(css(".eyebrow"), "Scene 16 of 16")
  tab.press("tab")
  tab.press("enter")
  wait(6s)
  expect tab.is_focused("See the result")
  tab.press("enter")
  expect tab.texts(css("h2")) == ["You lean on the sky"] and tab.is_focused(css("h2"))

  tab.press("tab")
  tab.press("enter")
  wait(1s)
  expect tab.has_text(css(".eyebrow"), "Scene 1 of 16")
  steps = saved_trials(tab).trials.flat_map(trial => trial.plan.steps)
  expect Set.of(steps.map(step => step.seed)).size == 32

  for _ in 0..3 { tab.press("shift+tab") }
  tab.press("enter")
  expect tab.is_visible("Resume, 0 of 16 picked") and tab.is_focused(css("h2"))
}

test "a trial that's paused in its last reveal is finished by resuming it" {
  set_time_limit(120s)
  tab = open_with_trials(at_last_scene(TrialLog(), :sky, eight(100), eight(0)))
  pick_and_watch(tab, 1)
  tab.click("Back to report")
  tab.click("Resume, 16 of 16 picked")
  wait(7s)
  tab.click("See the result")
  expect tab.texts(css("h2")) == ["You lean on the sky"]
}

test "two tabs share a trial, and its scene takes one pick between them" {
  set_time_limit(120s)
  first = open_with_trials(at_fifth_scene(:equipment))
  second = open_page()
  expect second.is_visible("Stone 5")
  pick_and_watch(first, 2)
  expect not second.is_visible("Stone 5")
  expect second.texts(css(".score strong")) == first.texts(css(".score strong"))
  second.click("Back to report")
  expect first.is_visible("Resume, 5 of 16 picked")
}

test "a tab that hasn't heard of another's move can't pick over it" {
  set_time_limit(120s)
  var stored = at_fifth_scene(:equipment)
  tab = open_with_trials(stored)
  (has_moved_on, has_switched) = each((false, false), (true, false), (false, true))
  if has_switched {
    stored.take_up(:sky, Plan(1))
  } else {
    stored.record(stored.trials[0].outcrop(4), stored.trials[0].picks[0])
  }

  if has_moved_on { stored.move_on() }
  tab.store(:local, "trials", json.encode(stored), is_heard: false)
  tab.click("Stone 5")
  expect saved_trials(tab) == stored
}

test "damaged trials are owned up to, a copy is kept, and the report is unharmed" {
  set_time_limit(120s)
  tab = open_with_text(json.encode(book_with(mixed_scores)), trials: "damaged")
  expect tab.texts(role(:alert)) == ["Your saved trials couldn't be read."]
  expect tab.has_text(css(".summary"), "You found 3 of 15 gray stones.")
  tab.click("Test the sky")
  tab.click("Back to report")
  expect tab.texts(role(:alert)).is_empty() and tab.stored(:local, "trials.unread") == "damaged"
}

test "a damaged logbook begins a new expedition, and leaves the trials alone" {
  set_time_limit(120s)
  tab = open_with_text("damaged", trials: json.encode(at_fifth_scene(:equipment)))
  expect tab.texts(css(".eyebrow")) == ["Scene 1 of 15 · Red dust"]
  tab.click("Stone 1")
  expect saved_trials(tab) == at_fifth_scene(:equipment) and not tab.is_visible("Back to report")
}
