// The masthead's two buttons, "How it works" and "Start over".
import json
import test_tabs { BrowserTab, css, role, wait }
import ../logbook { Logbook }
import ../search { Search }
import ../testing/looking { damage_notice }
import ../testing/playing {
  erase_my_picks, logged_stone, open_page, open_scene, open_with, open_with_text, open_with_trials,
  replace_logbook, saved_logbook, saved_trials,
}
import ../testing/samples { after_one, book_with, eight, mixed_scores, play_on, play_trial, seed }
import ../trial_log { TrialLog }

with test_tabs

test "the explanation opens and closes" {
  tab = open_with(book_with(mixed_scores))
  tab.click("How it works")
  expect tab.is_visible("Paint times light") and tab.has_text(css("dialog"), "put one cue on trial")
  tab.click("Back to the field")
  expect not tab.is_visible("Paint times light")
}

test "on a small phone, the explanation opens at its beginning, and the keyboard closes it" {
  tab = open_with(book_with(mixed_scores))
  tab.resize(each(320, 640), 480)
  tab.click("How it works")
  expect tab.bounding_box(css("dialog h2")).y >= tab.bounding_box(css("dialog")).y
  tab.press("tab")
  tab.press("enter")
  expect not tab.is_visible("Paint times light")
}

test "starting over asks first, and cuts a reveal short" {
  set_time_limit(120s)
  tab = open_scene(15)
  tab.click("Start over")
  tab.press("escape")
  expect tab.count(css(".trail .swatch")) == 14
  tab.click("Stone 1")
  wait(1s)
  tab.click("Start over")
  tab.click("Erase my picks")
  wait(6s)
  expect tab.count(css(".trail .swatch")) == 0
  expect tab.texts(css("h2")) == ["Which stone is truly gray?"] and tab.is_visible("Stone 1")
}

test "starting over warns of the trials, and erases them only if it's confirmed" {
  set_time_limit(120s)
  var stored = after_one(:sky, eight(90), eight(60))
  play_trial(edit stored, :ground, [90, 90], [60, 60])
  tab = open_with_trials(stored)
  tab.click("Start over")
  expect tab.has_text(css("dialog"), "This erases all your picks, your trials and")
  tab.click("Cancel")
  expect saved_trials(tab) == stored and tab.is_visible("Trial of the ground")
  tab.click("Start over")
  tab.click("Erase my picks")
  expect saved_trials(tab) == TrialLog() and tab.has_text(css(".eyebrow"), "Scene 1 of 15")
}

fn cut_short(text: Str) -> Text { text[..text.size - 30] }

fn is_anywhere(tab: BrowserTab, text: Str) -> Bool {
  tab.stored_keys(:local).any(key => tab.stored(:local, key) == text)
}

fn begun_trial() -> Text { json.encode(after_one(:sky, [77], [77])) }

test "after Start over, the next player isn't told of the last one's damaged trials" {
  set_time_limit(120s)
  damaged = cut_short(begun_trial())
  tab = open_with_text(json.encode(book_with(mixed_scores)), trials: damaged)
  expect tab.texts(role(:alert)) == ["Your saved trials couldn't be read."]
  erase_my_picks(tab)
  if each(true, false) { tab.reload() }

  var next = saved_logbook(tab)
  play_on(edit next, mixed_scores)
  replace_logbook(tab, next)
  expect tab.is_visible("Field report") and tab.texts(role(:alert)).is_empty()
  expect tab.texts(css(".lessons button")).all(label => label.starts_with("Test the"))
  expect not is_anywhere(tab, damaged)
}

test "the copy of a damaged save outlasts a Start over that's canceled, but not one that's confirmed" {
  set_time_limit(120s)
  (progress, log) = (json.encode(book_with(mixed_scores)), begun_trial())
  (key, damaged, tab, step) = if each(true, false) {
    ("logbook.unread", cut_short(progress), open_with_text(cut_short(progress)), "Stone 1")
  } else {
    (
      "trials.unread",
      cut_short(log),
      open_with_text(progress, trials: cut_short(log)),
      "Test the sky",
    )
  }

  tab.click(step)
  tab.click("Start over")
  tab.click("Cancel")
  expect tab.stored(:local, key) == damaged
  erase_my_picks(tab)
  expect not is_anywhere(tab, damaged)
  tab.reload()
  wait(1s)
  tab.click("Stone 1")
  expect logged_stone(tab) == 0 and not is_anywhere(tab, damaged)
}

test "a damaged logbook is erased by a Start over that comes before any pick" {
  set_time_limit(120s)
  damaged = cut_short(json.encode(book_with(mixed_scores)))
  tab = open_with_text(damaged)
  erase_my_picks(tab)
  expect not is_anywhere(tab, damaged) and not tab.is_visible(damage_notice)
  tab.reload()
  wait(1s)
  tab.click("Stone 1")
  expect logged_stone(tab) == 0 and not is_anywhere(tab, damaged)
}

// It finds no scenes, which makes a page quick to open.
data NoSearch {}

NoSearch is Search {
  fn heap_limit(self) -> Size { 0 }
}

// What may have become of a save. A `newer` one has a field that this page doesn't know.
type Condition = missing | sound | damaged | newer

table in_condition(text: Str, condition: Condition) -> Text? {
  _ | :missing => none
  _ | :sound   => some("{text}")
  _ | :damaged => some(cut_short(text))
  _ | :newer   => some(`{"player":"Ann",` + text[1..])
}

fn expect_nothing_left(tab: BrowserTab) {
  for key in tab.stored_keys(:local) {
    text = tab.stored(:local, key) else ""
    match key {
      "logbook" => {
        fresh = json.decode<Logbook>(text).seed
        expect fresh != seed and text == json.encode(Logbook(fresh))
      }
      "trials" => expect text == json.encode(TrialLog())
      else => expect key == "trials of another site"
    }
  }

  expect tab.stored(:local, "trials of another site") == "kept"
  expect tab.stored_keys(:session).is_empty()
  expect tab.count(css(".trail .swatch")) == 0 and not tab.is_visible(damage_notice)
}

test "whatever is saved, and however it got there, Start over leaves nothing of it in any tab"
    with test_tabs, Search = NoSearch {} {
  set_time_limit(120s)
  (progress, log) = (json.encode(book_with(mixed_scores)), begun_trial())
  tab = open_with_text(progress, trials: log)
  other = open_page()
  tab.store(:local, "trials of another site", "kept")

  arrival = each("before the page", "while it's open", "unheard", "with storage full")
  for (key, text) in [("logbook", progress), ("trials", log)] {
    tab.store(:local, key, in_condition(text, each(Condition.all)), is_heard: arrival != "unheard")
    for kind in ["unread", "replaced"] { tab.store(:local, "{key}.{kind}", cut_short(text)) }
  }

  if arrival == "before the page" { tab.reload() }
  tab.set_storage_full(arrival == "with storage full")
  erase_my_picks(tab)
  expect_nothing_left(tab)
  expect_nothing_left(other)
  tab.reload()
  expect_nothing_left(tab)
}

test "Start over also erases a trial that couldn't be saved" {
  set_time_limit(120s)
  tab = open_with(book_with(mixed_scores))
  tab.set_storage_full(true)
  tab.click("Test the sky")
  tab.click("Back to report")
  expect tab.is_visible("Resume, 0 of 16 picked")
  erase_my_picks(tab)
  tab.set_storage_full(false)

  // A page with an unsaved logbook ignores any other, so this gets the new one saved.
  tab.click("Stone 1")
  replace_logbook(tab, book_with(mixed_scores))
  expect tab.is_visible("Test the sky")
}
