// What's saved, and what the player sees when the browser's storage goes wrong. In the first scene,
// stone 6 is gray.
import json
import test_tabs { BrowserTab, css, role, wait }
import ./search { Search }
import ./testing/looking { colors_at, picture, stone_spots }
import ./testing/playing {
  erase_my_picks, logged_stone, open_page, open_scene, open_with, open_with_text, pick_and_watch,
  replace_logbook, saved_logbook,
}
import ./testing/samples { after_one, book_after, book_with, mixed_scores, play_on, seed }
import ./trial_log { TrialLog }

with test_tabs

const notice = "Your saved progress couldn't be read, so this is a new expedition."

// A logbook at the third scene, with one piece of its text replaced.
fn altered(piece: Str, replacement: Str) -> Text {
  text = json.encode(book_with([40, 100]))
  expect text.contains(piece)
  text.replace(piece, replacement)
}

test "sound progress is taken up without a word" {
  set_time_limit(120s)
  tab = open_with_text(altered(`"scene":2`, `"scene":1`))
  expect tab.texts(css(".eyebrow")) == ["Scene 2 of 15 · Blue dusk"]
  expect not tab.is_visible(notice)
}

test "setting out again saves every pick so far, and takes a new route" {
  set_time_limit(120s)
  tab = open_with(book_after([List.filled(15, i16(40))], List.filled(15, i16(70))))
  tab.click("Set out again")
  next = saved_logbook(tab)
  expect next.earlier.map(it => Int(it.correction)) == List.filled(15, 40) + List.filled(15, 70)
  expect next.picks.is_empty() and next.seed != seed
}

test "damaged progress is owned up to, and a new expedition starts" {
  set_time_limit(120s)
  tab = open_with_text(
    each(
      altered(`"earlier":[]}`, ""),
      "[]",
      altered(`"scene":2`, `"scene":3`),
      altered(`"scene":2`, `"scene":-1`),
      altered(`"stone":0`, `"stone":12`),
      altered(`"earlier":[]`, `"earlier":` + json.encode(book_with([40]).picks)),
    )
  )
  expect tab.texts(role(:alert)) == [notice]
  expect tab.texts(css(".eyebrow")) == ["Scene 1 of 15 · Red dust"]
  expect tab.count(css(".trail .swatch")) == 0 and tab.count(css(".target")) == 12
}

test "the first pick replaces damaged progress, of which a copy is kept" {
  set_time_limit(120s)
  tab = open_with_text("damaged")
  (outline, frame) = (tab.attribute("Stone 4", "points"), tab.bounding_box(picture))
  pick_and_watch(tab, 4)
  expect tab.bounding_box(picture) == frame
  expect not tab.is_visible(notice) and tab.stored(:local, "logbook.unread") == "damaged"
  tab.reload()
  wait(7s)
  expect tab.attribute(css(".picked"), "points") == outline and tab.is_visible("Next scene")
}

test "the verdict comes from the scene, whatever the saved pick says of itself" {
  set_time_limit(120s)
  var forged = Logbook(seed)
  forged.record(seed, 0, Pick { ..book_with([100]).picks[0], stone: 3 })
  tab = open_with(forged)
  wait(6s)
  expect tab.texts(css("h2")) == ["Not far enough"] and tab.texts(css(".score strong")) == ["68%"]
}

test "with storage full, the game goes on and says that it isn't saved" {
  set_time_limit(120s)
  tab = open_scene(1)
  tab.set_storage_full(true)
  pick_and_watch(tab, 6)
  expect tab.texts(css("h2")) == ["That's the gray one"]
  tab.click("Next scene")
  expect tab.texts(css(".eyebrow")) == ["Scene 2 of 15 · Blue dusk"]
  expect tab.texts(role(:alert)) == ["Your changes couldn't be saved on this device. Dismiss"]
}

test "if the site's data is cleared after a reveal, the next pick isn't made in white light" {
  set_time_limit(120s)
  tab = open_page()
  spots = stone_spots(tab)
  colored = colors_at(tab, spots)
  pick_and_watch(tab, 1)
  tab.store(:local, "logbook", none, is_heard: false)
  tab.click("Next scene")
  wait(1s)
  expect tab.is_visible("Which stone is truly gray?") and colors_at(tab, spots) == colored
}

test "however and whenever a pick is lost, its scene is played from the start" {
  set_time_limit(120s)
  tab = open_page()
  spots = stone_spots(tab)
  colored = colors_at(tab, spots)
  tab.click("Stone 1")
  wait(each(2.5s, 6s))

  current = saved_logbook(tab)
  older = json.encode(Logbook(current.seed))
  tab.store(:local, "logbook", each(none, some(older)))
  wait(1s)
  expect colors_at(tab, spots) == colored
  tab.click("Stone 2")
  wait(1s)
  expect tab.is_visible("Turning the light white…") and tab.count(css(".tag")) == 0
}

test "damage while the page is open loses nothing, and no new expedition is announced" {
  set_time_limit(120s)
  tab = open_scene(15)
  tab.store(:local, "logbook", "damaged")
  wait(1s)
  expect tab.texts(css(".eyebrow")) == ["Scene 15 of 15 · Unknown sky"]
  expect not tab.is_visible(notice)
  tab.click("Stone 1")
  expect saved_logbook(tab).picks.size == 15
}

fn cut_short(text: Str) -> Text { text[..text.size - 30] }

fn is_anywhere(tab: BrowserTab, text: Str) -> Bool {
  tab.stored_keys(:local).any(key => tab.stored(:local, key) == text)
}

fn begun_trial() -> Text { json.encode(after_one(:sky, [77], [77])) }

test "after Start over, the next player isn't told of the last one's damaged trials" {
  set_time_limit(120s)
  damaged = cut_short(begun_trial())
  tab = open_with_text(json.encode(book_with(mixed_scores)), trials: damaged)
  expect tab.texts(role(:alert)) == ["Your saved trials couldn't be read."]
  erase_my_picks(tab)
  if each(true, false) { tab.reload() }

  var next = saved_logbook(tab)
  play_on(edit next, mixed_scores)
  replace_logbook(tab, next)
  expect tab.is_visible("Field report") and tab.texts(role(:alert)).is_empty()
  expect tab.texts(css(".lessons button")).all(label => label.starts_with("Test the"))
  expect not is_anywhere(tab, damaged)
}

test "the copy of a damaged save outlasts a Start over that's canceled, but not one that's confirmed" {
  set_time_limit(120s)
  (progress, log) = (json.encode(book_with(mixed_scores)), begun_trial())
  (key, damaged, tab, step) = if each(true, false) {
    ("logbook.unread", cut_short(progress), open_with_text(cut_short(progress)), "Stone 1")
  } else {
    (
      "trials.unread",
      cut_short(log),
      open_with_text(progress, trials: cut_short(log)),
      "Test the sky",
    )
  }

  tab.click(step)
  tab.click("Start over")
  tab.click("Cancel")
  expect tab.stored(:local, key) == damaged
  erase_my_picks(tab)
  expect not is_anywhere(tab, damaged)
  tab.reload()
  wait(1s)
  tab.click("Stone 1")
  expect logged_stone(tab) == 0 and not is_anywhere(tab, damaged)
}

test "a damaged logbook is erased by a Start over that comes before any pick" {
  set_time_limit(120s)
  damaged = cut_short(json.encode(book_with(mixed_scores)))
  tab = open_with_text(damaged)
  erase_my_picks(tab)
  expect not is_anywhere(tab, damaged) and not tab.is_visible(notice)
  tab.reload()
  wait(1s)
  tab.click("Stone 1")
  expect logged_stone(tab) == 0 and not is_anywhere(tab, damaged)
}

// It finds no scenes, which makes a page quick to open.
data NoSearch {}

NoSearch is Search {
  fn heap_limit(self) -> Size { 0 }
}

// What may have become of a save. A `newer` one has a field that this page doesn't know.
type Condition = missing | sound | damaged | newer

table in_condition(text: Str, condition: Condition) -> Text? {
  _ | :missing => none
  _ | :sound   => some("{text}")
  _ | :damaged => some(cut_short(text))
  _ | :newer   => some(`{"player":"Ann",` + text[1..])
}

fn expect_nothing_left(tab: BrowserTab) {
  for key in tab.stored_keys(:local) {
    text = tab.stored(:local, key) else ""
    match key {
      "logbook" => {
        fresh = json.decode<Logbook>(text).seed
        expect fresh != seed and text == json.encode(Logbook(fresh))
      }
      "trials" => expect text == json.encode(TrialLog())
      else => expect key == "trials of another site"
    }
  }

  expect tab.stored(:local, "trials of another site") == "kept"
  expect tab.stored_keys(:session).is_empty()
  expect tab.count(css(".trail .swatch")) == 0 and not tab.is_visible(notice)
}

test "whatever is saved, and however it got there, Start over leaves nothing of it in any tab"
    with test_tabs, Search = NoSearch {} {
  set_time_limit(120s)
  (progress, log) = (json.encode(book_with(mixed_scores)), begun_trial())
  tab = open_with_text(progress, trials: log)
  other = open_page()
  tab.store(:local, "trials of another site", "kept")

  arrival = each("before the page", "while it's open", "unheard", "with storage full")
  for (key, text) in [("logbook", progress), ("trials", log)] {
    tab.store(:local, key, in_condition(text, each(Condition.all)), is_heard: arrival != "unheard")
    for kind in ["unread", "replaced"] { tab.store(:local, "{key}.{kind}", cut_short(text)) }
  }

  if arrival == "before the page" { tab.reload() }
  tab.set_storage_full(arrival == "with storage full")
  erase_my_picks(tab)
  expect_nothing_left(tab)
  expect_nothing_left(other)
  tab.reload()
  expect_nothing_left(tab)
}

test "Start over also erases a trial that couldn't be saved" {
  set_time_limit(120s)
  tab = open_with(book_with(mixed_scores))
  tab.set_storage_full(true)
  tab.click("Test the sky")
  tab.click("Back to report")
  expect tab.is_visible("Resume, 0 of 16 picked")
  erase_my_picks(tab)
  tab.set_storage_full(false)

  // A page with an unsaved logbook ignores any other, so this gets the new one saved.
  tab.click("Stone 1")
  replace_logbook(tab, book_with(mixed_scores))
  expect tab.is_visible("Test the sky")
}

test "a pick by Tab and Space is saved as just this text, and going on changes only the scene" {
  set_time_limit(120s)
  tab = open_scene(1)
  expect tab.is_visible(
    "They're lit by an amber sun in a crimson sky. Pick the one that would be gray in white light."
  )
  for _ in 0..4 { tab.press("tab") }
  tab.press("space")
  text = `{"seed":2027,"scene":0,"picks":[{"stone":3,"correction":68,"is_gray":false,"color":{"red":93,"green":104,"blue":111}}],"earlier":[]}`
  expect tab.stored(:local, "logbook") == text and tab.stored(:local, "trials") is none
  wait(6s)
  tab.click("Next scene")
  expect tab.stored(:local, "logbook") == text.replace(`"scene":0`, `"scene":1`)
  expect tab.stored(:local, "trials") is none
}
