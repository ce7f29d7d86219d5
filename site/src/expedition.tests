// What's saved of an expedition, and what the player sees when the browser's storage goes wrong. In
// the first scene, stone 6 is gray.
import json
import test_tabs { css, role, wait }
import ./testing/looking { damage_notice, picture }
import ./testing/playing {
  open_page, open_scene, open_with, open_with_text, pick_and_watch, saved_logbook,
}
import ./testing/samples { book_after, book_with, seed }

with test_tabs

// A logbook at the third scene, with one piece of its text replaced.
fn altered(piece: Str, replacement: Str) -> Text {
  text = json.encode(book_with([40, 100]))
  expect text.contains(piece)
  text.replace(piece, replacement)
}

test "a pick by Tab and Space is saved as just this text, and going on changes only the scene" {
  set_time_limit(120s)
  tab = open_scene(1)
  expect tab.is_visible(
    "They're lit by an amber sun in a crimson sky. Pick the one that would be gray in white light."
  )
  for _ in 0..4 { tab.press("tab") }
  tab.press("space")
  text = `{"seed":2027,"scene":0,"picks":[{"stone":3,"correction":68,"is_gray":false,"color":{"red":93,"green":104,"blue":111}}],"earlier":[]}`
  expect tab.stored(:local, "logbook") == text and tab.stored(:local, "trials") is none
  wait(6s)
  tab.click("Next scene")
  expect tab.stored(:local, "logbook") == text.replace(`"scene":0`, `"scene":1`)
  expect tab.stored(:local, "trials") is none
}

test "sound progress is taken up without a word" {
  set_time_limit(120s)
  tab = open_with_text(altered(`"scene":2`, `"scene":1`))
  expect tab.texts(css(".eyebrow")) == ["Scene 2 of 15 · Blue dusk"]
  expect not tab.is_visible(damage_notice)
}

test "setting out again saves every pick so far, and takes a new route" {
  set_time_limit(120s)
  tab = open_with(book_after([List.filled(15, i16(40))], List.filled(15, i16(70))))
  tab.click("Set out again")
  next = saved_logbook(tab)
  expect next.earlier.map(it => Int(it.correction)) == List.filled(15, 40) + List.filled(15, 70)
  expect next.picks.is_empty() and next.seed != seed
}

test "progress from before there were trials opens as it was" {
  set_time_limit(120s)
  (scene, eyebrow) = each((1, "Scene 2 of 15 · Blue dusk"), (15, "Field report"))
  pick = `{"stone":0,"correction":40,"is_gray":false,"color":{"red":90,"green":120,"blue":150}}`
  picks = List.filled(scene, pick).join(",")
  tab = open_with_text(
    `{"seed":2027,"scene":` + "{scene}" + `,"picks":[` + picks + `],"earlier":[]}`
  )
  expect tab.texts(css(".eyebrow")) == [eyebrow] and tab.texts(role(:alert)).is_empty()
  expect tab.count(css(".trail .swatch")) == scene and tab.stored(:local, "trials") is none
}

test "two tabs share one expedition, and a scene takes one pick between them" {
  set_time_limit(120s)
  first = open_scene(15)
  second = open_page()
  expect second.is_visible("Stone 5")
  pick_and_watch(first, 2)
  expect not second.is_visible("Stone 5")
  expect second.texts(css(".score strong")) == first.texts(css(".score strong"))
  second.click("See your field report")
  expect first.is_visible("Field report")
}

test "damaged progress is owned up to, and a new expedition starts" {
  set_time_limit(120s)
  tab = open_with_text(
    each(
      altered(`"earlier":[]}`, ""),
      "[]",
      altered(`"scene":2`, `"scene":3`),
      altered(`"scene":2`, `"scene":-1`),
      altered(`"stone":0`, `"stone":12`),
      altered(`"earlier":[]`, `"earlier":` + json.encode(book_with([40]).picks)),
    )
  )
  expect tab.texts(role(:alert)) == [damage_notice]
  expect tab.texts(css(".eyebrow")) == ["Scene 1 of 15 · Red dust"]
  expect tab.count(css(".trail .swatch")) == 0 and tab.count(css(".target")) == 12
}

test "the first pick replaces damaged progress, of which a copy is kept" {
  set_time_limit(120s)
  tab = open_with_text("damaged")
  (outline, frame) = (tab.attribute("Stone 4", "points"), tab.bounding_box(picture))
  pick_and_watch(tab, 4)
  expect tab.bounding_box(picture) == frame
  expect not tab.is_visible(damage_notice) and tab.stored(:local, "logbook.unread") == "damaged"
  tab.reload()
  wait(7s)
  expect tab.attribute(css(".picked"), "points") == outline and tab.is_visible("Next scene")
}

test "the verdict comes from the scene, whatever the saved pick says of itself" {
  set_time_limit(120s)
  var forged = Logbook(seed)
  forged.record(seed, 0, Pick { ..book_with([100]).picks[0], stone: 3 })
  tab = open_with(forged)
  wait(6s)
  expect tab.texts(css("h2")) == ["Not far enough"] and tab.texts(css(".score strong")) == ["68%"]
}

test "with storage full, the game goes on and says that it isn't saved" {
  set_time_limit(120s)
  tab = open_scene(1)
  tab.set_storage_full(true)
  pick_and_watch(tab, 6)
  expect tab.texts(css("h2")) == ["That's the gray one"]
  tab.click("Next scene")
  expect tab.texts(css(".eyebrow")) == ["Scene 2 of 15 · Blue dusk"]
  expect tab.texts(role(:alert)) == ["Your changes couldn't be saved on this device. Dismiss"]
}

test "damage while the page is open loses nothing, and no new expedition is announced" {
  set_time_limit(120s)
  tab = open_scene(15)
  tab.store(:local, "logbook", "damaged")
  wait(1s)
  expect tab.texts(css(".eyebrow")) == ["Scene 15 of 15 · Unknown sky"]
  expect not tab.is_visible(damage_notice)
  tab.click("Stone 1")
  expect saved_logbook(tab).picks.size == 15
}
