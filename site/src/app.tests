// Playing from one screen to the next. In the first scene, stone 6 is gray.
import test_tabs { css, wait }
import ./testing/looking { picture }
import ./testing/playing { open_page, open_scene, pick_and_watch }

with test_tabs

test "the keyboard alone picks a stone, and goes on to blue dusk" {
  set_time_limit(120s)
  tab = open_scene(1)
  for _ in 0..6 { tab.press("tab") }
  tab.press("enter")
  wait(6s)
  expect tab.texts(css(".tag")) == ["Decoy", "Yours: gray"]
  tab.press("enter")
  wait(1s)
  expect tab.texts(css(".eyebrow")) == ["Scene 2 of 15 · Blue dusk"]
  sky = tab.color_at(picture, 400.0, 10.0)
  expect sky.b > sky.r + 30 and tab.is_visible("Stone 12")
}

test "a first visit starts at base camp, and the pick is made in the scene that was shown" {
  set_time_limit(120s)
  tab = open_page()
  expect tab.texts(css(".cues li")) == ["Equipment", "Highlights", "Sky", "Ground"]
  outline = tab.attribute("Stone 4", "points")
  pick_and_watch(tab, 4)
  expect tab.attribute(css(".picked"), "points") == outline
}

test "on a phone, the last scene leads to the report, and that to a new expedition" {
  set_time_limit(120s)
  tab = open_scene(15)
  tab.resize(360, 740)
  expect tab.texts(css(".eyebrow")) == ["Scene 15 of 15 · Unknown sky"]
  expect tab.has_text(css(".panel"), "a sun and a sky that you can't see")
  pick_and_watch(tab, 2)
  expect not tab.has_text(css(".eyebrow"), "Unknown sky")
  expect not tab.overflows_horizontally(css("html")) and tab.bounding_box(picture).y >= 0.0
  score = tab.texts(css(".score strong"))[0].replace("%", "").to_float() else panic("no score")
  tab.click("See your field report")
  expect tab.texts(css(".station strong"))[4] == "{(score / 3.0).to_fixed(0)}%"
  tab.click("Set out again")
  expect tab.texts(css(".eyebrow")) == ["Scene 1 of 15 · Red dust"]
}
