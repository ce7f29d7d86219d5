// The reveal. In the first scene, stone 1 is the decoy and stone 6 is gray.
import json
import test_tabs { css, wait }
import ../logbook { Logbook }
import ../testing/looking { colors_at, picture, pin_of, spread, stone_spots }
import ../testing/playing { open_page, open_scene, pick_and_watch, saved_logbook }

with test_tabs

test "the light turns white slowly, and then just the tagged stone is gray on the canvas" {
  set_time_limit(120s)
  tab = open_scene(1)
  spots = stone_spots(tab)
  gray_outline = tab.attribute("Stone 6", "points")
  before = colors_at(tab, spots).map(spread)
  expect before[0] + 20 < before[5] and tab.count(css(".tag")) == 0

  tab.click("Stone 1")
  wait(2.5s)
  expect 0 < spread(colors_at(tab, spots)[5]) < before[5]
  expect tab.is_visible("Turning the light white…")
  expect not tab.is_visible("Next scene")
    and not tab.is_visible("Stone 6")
    and tab.count(css(".tag")) == 0

  wait(3s)
  after = colors_at(tab, spots).map(spread)
  expect after[5] == 0 and after.count(it => it < 8) == 1
  expect tab.texts(css(".tag")) == ["Yours: decoy", "True gray"]
  (x, y) = pin_of(tab, "True gray")
  scale = tab.bounding_box(picture).width / 1200.0
  expect spread(tab.color_at(picture, F64(x) * scale, F64(y) * scale)) == 0
  expect tab.attribute(css(".answer"), "points") == gray_outline
  expect tab.is_visible("Next scene")
}

test "reloading in the middle of a reveal gives no second pick" {
  set_time_limit(120s)
  tab = open_scene(1)
  tab.click("Stone 3")
  wait(2s)
  tab.reload()
  wait(7s)
  expect tab.texts(css(".tag")) == ["Decoy", "Yours", "True gray"]
}

test "a reveal waits for as long as its picture is gone" {
  set_time_limit(120s)
  tab = open_scene(15)
  tab.click("Stone 4")
  wait(each(0s, 2s))
  tab.fire_event(picture, "contextlost")
  reached = tab.value(css("progress"))
  wait(10s)
  expect tab.is_visible("Turning the light white…") and tab.value(css("progress")) == reached
  tab.fire_event(picture, "contextrestored")
  wait(6s)
  expect tab.is_visible("See your field report") and tab.count(css(".answer")) == 1
}

test "if the site's data is cleared after a reveal, the next pick isn't made in white light" {
  set_time_limit(120s)
  tab = open_page()
  spots = stone_spots(tab)
  colored = colors_at(tab, spots)
  pick_and_watch(tab, 1)
  tab.store(:local, "logbook", none, is_heard: false)
  tab.click("Next scene")
  wait(1s)
  expect tab.is_visible("Which stone is truly gray?") and colors_at(tab, spots) == colored
}

test "however and whenever a pick is lost, its scene is played from the start" {
  set_time_limit(120s)
  tab = open_page()
  spots = stone_spots(tab)
  colored = colors_at(tab, spots)
  tab.click("Stone 1")
  wait(each(2.5s, 6s))

  current = saved_logbook(tab)
  older = json.encode(Logbook(current.seed))
  tab.store(:local, "logbook", each(none, some(older)))
  wait(1s)
  expect colors_at(tab, spots) == colored
  tab.click("Stone 2")
  wait(1s)
  expect tab.is_visible("Turning the light white…") and tab.count(css(".tag")) == 0
}
