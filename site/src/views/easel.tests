// What the canvas shows. A scene that can't be found is in search.tests.
import test_tabs { wait }
import ../itinerary { itinerary }
import ../testing/looking { expect_canvas_to_show, picture }
import ../testing/playing { open_scene, pick_and_watch }
import ../testing/samples { seed }

with test_tabs

test "the canvas has the darkroom's own bytes, before the reveal, after it and in between" {
  set_time_limit(120s)
  room = darkroom.open(itinerary(seed)[0], 20) else panic("no scene")
  tab = open_scene(1)

  // In this window the canvas is at its own size.
  tab.resize(1700, 896)
  expect tab.bounding_box(picture).width == 1200.0
  expect_canvas_to_show(tab, room.picture(0))
  pick_and_watch(tab, 3)
  expect_canvas_to_show(tab, room.picture(200))
  tab.type("White light", "85")
  wait(1s)
  expect_canvas_to_show(tab, room.picture(85))
}
