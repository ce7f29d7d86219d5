import test_tabs { css, role, wait }
import ./compose { compose }
import ./darkroom
import ./itinerary { itinerary }
import ./outline { Outline }
import ./testing/playing { erase_my_picks, open_scene, open_with, pick_and_watch }
import ./testing/samples { book_at_scene, book_with, seed }

// The searches in `barren`, counting from 0, give up at once.
shared type ShortSearch { barren: List<Int>, begun: Int = 0 }

ShortSearch is Search {
  fn heap_limit(edit self) -> Size {
    @begun += 1
    if @barren.has(@begun - 1) { 0 } else { usual_heap_limit }
  }
}

const no_heap = "No fair heap of stones has turned up here yet."

test "a scene that can't be found says so, and starting over finds another"
    with test_tabs, Search = ShortSearch { barren: [0] } {
  set_time_limit(120s)
  tab = open_scene(15)
  expect tab.texts(role(:alert)) == [no_heap]
  expect tab.count(css(".target")) == 0 and tab.texts(css("main")) == ["{no_heap} Try again"]
  erase_my_picks(tab)
  expect tab.texts(role(:alert)).is_empty() and tab.count(css(".target")) == 12
}

test "the next scene's trouble waits until the player gets there"
    with test_tabs, Search = ShortSearch { barren: [1] } {
  set_time_limit(120s)
  tab = open_scene(14)
  pick_and_watch(tab, 1)
  expect tab.texts(role(:alert)).is_empty()
  tab.click("Next scene")
  expect tab.texts(role(:alert)) == [no_heap] and tab.count(css(".trail .swatch")) == 14
}

test "no reveal is promised for a scene that isn't there"
    with test_tabs, Search = ShortSearch { barren: [0] } {
  var book = book_at_scene(15)
  book.record(seed, 14, book.picks[0])
  tab = open_with(book)
  wait(6s)
  expect tab.texts(css("main")) == ["{no_heap} Try again"]
}

test "a player whose scene can't be found goes on without erasing their picks"
    with test_tabs, Search = ShortSearch { barren: [0] } {
  set_time_limit(120s)
  tab = open_scene(15)
  tab.click("Try again")
  wait(1s)
  expect tab.count(css(".target")) == 12 and tab.count(css(".trail .swatch")) == 14
}

// Since every search is cut short, only one that goes farther than the first can succeed.
test "going on finds the outcrop's own scene and keeps the logbook, before a pick or after it"
    with test_tabs, Search = ShortSearch { barren: [0, 1, 2] } {
  set_time_limit(120s)
  var book = book_at_scene(15)
  is_picked = each(false, true)
  if is_picked { book.record(seed, 14, book.picks[0]) }
  tab = open_with(book)
  saved = tab.stored(:local, "logbook")
  tab.press_in("Try again", "enter")
  wait(1s)

  plate = compose(itinerary(seed)[14], darkroom.width, darkroom.height).draft.plate
  points = Outline.around(plate, 0).corners.map(it => "{it.x},{it.y}").join(" ")
  expect tab.attribute(if is_picked { css(".picked") } else { "Stone 1" }, "points") == points
  expect tab.stored(:local, "logbook") == saved and tab.texts(role(:alert)).is_empty()
}

test "a trial whose scene can't be found can still be paused"
    with test_tabs, Search = ShortSearch { barren: [0] } {
  set_time_limit(120s)
  tab = open_with(book_with(List.filled(15, i16(0))))
  tab.click("Test the sky")
  wait(1s)
  expect tab.texts(role(:alert)) == [no_heap]
  tab.click("Back to report")
  expect tab.is_visible("Resume, 0 of 16 picked")
}
