// In the first scene of these tests, stone 1 is the decoy and stone 6 is gray.
import test_tabs { css, open_tab, wait }
import ./playing { book_with, colors_at, open_with, pick_and_watch, picture, spread, stone_spots }

with test_tabs

test "the light turns white slowly, and then just the tagged stone is gray on the canvas" {
  set_time_limit(120s)
  tab = open_with(book_with([]))
  spots = stone_spots(tab)
  gray_stone = tab.bounding_box("Stone 6")
  before = colors_at(tab, spots).map(spread)
  expect before[0] + 20 < before[5] and tab.count(css(".tag")) == 0

  tab.click("Stone 1")
  wait(2.5s)
  expect 0 < spread(colors_at(tab, spots)[5]) < before[5]
  expect tab.is_visible("Turning the light white…")
  expect not tab.is_visible("Next scene")
    and not tab.is_visible("Stone 6")
    and tab.count(css(".tag")) == 0

  wait(3s)
  after = colors_at(tab, spots).map(spread)
  expect after[5] == 0 and after.count(it => it < 8) == 1
  expect tab.texts(css(".tag")) == ["Yours: decoy", "True gray"]
  expect tab.bounding_box(css(".tag.gray")).overlaps(gray_stone)
  expect tab.is_visible("Next scene")
}

test "the keyboard alone picks a stone, and goes on to blue dusk" {
  set_time_limit(120s)
  tab = open_with(book_with([]))
  for _ in 0..6 { tab.press("tab") }
  tab.press("enter")
  wait(6s)
  expect tab.texts(css(".tag")) == ["Decoy", "Yours: gray"]
  tab.press("enter")
  wait(1s)
  expect tab.texts(css(".eyebrow")) == ["Scene 2 of 15 · Blue dusk"]
  sky = tab.color_at(picture, 400.0, 10.0)
  expect sky.b > sky.r + 30 and tab.is_visible("Stone 12")
}

test "reloading in the middle of a reveal gives no second pick" {
  set_time_limit(120s)
  tab = open_with(book_with([]))
  tab.click("Stone 3")
  wait(2s)
  tab.reload()
  wait(7s)
  expect tab.texts(css(".tag")) == ["Decoy", "Yours", "True gray"]
}

test "a first visit starts at base camp, and the pick is made in the scene that was shown" {
  set_time_limit(120s)
  tab = open_tab("/")
  tab.set_frame_rate(2)
  wait(1s)
  expect tab.texts(css(".cues li")) == ["Equipment", "Highlights", "Sky", "Ground"]
  outline = tab.attribute("Stone 4", "points")
  pick_and_watch(tab, 4)
  expect tab.attribute(css(".picked"), "points") == outline
}

test "the third station says which cues have gone" {
  set_time_limit(120s)
  tab = open_with(book_with([0, 0, 0, 0, 0, 0]))
  expect tab.texts(css("[aria-current]")) == ["Dust flats"]
  expect tab.texts(css(".cues li")) == ["No equipment", "No highlights", "Sky", "Ground"]
}
