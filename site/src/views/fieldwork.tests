// How a scene fits in the window, and stays put in it.
import test_tabs { BrowserTab, css, wait }
import ../testing/looking { expect_on_screen, picture }
import ../testing/playing { open_scene, open_with, open_with_text, pick_and_watch }
import ../testing/samples { book_with, mixed_scores }

with test_tabs

const question = css("h2", text: "Which stone is truly gray?")

test "a small phone on its side shows the whole picture and the question" {
  set_time_limit(120s)
  tab = open_scene(15)
  width = each(800, 640)
  tab.resize(width, 360)
  expect_on_screen(tab, picture, width, 360)
  expect_on_screen(tab, question, width, 360)
}

test "from 640 by 360 up, every window that's wider than it's tall shows them both" {
  set_time_limit(120s)

  // The notice of damaged progress pushes the question down.
  tab = if each(true, false) { open_scene(1) } else { open_with_text("damaged") }
  expect_every_wide_window_to_fit(tab)
}

fn expect_every_wide_window_to_fit(tab: BrowserTab) {
  for width in [640, 667, 740, 800, 832, 833, 844, 932, 1280] {
    for height in [360, 390, 430, 480, 481, 600] {
      tab.resize(width, height)
      expect_on_screen(tab, picture, width, height)
      expect_on_screen(tab, question, width, height)
      expect tab.bounding_box(picture).width >= 340.0
      expect not tab.overflows_horizontally(css("html"))
    }
  }
}

test "the picture stays put through a scene, and the next opens in full, however far it's scrolled" {
  set_time_limit(120s)
  (width, height) = each((640, 360), (800, 360), (932, 430))
  tab = open_scene(14)
  tab.resize(width, height)
  frame = tab.bounding_box(picture)
  tab.scroll_by(question, 0.0, 1000.0)
  pick_and_watch(tab, 4)
  expect tab.bounding_box(picture) == frame
  expect_on_screen(tab, css("h2"), width, height)

  tab.scroll_by(css("h2"), 0.0, 1000.0)
  expect_on_screen(tab, "White light", width, height)
  expect tab.bounding_box(picture) == frame
  tab.press("enter")
  wait(1s)
  expect tab.has_text(css(".eyebrow"), "Scene 15 of 15")
  expect_on_screen(tab, picture, width, height)
  expect_on_screen(tab, question, width, height)
}

test "the slider isn't left under the bar when the keyboard reaches it" {
  set_time_limit(120s)
  tab = open_scene(5)
  tab.resize(844, each(390, 470, 560))
  pick_and_watch(tab, 4)
  tab.press("shift+tab")
  slider = tab.bounding_box("White light")
  expect tab.is_focused("White light")
  expect slider.y + slider.height <= tab.bounding_box(css(".onward")).y
}

test "a trial's scene opens with the whole picture and the question, from the foot of the report" {
  set_time_limit(120s)
  (width, height) = each((390, 800), (640, 360), (320, 568))
  tab = open_with(book_with(mixed_scores))
  tab.resize(width, height)
  tab.click("Test the ground")
  wait(1s)
  for target in [picture, question, css(".trial .name"), "Back to report"] {
    expect_on_screen(tab, target, width, height)
  }

  expect not tab.overflows_horizontally(css("html"))
  expect_every_wide_window_to_fit(tab)
}

test "on a phone that's on its side, the reveal ends with the picture still in sight" {
  set_time_limit(120s)
  tab = open_scene(15)
  tab.resize(844, 340)
  pick_and_watch(tab, 12)
  expect tab.bounding_box(css(".picked")).y >= 0.0
}

test "in any window, the picture stays put through the reveal, and Enter then goes on" {
  set_time_limit(120s)
  tab = open_scene(15)

  // Two widths for each layout, in a window that's too short for the panel and one that isn't.
  tab.resize(each(360, 740, 844, 1280), each(330, 900))
  tab.click("Stone 1")
  top = tab.bounding_box(picture).y
  wait(6s)
  expect tab.bounding_box(picture).y == top
  tab.press("enter")
  expect tab.is_visible("Field report")
}
