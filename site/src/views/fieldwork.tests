// How a scene fits on a phone.
import test_tabs { BrowserTab, css }
import ../playing { book_with, open_with, picture }

with test_tabs

const question = css("h2", text: "Which stone is truly gray?")

fn expect_on_screen(tab: BrowserTab, target: Str, width: Int, height: Int) {
  box = tab.bounding_box(target)
  expect 0.0 <= box.x and box.x + box.width <= F64(width)
  expect 0.0 <= box.y and box.y + box.height <= F64(height)
}

test "a small phone on its side shows the whole picture and the question" {
  set_time_limit(120s)
  tab = open_with(book_with(List.filled(14, i16(0))))
  width = each(800, 640)
  tab.resize(width, 360)
  expect_on_screen(tab, picture, width, 360)
  expect_on_screen(tab, question, width, 360)
}
