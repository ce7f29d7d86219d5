// Which stone a pointer picks. The labels count from 1, so "Stone 7" is stone 6 here.
import test_tabs { css, wait }
import ../playing { book_with, click_at, logged_stone, open_with }

with test_tabs

test "a click just inside the gray stone picks it, and not the stone behind it" {
  set_time_limit(120s)
  tab = open_with(book_with(List.filled(8, i16(0))))
  click_at(tab, 20.0, 780.0)
  expect logged_stone(tab) is none
  click_at(tab, 492.0, 445.0)
  expect logged_stone(tab) == 6
  wait(6s)
  expect tab.texts(css("h2")) == ["That's the gray one"]
  expect tab.texts(css(".score strong")) == ["100%"]
}

test "a click near the top of a stone doesn't pick the one above it" {
  set_time_limit(120s)
  tab = open_with(book_with([0, 0]))
  click_at(tab, 20.0, 780.0)
  expect logged_stone(tab) is none
  click_at(tab, 561.0, 430.0)
  expect logged_stone(tab) == 6
}
