// What the player is told before they pick.
import test_tabs { css }
import ../testing/playing { open_scene }

with test_tabs

test "the third station says which cues have gone" {
  set_time_limit(120s)
  tab = open_scene(7)
  expect tab.texts(css("[aria-current]")) == ["Dust flats"]
  expect tab.texts(css(".cues li")) == ["No equipment", "No highlights", "Sky", "Ground"]
}
