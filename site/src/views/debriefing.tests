// What the player is told after the reveal, and trying the slider and other skies. In the first
// scene, stone 1 is the decoy and stone 6 is gray.
import test_tabs { BrowserTab, css, wait }
import ../darkroom
import ../itinerary { itinerary }
import ../testing/looking {
  colors_at, expect_canvas_to_show, expect_on_screen, picture, stone_spots, swatch,
}
import ../testing/playing {
  open_page, open_scene, open_with_trials, pick_and_watch, replace_logbook,
}
import ../testing/samples { at_fifth_scene, book_at_scene, seed }

with test_tabs

test "a near miss is scored, and set beside the decoy and the answer" {
  set_time_limit(120s)
  tab = open_scene(1)
  spots = stone_spots(tab)
  pick_and_watch(tab, 4)
  expect tab.texts(css("h2")) == ["Not far enough"]
  expect tab.texts(css(".score strong")) == ["68%"]
  expect tab.attribute(css(".bar"), "style") == "left: 25%; right: 41%;"
  expect tab.attribute(css(".pick"), "style") == "left: 59%;"

  // On the canvas, the stone does have about a third of the decoy's blue.
  blues = colors_at(tab, [spots[3], spots[0]]).map(it => (F64(it.b) / F64(it.r)).ln())
  expect (blues[0] / blues[1]).is_near(0.32, 0.06)

  expect (swatch(tab, 1, 1), swatch(tab, 1, 3)) == ([87, 87, 87], [79, 112, 135])
  expect (swatch(tab, 3, 1), swatch(tab, 3, 3)) == ([135, 99, 79], [123, 123, 123])
  expect tab.texts(css(".comparison b")) == ["Decoy", "Yours", "True gray"]
  expect tab.texts(css(".comparison p"))
    == ["Saturation 0% → 42%", "Saturation 32% → 17%", "Saturation 42% → 0%"]
}

test "a pick that goes too far is told so, and its pebble stands at its exact score" {
  set_time_limit(120s)
  tab = open_scene(1)
  pick_and_watch(tab, 3)
  expect tab.texts(css("h2")) == ["Too far"]
  expect tab.is_visible("You blamed the light for some color that was really in the stone.")
  expect tab.texts(css(".score strong")) == ["137%"]
  expect tab.attribute(css(".pick"), "style") == "left: 93.5%;"
  expect tab.texts(css(".comparison b"))[1] == "Yours"
  expect tab.texts(css(".comparison p"))[1] == "Saturation 53% → 18%"
}

test "after a right answer, the slider brings back the very same picture" {
  set_time_limit(120s)
  tab = open_scene(1)
  spots = stone_spots(tab)
  before = colors_at(tab, spots)
  pick_and_watch(tab, 6)
  expect tab.texts(css("h2")) == ["That's the gray one"]
  expect tab.texts(css(".score strong")) == ["100%"]
  expect tab.attribute(css(".pick .swatch"), "style") == "background-color: rgb(123, 123, 123);"
  expect colors_at(tab, spots) != before
  tab.type("White light", "0")
  wait(1s)
  expect colors_at(tab, spots) == before
  expect tab.is_visible("Next scene") and not tab.is_visible("Stone 1")
}

test "the keys move the slider by a step, back to the first picture, and on to the white one" {
  set_time_limit(120s)
  room = darkroom.open(itinerary(seed)[0], 20) else panic("no scene")
  tab = open_scene(1)
  tab.resize(1700, 896)
  pick_and_watch(tab, 3)
  tab.focus("White light")
  expect tab.value("White light") == "200"
  for (key, whiteness) in [("left", 195), ("home", 0), ("end", 200)] {
    tab.press(key)
    wait(1s)
    expect tab.value("White light") == "{whiteness}"
    expect_canvas_to_show(tab, room.picture(whiteness))
  }
}

fn skies(tab: BrowserTab) -> List<Text> { tab.texts(css(".skies button")) }

fn marked(tab: BrowserTab) -> List<Text> { tab.texts(css(".skies [aria-pressed=true]")) }

fn choose(tab: BrowserTab, sky: Str) {
  tab.click(sky)
  wait(1s)
  expect marked(tab) == [sky] and tab.value("White light") == "0"
}

// The comparison's figures, row by row.
fn saturations(tab: BrowserTab) -> List<Text> {
  tab.texts(css(".comparison p")).map(line => line.replace("Saturation ", ""))
}

fn all_saved(tab: BrowserTab) -> List<(Text, Text?)> {
  tab.stored_keys(:local).map(key => (key, tab.stored(:local, key)))
}

test "the skies come after the reveal, and one changes the picture and the first swatches alone" {
  set_time_limit(120s)
  tab = open_scene(5)
  expect skies(tab).is_empty()
  tab.click("Stone 4")
  wait(2s)
  expect tab.is_visible("Turning the light white…") and skies(tab).is_empty()
  wait(4s)
  expect skies(tab) == ["Red dust", "Blue dusk", "Green haze", "Violet dawn"]
  expect marked(tab) == ["Violet dawn"]
  expect saturations(tab) == ["2% → 32%", "15% → 42%", "33% → 0%"]
  (tags, revealed) =
    (tab.bounding_boxes(css(".tag, .pin")), [1, 2, 3].map(row => swatch(tab, row, 3)))

  choose(tab, "Red dust")
  sky = tab.color_at(picture, 300.0, 10.0)
  expect sky.r > sky.g + 40 and sky.r > sky.b + 40
  expect tab.name_of(picture) == "A heap of stones under an amber sun in a crimson sky"
  gray_stone = swatch(tab, 3, 1)
  expect gray_stone[0] > gray_stone[1] + 25 and gray_stone[1] > gray_stone[2] + 10
  expect saturations(tab) == ["47% → 32%", "54% → 42%", "43% → 0%"]
  expect [1, 2, 3].map(row => swatch(tab, row, 3)) == revealed

  expect tab.texts(css(".eyebrow")) == ["Scene 5 of 15 · Violet dawn"]
  expect tab.texts(css("h2")) == ["The wrong way"] and tab.texts(css(".score strong")) == ["-34%"]
  expect tab.bounding_boxes(css(".tag, .pin")) == tags
}

test "each sky has its own saturations, and the scene's own brings the first picture back" {
  set_time_limit(120s)
  tab = open_scene(5)
  spots = stone_spots(tab)
  before = colors_at(tab, spots)
  pick_and_watch(tab, 4)
  choose(tab, "Blue dusk")
  expect saturations(tab) == ["46% → 32%", "53% → 42%", "40% → 0%"]
  choose(tab, "Green haze")
  expect saturations(tab) == ["56% → 32%", "62% → 42%", "35% → 0%"]
  expect colors_at(tab, spots) != before
  choose(tab, "Violet dawn")
  expect saturations(tab) == ["2% → 32%", "15% → 42%", "33% → 0%"]
  expect colors_at(tab, spots) == before
}

test "the slider runs from a dimmed sky to the same white, and the marked sky sends it back" {
  set_time_limit(120s)
  var room = darkroom.open(itinerary(seed)[3], 20) else panic("no scene")
  white = room.picture(200)
  _ = room.try_sky(:blue_dusk)
  tab = open_scene(4)
  tab.resize(1700, 896)
  pick_and_watch(tab, 4)
  choose(tab, "Blue dusk")
  for (step, bytes) in [("85", room.picture(85)), ("200", white)] {
    tab.type("White light", step)
    wait(1s)
    expect_canvas_to_show(tab, bytes)
  }

  choose(tab, "Blue dusk")
  expect_canvas_to_show(tab, room.picture(0))
}

test "a sky that's chosen by keyboard isn't saved, or seen in another tab or after a reload" {
  set_time_limit(120s)
  tab = open_scene(10)
  pick_and_watch(tab, 4)
  (saved, before) = (all_saved(tab), saturations(tab))
  expect before[0].starts_with("0%") and before[before.size - 1] == "43% → 0%"
  for _ in 0..4 { tab.press("shift+tab") }
  tab.press(each("enter", "space"))
  wait(1s)
  expect marked(tab) == ["Blue dusk"] and tab.is_focused("Blue dusk")
  after = saturations(tab)
  expect after[0].starts_with("66%") and after[after.size - 1] == "39% → 0%"
  expect all_saved(tab) == saved and tab.stored_keys(:session).is_empty()

  other = open_page()
  wait(6s)
  expect marked(other) == ["Red dust"] and marked(tab) == ["Blue dusk"]
  tab.reload()
  wait(7s)
  expect marked(tab) == ["Red dust"] and saturations(tab) == before
}

test "the next scene has its own sky, whichever was tried" {
  set_time_limit(120s)
  room = darkroom.open(itinerary(seed)[10], 20) else panic("no scene")
  tab = open_scene(10)
  tab.resize(1700, 896)
  pick_and_watch(tab, 4)

  // The first is the next scene's own, though not in its very colors.
  choose(tab, each("Blue dusk", "Green haze"))
  tab.click("Next scene")
  wait(1s)
  expect tab.texts(css(".eyebrow")) == ["Scene 11 of 15 · Unknown sky"] and skies(tab).is_empty()
  expect_canvas_to_show(tab, room.picture(0))
}

test "if a pick is lost under another sky, the scene is played again under its own" {
  set_time_limit(120s)
  tab = open_scene(5)
  spots = stone_spots(tab)
  before = colors_at(tab, spots)
  pick_and_watch(tab, 4)
  choose(tab, "Green haze")
  replace_logbook(tab, book_at_scene(5))
  expect skies(tab).is_empty() and colors_at(tab, spots) == before
  pick_and_watch(tab, 4)
  expect marked(tab) == ["Violet dawn"] and saturations(tab)[0] == "2% → 32%"
}

test "a trial's scene has the skies too, and neither keeps the choice nor passes it on" {
  set_time_limit(120s)
  log = at_fifth_scene(:ground)
  (own, next) = (log.trials[0].outcrop(4).weather, log.trials[0].outcrop(5).weather)
  other = Weather.all.first_where(it => it != own and it != next) else panic("no third sky")
  tab = open_with_trials(log)
  pick_and_watch(tab, 4)
  expect marked(tab) == [own.title]
  (saved, before) = (all_saved(tab), saturations(tab))
  choose(tab, other.title)
  expect saturations(tab) != before and all_saved(tab) == saved
  tab.click("Next scene")
  wait(1s)
  pick_and_watch(tab, 4)
  expect marked(tab) == [next.title]
}

fn expect_in_view_with_the_picture(tab: BrowserTab, controls: [Text], width: Int, height: Int) {
  expect_on_screen(tab, picture, width, height)
  for control in controls {
    expect_on_screen(tab, control, width, height)
    box = tab.bounding_box(control)
    expect box.y + box.height <= tab.bounding_box(css(".onward")).y
  }

  expect not tab.overflows_horizontally(css("html"))
    and not tab.overflows_horizontally(css(".dimmer"))
}

test "on a phone, the skies and the slider can be reached with the whole picture in view" {
  set_time_limit(120s)
  (width, height) = each((390, 800), (640, 360), (320, 568))
  tab = open_scene(13)
  tab.resize(width, height)
  pick_and_watch(tab, 4)
  controls = skies(tab) + ["White light"]
  if width > height { tab.scroll_by(css("h2"), 0.0, 1000.0) }
  expect_in_view_with_the_picture(tab, controls, width, height)
  expect saturations(tab)[0].starts_with("0%")
  choose(tab, "Green haze")
  expect saturations(tab)[0].starts_with("55%")
  expect_in_view_with_the_picture(tab, controls, width, height)
}

test "on a phone, the keyboard brings each of them into view with the picture, from either end" {
  set_time_limit(120s)
  (width, height) = each((390, 800), (640, 360), (320, 568))
  tab = open_scene(13)
  tab.resize(width, height)
  pick_and_watch(tab, 4)
  for control in (skies(tab) + ["White light"]).reversed() {
    tab.scroll_by(css("h2"), 0.0, if width > height { -1000.0 } else { 1000.0 })
    tab.press("shift+tab")
    expect tab.is_focused(control)
    expect_in_view_with_the_picture(tab, [control], width, height)
  }
}

const unseen = "A heap of stones under a sun and a sky that you can't see"

test "in the canyon and on the cloth, a screen reader is told of the sky once there's a pick" {
  set_time_limit(120s)
  tab = open_scene(10)
  expect tab.name_of(picture) == unseen
  pick_and_watch(tab, 4)
  expect tab.name_of(picture) == "A heap of stones under an amber sun in a crimson sky"
  choose(tab, "Blue dusk")
  expect tab.name_of(picture) == "A heap of stones under an ice-blue sun in an indigo sky"
  tab.click("Next scene")
  wait(1s)
  expect tab.name_of(picture) == unseen

  replace_logbook(tab, book_at_scene(13))
  pick_and_watch(tab, 4)
  choose(tab, "Green haze")
  expect tab.name_of(picture) == "A heap of stones under a lime sun in a jade sky"
}

test "at every station, the picture is described by just the sky that the page names or marks" {
  set_time_limit(120s)
  log = at_fifth_scene(:ground)
  tab = if each(some(1), some(4), some(7), some(11), some(14), none) is some(number) {
    open_scene(number)
  } else {
    open_with_trials(log)
  }

  expect_named_sky_to_be_described(tab)
  tab.click("Stone 4")
  expect_named_sky_to_be_described(tab)
  wait(6s)
  for sky in Weather.all {
    choose(tab, sky.title)
    expect tab.name_of(picture) == "A heap of stones under {sky.description}"
  }
}

fn expect_named_sky_to_be_described(tab: BrowserTab) {
  expect tab.name_of(picture)
    == if Weather.all.first_where(it => tab.has_text(css(".eyebrow"), it.title)) is some(sky) {
      "A heap of stones under {sky.description}"
    } else {
      unseen
    }
}
