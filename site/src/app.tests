// In the first scene of these tests, stone 1 is the decoy and stone 6 is gray.
import test_tabs { BrowserTab, css, wait }
import ./compose { compose }
import ./darkroom
import ./itinerary { itinerary }
import ./logbook { Logbook }
import ./testing/counting { count_row }
import ./testing/looking {
  colors_at, expect_canvas_to_show, picture, pin_of, spread, stone_spots, swatch,
}
import ./testing/playing { open_page, open_scene, open_with, pick_and_watch }
import ./testing/samples { book_after, book_with, mixed_scores, mixed_twice, play_on, seed }

with test_tabs

test "the light turns white slowly, and then just the tagged stone is gray on the canvas" {
  set_time_limit(120s)
  tab = open_scene(1)
  spots = stone_spots(tab)
  gray_outline = tab.attribute("Stone 6", "points")
  before = colors_at(tab, spots).map(spread)
  expect before[0] + 20 < before[5] and tab.count(css(".tag")) == 0

  tab.click("Stone 1")
  wait(2.5s)
  expect 0 < spread(colors_at(tab, spots)[5]) < before[5]
  expect tab.is_visible("Turning the light white…")
  expect not tab.is_visible("Next scene")
    and not tab.is_visible("Stone 6")
    and tab.count(css(".tag")) == 0

  wait(3s)
  after = colors_at(tab, spots).map(spread)
  expect after[5] == 0 and after.count(it => it < 8) == 1
  expect tab.texts(css(".tag")) == ["Yours: decoy", "True gray"]
  (x, y) = pin_of(tab, "True gray")
  scale = tab.bounding_box(picture).width / 1200.0
  expect spread(tab.color_at(picture, F64(x) * scale, F64(y) * scale)) == 0
  expect tab.attribute(css(".answer"), "points") == gray_outline
  expect tab.is_visible("Next scene")
}

test "the canvas has the darkroom's own bytes, before the reveal, after it and in between" {
  set_time_limit(120s)
  room = darkroom.open(itinerary(seed)[0], 20) else panic("no scene")
  tab = open_scene(1)

  // In this window the canvas is at its own size.
  tab.resize(1700, 896)
  expect tab.bounding_box(picture).width == 1200.0
  expect_canvas_to_show(tab, room.picture(0))
  pick_and_watch(tab, 3)
  expect_canvas_to_show(tab, room.picture(200))
  tab.type("White light", "85")
  wait(1s)
  expect_canvas_to_show(tab, room.picture(85))
}

test "the keyboard alone picks a stone, and goes on to blue dusk" {
  set_time_limit(120s)
  tab = open_scene(1)
  for _ in 0..6 { tab.press("tab") }
  tab.press("enter")
  wait(6s)
  expect tab.texts(css(".tag")) == ["Decoy", "Yours: gray"]
  tab.press("enter")
  wait(1s)
  expect tab.texts(css(".eyebrow")) == ["Scene 2 of 15 · Blue dusk"]
  sky = tab.color_at(picture, 400.0, 10.0)
  expect sky.b > sky.r + 30 and tab.is_visible("Stone 12")
}

test "reloading in the middle of a reveal gives no second pick" {
  set_time_limit(120s)
  tab = open_scene(1)
  tab.click("Stone 3")
  wait(2s)
  tab.reload()
  wait(7s)
  expect tab.texts(css(".tag")) == ["Decoy", "Yours", "True gray"]
}

test "a first visit starts at base camp, and the pick is made in the scene that was shown" {
  set_time_limit(120s)
  tab = open_page()
  expect tab.texts(css(".cues li")) == ["Equipment", "Highlights", "Sky", "Ground"]
  outline = tab.attribute("Stone 4", "points")
  pick_and_watch(tab, 4)
  expect tab.attribute(css(".picked"), "points") == outline
}

test "the third station says which cues have gone" {
  set_time_limit(120s)
  tab = open_scene(7)
  expect tab.texts(css("[aria-current]")) == ["Dust flats"]
  expect tab.texts(css(".cues li")) == ["No equipment", "No highlights", "Sky", "Ground"]
}

test "a near miss is scored, and set beside the decoy and the answer" {
  set_time_limit(120s)
  tab = open_scene(1)
  spots = stone_spots(tab)
  pick_and_watch(tab, 4)
  expect tab.texts(css("h2")) == ["Not far enough"]
  expect tab.texts(css(".score strong")) == ["68%"]
  expect tab.attribute(css(".bar"), "style") == "left: 25%; right: 41%;"
  expect tab.attribute(css(".pick"), "style") == "left: 59%;"

  // On the canvas, the stone does have about a third of the decoy's blue.
  blues = colors_at(tab, [spots[3], spots[0]]).map(it => (F64(it.b) / F64(it.r)).ln())
  expect (blues[0] / blues[1]).is_near(0.32, 0.06)

  expect (swatch(tab, 1, 1), swatch(tab, 1, 3)) == ([87, 87, 87], [79, 112, 135])
  expect (swatch(tab, 3, 1), swatch(tab, 3, 3)) == ([135, 99, 79], [123, 123, 123])
  expect tab.texts(css(".comparison b")) == ["Decoy", "Yours", "True gray"]
  expect tab.texts(css(".comparison p"))
    == ["Saturation 0% → 42%", "Saturation 32% → 17%", "Saturation 42% → 0%"]
}

test "after a right answer, the slider brings back the very same picture" {
  set_time_limit(120s)
  tab = open_scene(1)
  spots = stone_spots(tab)
  before = colors_at(tab, spots)
  pick_and_watch(tab, 6)
  expect tab.texts(css("h2")) == ["That's the gray one"]
  expect tab.texts(css(".score strong")) == ["100%"]
  expect tab.attribute(css(".pick .swatch"), "style") == "background-color: rgb(123, 123, 123);"
  expect colors_at(tab, spots) != before
  tab.type("White light", "0")
  wait(1s)
  expect colors_at(tab, spots) == before
  expect tab.is_visible("Next scene") and not tab.is_visible("Stone 1")
}

test "the report gives each station's average, and what each cue's loss cost" {
  tab = open_with(book_with(mixed_scores))
  expect tab.texts(css(".summary"))
    == ["You found 3 of 15 gray stones. On average, your eyes corrected 51% of the light's color."]
  expect tab.texts(css(".station strong")) == ["88%", "93%", "41%", "41%", "-7%"]

  // On foot, the picks were 0, 40 and 61 points from gray, against 0, 0 and 36 at camp.
  expect tab.texts(css(".lessons strong"))
    == ["Lost 22 points", "Lost 25 points", "No change", "Lost 48 points"]
  expect tab.attribute(css(".station:nth-child(5) .bar"), "style") == "left: 21.5%; right: 75%;"
  expect count_row(tab, 1) == [60, 100, 100]
  last_pebble = css(".trail li:last-child .swatch:last-child")
  expect tab.attribute(last_pebble, "style") == "background-color: rgb(14, 120, 150);"
  expect tab.count(css("[role=switch]")) == 0
  tab.resize(360, 800)
  expect not tab.overflows_horizontally(css("html"))
}

fn expect_too_soon(tab: BrowserTab) {
  expect tab.texts(css("h2")) == ["Too soon to tell which cue you lean on"]
  expect tab.texts(css("h2 + .caveat"))
    == ["Losing the ground cost you most, but that could be chance. A trial will help to tell."]
  expect tab.count(css(".missed")) == 0
}

test "a loss that's lost in the scatter isn't reported as a finding" {
  tab = open_with(book_with(mixed_scores))
  expect_too_soon(tab)
  expect tab.has_text(css("footer"), "Scattered picks need a bigger loss to count.")
}

test "the same loss is a finding once an earlier expedition bears it out" {
  tab = open_with(mixed_twice())
  costs = tab.texts(css(".lessons strong"))
  tab.click("Include 1 earlier expedition")
  expect tab.texts(css(".lessons strong")) == costs
  expect tab.texts(css("h2")) == ["You leaned most on the ground"]
  expect tab.texts(css(".missed h3")) == ["Without the ground"] and tab.count(css(".caveat")) == 0
  tab.click("Include 1 earlier expedition")
  expect_too_soon(tab)
}

test "coming back from too far to gray is a gain, though the average falls" {
  tab = open_with(book_with(List.filled(3, i16(140)) + List.filled(12, i16(100))))
  expect tab.texts(css(".station strong"))[..2] == ["140%", "100%"]
  expect tab.texts(css(".lessons strong"))[0] == "Gained 40 points"
  expect tab.count(css(".missed")) == 0
}

test "each tag leads to the stone that it names, and only neutral paint counts as found" {
  set_time_limit(120s)
  draft = compose(itinerary(seed)[14], darkroom.width, darkroom.height).draft
  gray = draft.paints.find_where(paint => paint.is_neutral()) else panic("no stone is gray")
  other = [0, 1, 2].first_where(it => it != gray and it != draft.decoy) else panic("no other stone")
  (picked, tags, found): (Int, List<(Text, Int)>, Int) = each(
    (gray, [("Yours: gray", gray), ("Decoy", draft.decoy)], 1),
    (draft.decoy, [("True gray", gray), ("Yours: decoy", draft.decoy)], 0),
    (other, [("True gray", gray), ("Decoy", draft.decoy), ("Yours", other)], 0),
  )

  tab = open_scene(15)
  pick_and_watch(tab, picked + 1)
  expect tab.count(css(".tag")) == tags.size
  for (name, stone) in tags {
    (x, y) = pin_of(tab, name)
    expect draft.plate.samples[y * 1200 + x].surface == stone
  }

  expect tab.is_visible("That's the gray one") == (picked == gray)
  expect tab.is_visible("That's the decoy") == (picked == draft.decoy)
  tab.click("See your field report")
  expect tab.has_text(css(".summary"), "You found {found} of 15 gray stones.")
}

test "a tag's pin doesn't slip onto the stone in front of its own" {
  set_time_limit(120s)

  // In this heap, the decoy hides the foot of the gray stone.
  var book = Logbook(270)
  play_on(edit book, List.filled(14, i16(0)))
  draft = compose(itinerary(book.seed)[14], darkroom.width, darkroom.height).draft
  tab = open_with(book)
  tab.resize(each(390, 1700), 896)
  pick_and_watch(tab, 4)
  (x, y) = pin_of(tab, tab.texts(css(".tag.gray"))[0])
  expect draft.plate.samples[y * 1200 + x].surface == draft.answer
}

test "an earlier expedition can be pooled with this one" {
  tab = open_with(book_after([List.filled(15, i16(100))], mixed_scores))
  expect every row in 1..=5 { count_row(tab, row).size == 3 }
  tab.click("Include 1 earlier expedition")
  expect tab.has_text(css(".summary"), "found 18 of 30")
  expect every row in 1..=5 { count_row(tab, row).size == 6 }
  expect tab.texts(css(".station strong")) == ["94%", "97%", "71%", "71%", "47%"]
}

test "on a phone, the last scene leads to the report, and that to a new expedition" {
  set_time_limit(120s)
  tab = open_scene(15)
  tab.resize(360, 740)
  expect tab.texts(css(".eyebrow")) == ["Scene 15 of 15 · Unknown sky"]
  expect tab.has_text(css(".panel"), "a sun and a sky that you can't see")
  pick_and_watch(tab, 2)
  expect not tab.has_text(css(".eyebrow"), "Unknown sky")
  expect not tab.overflows_horizontally(css("html")) and tab.bounding_box(picture).y >= 0.0
  score = tab.texts(css(".score strong"))[0].replace("%", "").to_float() else panic("no score")
  tab.click("See your field report")
  expect tab.texts(css(".station strong"))[4] == "{(score / 3.0).to_fixed(0)}%"
  tab.click("Set out again")
  expect tab.texts(css(".eyebrow")) == ["Scene 1 of 15 · Red dust"]
}

test "the explanation opens and closes" {
  tab = open_with(book_with(mixed_scores))
  tab.click("How it works")
  expect tab.is_visible("Paint times light") and tab.has_text(css("dialog"), "put one cue on trial")
  tab.click("Back to the field")
  expect not tab.is_visible("Paint times light")
}

test "on a small phone, the explanation opens at its beginning, and the keyboard closes it" {
  tab = open_with(book_with(mixed_scores))
  tab.resize(each(320, 640), 480)
  tab.click("How it works")
  expect tab.bounding_box(css("dialog h2")).y >= tab.bounding_box(css("dialog")).y
  tab.press("tab")
  tab.press("enter")
  expect not tab.is_visible("Paint times light")
}

test "starting over asks first, and cuts a reveal short" {
  set_time_limit(120s)
  tab = open_scene(15)
  tab.click("Start over")
  tab.press("escape")
  expect tab.count(css(".trail .swatch")) == 14
  tab.click("Stone 1")
  wait(1s)
  tab.click("Start over")
  tab.click("Erase my picks")
  wait(6s)
  expect tab.count(css(".trail .swatch")) == 0
  expect tab.texts(css("h2")) == ["Which stone is truly gray?"] and tab.is_visible("Stone 1")
}

test "two tabs share one expedition, and a scene takes one pick between them" {
  set_time_limit(120s)
  first = open_scene(15)
  second = open_page()
  expect second.is_visible("Stone 5")
  pick_and_watch(first, 2)
  expect not second.is_visible("Stone 5")
  expect second.texts(css(".score strong")) == first.texts(css(".score strong"))
  second.click("See your field report")
  expect first.is_visible("Field report")
}

test "on a phone that's on its side, the reveal ends with the picture still in sight" {
  set_time_limit(120s)
  tab = open_scene(15)
  tab.resize(844, 340)
  pick_and_watch(tab, 12)
  expect tab.bounding_box(css(".picked")).y >= 0.0
}

test "in any window, the picture stays put through the reveal, and Enter then goes on" {
  set_time_limit(120s)
  tab = open_scene(15)

  // Two widths for each layout, in a window that's too short for the panel and one that isn't.
  tab.resize(each(360, 740, 844, 1280), each(330, 900))
  tab.click("Stone 1")
  top = tab.bounding_box(picture).y
  wait(6s)
  expect tab.bounding_box(picture).y == top
  tab.press("enter")
  expect tab.is_visible("Field report")
}
