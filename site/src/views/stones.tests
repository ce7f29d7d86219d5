// Which stone a pointer picks, and where the tags go. The labels count from 1, so "Stone 7" is
// stone 6 here.
import random
import test_tabs { css, wait }
import ../compose { compose }
import ../itinerary { itinerary }
import ../logbook { Logbook }
import ../plate { Plate }
import ../testing/looking { picture, pin_of }
import ../testing/playing {
  click_at, logged_stone, open_scene, open_with, pick_and_watch, replace_logbook,
}
import ../testing/samples { book_at_scene, play_on, seed }

with test_tabs

test "a click just inside the gray stone picks it, and not the stone behind it" {
  set_time_limit(120s)
  tab = open_scene(9)
  click_at(tab, 20.0, 780.0)
  expect logged_stone(tab) is none
  click_at(tab, 492.0, 445.0)
  expect logged_stone(tab) == 6
  wait(6s)
  expect tab.texts(css("h2")) == ["That's the gray one"]
  expect tab.texts(css(".score strong")) == ["100%"]
}

test "a click near the top of a stone doesn't pick the one above it" {
  set_time_limit(120s)
  tab = open_scene(3)
  click_at(tab, 20.0, 780.0)
  expect logged_stone(tab) is none
  click_at(tab, 561.0, 430.0)
  expect logged_stone(tab) == 6
}

fn shown_at(plate: Plate, x: Int, y: Int) -> Stone? {
  Stone.of(Int(plate.samples[y * plate.width + x].surface))
}

// What shows in a square around a pixel, which reaches `steps` times `step` pixels each way.
fn shown_around(plate: Plate, x: Int, y: Int, steps: Int, step: Int) -> Set<Stone?> {
  var shown = Set<Stone?>()
  for down in -steps..=steps {
    for across in -steps..=steps {
      shown.add(shown_at(plate, x + across * step, y + down * step))
    }
  }

  shown
}

// Pixels that are easy to get wrong. Each is near a nook where three surfaces meet, and just clear
// of the two pixels at an edge where either answer would do.
fn awkward_pixels(plate: Plate) -> List<(Int, Int)> {
  var found = List<(Int, Int)>()
  for y in 8..plate.height - 8 by 2 {
    for x in 8..plate.width - 8 by 2 {
      if shown_around(plate, x, y, 1, 3).size > 1
          and shown_around(plate, x, y, 1, 8).size > 2
          and shown_around(plate, x, y, 2, 1).size == 1 {
        found.push((x, y))
      }
    }
  }

  found
}

test "beside any edge, a click or a tap picks what the picture shows there" {
  set_time_limit(120s)
  (scene, width, height, is_finger) =
    each((2, 1700, 896, false), (8, 390, 800, false), (14, 390, 800, true))
  plate = compose(itinerary(seed)[scene], darkroom.width, darkroom.height).draft.plate
  book = book_at_scene(scene + 1)
  tab = open_with(book)
  tab.resize(width, height)

  var points = awkward_pixels(plate), rng = random.new(scene)
  rng.shuffle(edit points)
  for (x, y) in points[..40] {
    if is_finger {
      tab.finger_down("Pick a stone", F64(x) + 0.5, F64(y) + 0.5)
      tab.finger_up()
    } else {
      click_at(tab, F64(x) + 0.5, F64(y) + 0.5)
    }

    expect (x, y, logged_stone(tab)) == (x, y, shown_at(plate, x, y))

    // Losing the pick offers the scene again, and the time that it takes keeps two clicks from
    // counting as a double.
    replace_logbook(tab, book)
  }
}

test "the ring goes round the stone that a click would pick" {
  set_time_limit(120s)
  tab = open_scene(9)
  tab.point_at("Pick a stone", 492.0, 445.0)
  expect tab.attribute(css(".hovered"), "points") == tab.attribute("Stone 7", "points")
  if each(true, false) { tab.point_at("Pick a stone", 20.0, 780.0) } else { tab.hover(css("h2")) }
  expect tab.count(css(".hovered")) == 0
}

test "a press that slides off its stone picks nothing" {
  set_time_limit(120s)
  tab = open_scene(9)
  tab.drag("Stone 7", each("Stone 8", css("h2")))
  expect logged_stone(tab) is none
  tab.click("Stone 8")
  expect logged_stone(tab) == 7
}

test "a click that no pointer made picks its button's stone, whatever was pressed before" {
  set_time_limit(120s)
  tab = open_scene(9)
  if each(true, false) { tab.right_click("Stone 7") } else { click_at(tab, 20.0, 780.0) }
  wait(1s)
  tab.fire_event("Stone 3", "click")
  expect logged_stone(tab) == 2
}

test "in any window, the tags keep apart, lead to their stones, and cover none of the gray one" {
  set_time_limit(120s)

  // In the first scene the three stones touch, and "Yours: decoy" is the longest name.
  (scene, picked) = each((4, 3), (0, 1), (0, 0))
  draft = compose(itinerary(seed)[scene], darkroom.width, darkroom.height).draft
  tab = open_scene(scene + 1)
  pick_and_watch(tab, picked + 1)
  for (width, height) in [(390, 800), (640, 360), (320, 568), (568, 320), (1280, 800)] {
    tab.resize(width, height)
    (frame, boxes) = (tab.bounding_box(picture), tab.bounding_boxes(css(".tag")))
    scale = 1200.0 / frame.width
    for i, name in tab.texts(css(".tag")) {
      stone = if name == "True gray" {
        draft.answer
      } else if name == "Decoy" {
        draft.decoy
      } else {
        picked
      }

      (pin_x, pin_y) = pin_of(tab, name)
      expect shown_at(draft.plate, pin_x, pin_y) == stone

      box = boxes[i]
      expect boxes.count(other => other.overlaps(box)) == 1
      (left, top) = ((box.x - frame.x) * scale, (box.y - frame.y) * scale)
      (right, bottom) = (left + box.width * scale, top + box.height * scale)
      expect 0.0 <= left and right <= min(left + 320.0, 1200.0)
      expect 0.0 <= top and bottom <= min(top + 60.0, 800.0)
      expect every y in top.to_int_clamped()..bottom.to_int_clamped() {
        every x in left.to_int_clamped()..right.to_int_clamped() {
          shown_at(draft.plate, x, y) != draft.answer
        }
      }
    }
  }
}

test "each tag leads to the stone that it names, and only neutral paint counts as found" {
  set_time_limit(120s)
  draft = compose(itinerary(seed)[14], darkroom.width, darkroom.height).draft
  gray = draft.paints.find_where(paint => paint.is_neutral()) else panic("no stone is gray")
  other = [0, 1, 2].first_where(it => it != gray and it != draft.decoy) else panic("no other stone")
  (picked, tags, found): (Int, List<(Text, Int)>, Int) = each(
    (gray, [("Yours: gray", gray), ("Decoy", draft.decoy)], 1),
    (draft.decoy, [("True gray", gray), ("Yours: decoy", draft.decoy)], 0),
    (other, [("True gray", gray), ("Decoy", draft.decoy), ("Yours", other)], 0),
  )

  tab = open_scene(15)
  pick_and_watch(tab, picked + 1)
  expect tab.count(css(".tag")) == tags.size
  for (name, stone) in tags {
    (x, y) = pin_of(tab, name)
    expect draft.plate.samples[y * 1200 + x].surface == stone
  }

  expect tab.is_visible("That's the gray one") == (picked == gray)
  expect tab.is_visible("That's the decoy") == (picked == draft.decoy)
  tab.click("See your field report")
  expect tab.has_text(css(".summary"), "You found {found} of 15 gray stones.")
}

test "a tag's pin doesn't slip onto the stone in front of its own" {
  set_time_limit(120s)

  // In this heap, the decoy hides the foot of the gray stone.
  var book = Logbook(270)
  play_on(edit book, List.filled(14, i16(0)))
  draft = compose(itinerary(book.seed)[14], darkroom.width, darkroom.height).draft
  tab = open_with(book)
  tab.resize(each(390, 1700), 896)
  pick_and_watch(tab, 4)
  (x, y) = pin_of(tab, tab.texts(css(".tag.gray"))[0])
  expect draft.plate.samples[y * 1200 + x].surface == draft.answer
}
