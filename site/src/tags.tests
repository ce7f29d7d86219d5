import ./compose { compose }
import ./darkroom
import ./itinerary { itinerary }

test "tags with room stay over their stones, and crowded ones part evenly" {
  expect spread([300, 900], 1200) == [300, 900]
  expect spread([580, 620], 1200) == [440, 760]
  expect spread([600, 600, 600], 1200) == [280, 600, 920]
  expect spread([250, 260, 270], 1200) == [160, 480, 800]
  expect spread([930, 940, 950], 1200) == [400, 720, 1040]
}

// How far a point is from a tag's line.
fn distance(point: Point, tag: Tag) -> F64 {
  (across, down) = (F64(tag.center.x - tag.pin.x), F64(tag.center.y - tag.pin.y))
  (x, y) = (F64(point.x - tag.pin.x), F64(point.y - tag.pin.y))
  along = ((x * across + y * down) / (across * across + down * down)).clamp(0.0, 1.0)
  (x - along * across).hypot(y - along * down)
}

// Whether the ends of `other`'s line lie on opposite sides of `tag`'s.
fn straddles(other: Tag, tag: Tag) -> Bool {
  sides = [other.pin, other.center].map(
    end => (end.x - tag.pin.x) * (tag.center.y - tag.pin.y)
      - (end.y - tag.pin.y) * (tag.center.x - tag.pin.x)
  )
  sides[0] * sides[1] < 0
}

test "whichever three stones are tagged, the tags are apart, in the picture and off every stone" {
  set_time_limit(120s)

  // In the last of these heaps, one pin is exactly above another.
  (seed, number): (u32, Int) = each((7, 0), (7, 6), (7, 9), (7, 12), (1, 5))
  scene = compose(itinerary(seed)[number], darkroom.width, darkroom.height)
  survey = Survey(scene)
  var has_stone = List.filled(800, false)
  for at, sample in scene.draft.plate.pixel_samples() {
    if sample.surface < 12 { has_stone[at / 1200] = true }
  }

  for answer in 0..12 {
    for decoy in 0..answer {
      retold = Survey { ..survey, answer, decoy }
      for picked in 0..=decoy {
        tags = tags_for(retold, picked)
        for tag in tags {
          (x, y) = (tag.center.x, tag.center.y)
          expect 160 <= x <= 1040 and 30 <= y <= 770 and not has_stone[y - 30..y + 30].has(true)
          for other in tags.filter(it => it != tag) {
            expect (other.center.x - x).abs() >= 320 or (other.center.y - y).abs() >= 90

            // Lines that met, or ran through another's pin, would leave it unclear which is whose.
            expect distance(other.pin, tag) > 45.0
            expect not (straddles(tag, other) and straddles(other, tag))
          }
        }
      }
    }
  }
}
