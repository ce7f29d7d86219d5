import ./compose { Outcrop, compose }
import ./outline { Point }

// A point is inside if a line from it crosses the outline an odd number of times.
fn is_inside(point: Point, corners: [Point]) -> Bool {
  var crossings = 0
  for i, a in corners {
    b = corners[(i + 1) % corners.size]
    if (a.y > point.y) == (b.y > point.y) { continue }
    if point.x < a.x + (b.x - a.x) * (point.y - a.y) / (b.y - a.y) { crossings += 1 }
  }

  crossings % 2 == 1
}

test "each outline covers its own stone, and hardly any of another" {
  set_time_limit(120s)
  scene = compose(Outcrop { seed: each(0..4), station: :cloth, weather: :red_dust }, 450, 300)
  for stone, specimen in Survey(scene).specimens {
    var own = 0, others = 0
    for at, sample in scene.draft.plate.pixel_samples() {
      if sample.surface >= stone_count { continue }
      if not is_inside(Point { x: at % 450, y: at / 450 }, specimen.outline.corners) { continue }
      if sample.surface == stone { own += 1 } else { others += 1 }
    }

    area = scene.draft.plate.area_of(stone)
    expect own * 100 > area * 88 and others * 100 < area * 3
  }
}

test "the answer is gray when it's revealed, and the decoy when it's seen" {
  survey =
    Survey(compose(Outcrop { seed: each(0..4), station: :camp, weather: :blue_dusk }, 120, 80))
  (answer, decoy) = (survey.specimens[survey.answer], survey.specimens[survey.decoy])
  expect answer.revealed.saturation() == 0 and answer.seen.saturation() > 20
  expect decoy.seen.saturation() < 3 and decoy.revealed.saturation() > 20
  expect (answer.correction, decoy.correction) == (100, 0)
}
