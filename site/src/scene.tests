import ./light { Exposure }
import ./plate { Material }

// One pixel of each stone, under an orange sun. Stone 3 is gray, and stone 7's blue cancels the
// sun.
fn fair_draft() -> Draft {
  var paints = List.filled(surface_count, Color(300, 400, 200))
  paints[3] = Color.gray(400)
  paints[7] = Color(200, 400, 800)
  samples = List.filled_by(stone_count, stone => Sample {
    surface: u8(stone),
    exposure: Exposure { sun: 10_000 },
  })

  light = Light { sun: Color(1000, 500, 250), sky: Color(900, 300, 400) }
  Draft { plate: Plate(stone_count, 1, samples), paints, light, answer: 3, decoy: 7 }
}

// The fair draft, with another sample in one pixel.
fn draft_with(at: Int, sample: Sample) -> Draft {
  var samples = copy fair_draft().plate.samples
  samples[at] = sample
  Draft { ..fair_draft(), plate: Plate(stone_count, 1, samples) }
}

test "the decoy starts gray and ends blue, while the answer starts orange and ends gray" {
  scene = Scene.approve(fair_draft())
  expect scene.colors(0)[7] == Pixel.of_levels(2000, 2000, 2000)
  expect scene.colors(fully_white)[7] == Pixel.of_levels(1500, 3000, 6000)
  expect scene.colors(0)[3] == Pixel.of_levels(4000, 2000, 1000)
  expect scene.colors(fully_white)[3] == Pixel.of_levels(3000, 3000, 3000)
}

test "a second stone that's gray, or nearly, is rejected" {
  var draft = fair_draft()
  draft.paints[each(0, 11)] = each(Color.gray(200), Color.gray(0), Color(400, 400, 360))
  expect Scene.approve(draft) fails Rejection.no_single_answer
}

test "an answer that's only nearly gray is rejected" {
  var draft = fair_draft()
  draft.paints[3] = Color(400, 400, 401)
  expect Scene.approve(draft) fails Rejection.no_single_answer
}

test "a decoy that's no grayer on the screen than the answer is rejected" {
  expect Scene.approve(Draft { ..fair_draft(), decoy: each(0, 3) }) fails Rejection.no_decoy
  expect Scene.approve(Draft { ..fair_draft(), light: white }) fails Rejection.no_decoy
}

test "a decoy that's grayer than the answer, but isn't gray, is rejected" {
  var draft = fair_draft()
  draft.paints[7] = Color(210, 400, 800)
  expect Scene.approve(draft) fails Rejection.no_decoy
}

test "a scene whose answer or decoy is out of sight is rejected" {
  draft = draft_with(each(3, 7), Sample { surface: 0, exposure: Exposure { sun: 10_000 } })
  expect Scene.approve(draft) fails Rejection.no_decoy
}

test "one highlight that's too bright is rejected, even if it isn't on a stone" {
  glint = Sample { surface: Material.steel.surface(), exposure: Exposure { sun_glare: 10_001 } }
  expect Scene.approve(draft_with(0, glint)) fails Rejection.undisplayable
}

test "a color that only gets too bright in white light is rejected" {
  draft = draft_with(7, Sample { surface: 7, exposure: Exposure { sun: 20_000 } })
  expect draft.screen_color(7, draft.light) is not none
  expect Scene.approve(draft) fails Rejection.undisplayable
}

// Stone 0 gets so little sun that in `light` its brightest channel is `byte`.
fn dimmed_to(byte: u8, paint: Color, light: Light) -> Draft {
  for sun in 0..10_000 {
    var draft = draft_with(0, Sample { surface: 0, exposure: Exposure { sun: u16(sun) } })
    draft.paints[0] = paint
    if brightest_byte(draft, light) == byte { return draft }
  }

  panic("no exposure gives that byte")
}

fn brightest_byte(draft: Draft, light: Light) -> u8 {
  color = draft.screen_color(0, light) else panic("the stone is out of sight")
  max(color.red, max(color.green, color.blue))
}

test "a stone needs a channel of 40 on the screen, in both lights" {
  // Under an orange sun a blue stone is darker than in white light, and a red one is brighter.
  (paint, darker, brighter) = each(
    (Color(100, 200, 800), fair_draft().light, white),
    (Color(800, 200, 100), white, fair_draft().light),
  )

  expect brightest_byte(dimmed_to(39, paint, darker), brighter) >= 40
  expect Scene.approve(dimmed_to(39, paint, darker)) fails Rejection.hard_to_judge
  expect Scene.approve(dimmed_to(40, paint, darker)) succeeds
}

// Stone 0 is green, under so much glare that in white light it's only `percent` saturated.
fn washed_out_to(percent: Int) -> Draft {
  for sun in 0..10_000 {
    exposure = Exposure { sun: u16(sun), sun_glare: 7000 }
    draft = draft_with(0, Sample { surface: 0, exposure })
    if draft.screen_color(0, white)?.saturation() == percent { return draft }
  }

  panic("no exposure gives that saturation")
}

test "in white light, a wrong stone has to be 5% saturated on the screen" {
  expect Scene.approve(washed_out_to(each(0, 4))) fails Rejection.hard_to_judge
  expect Scene.approve(washed_out_to(5)) succeeds
}

const blue_light = Light { sun: Color(250, 500, 1000), sky: Color(300, 300, 1000) }

test "in another light, the decoy loses its gray and the same paints show new colors" {
  var scene = Scene.approve(fair_draft())
  scene.relight(blue_light)
  expect scene.colors(0)[7] == Pixel.of_levels(500, 2000, 8000)
  expect scene.colors(0)[3] == Pixel.of_levels(1000, 2000, 4000)
  expect scene.colors(100)[3] == Pixel.of_levels(2000, 2500, 3500)
  expect scene.picture(fully_white) == Scene.approve(fair_draft()).picture(fully_white)
}

test "a light that's too bright for one point is dimmed just enough, sun and sky alike" {
  // Each of these fits the screen in white light, and the last only just.
  (sun, light) = each(
    (12_500, blue_light),
    (12_501, Light { sun: Color(247, 495, 990), sky: Color(297, 297, 990) }),
    (15_625, Light { sun: Color(200, 400, 800), sky: Color(240, 240, 800) }),
    (16_666, Light { sun: Color(187, 375, 750), sky: Color(225, 225, 750) }),
  )

  approved =
    Scene.approve(draft_with(7, Sample { surface: 7, exposure: Exposure { sun: u16(sun) } }))
  var scene = copy approved
  scene.relight(blue_light)
  expect scene.light == light
  scene.relight(scene.draft.light)
  expect scene == approved
}
