// The rules of the game. Anything can propose a Draft, but only one that keeps every rule becomes a
// Scene, and only a Scene can be drawn.
import ./color { Color, Pixel }
import ./light {
  Light, Whiteness, dimmest_is_displayable, fully_white, least_strength, stays_displayable, white,
}
import ./plate { Plate, Sample, Stone, pixel_at, shades_are_drawn, stone_count, surface_count }

// Every wrong stone's paint is at least this saturated, so that none is gray to the eye.
const least_paint_saturation = 15

// On the screen, the answer is at least this much more saturated than the decoy.
const decoy_margin = 15

// Every stone's screen color has a channel that's at least this, in the scene's light and in white.
const least_brightness = 40

// In white light, every wrong stone's screen color is at least this saturated.
const least_revealed_saturation = 5

pub type Paints = List<Color> where it.size == surface_count

pub data Draft { plate: Plate, paints: Paints, light: Light, answer: Stone, decoy: Stone }

pub type Rejection = no_single_answer | undisplayable | no_decoy | hard_to_judge

// `light` is what it's shown in, which is the draft's own until another is tried.
pub type Scene { pub readonly draft: Draft, pub readonly light: Light }
  // In any light they're the same stones in the same paints, with the same answer and decoy.
  claim every method { @draft == old @draft }
  claim @draft.fits_screen(@light)
  claim every stone in 0..stone_count {
    @draft.paints[stone].is_neutral() == (stone == @draft.answer)
  }
  // Nobody is told that they're wrong for picking a stone that's all but gray.
  claim every stone in 0..stone_count {
    stone == @draft.answer or @draft.paints[stone].saturation() >= 15
  }
  claim @draft.screen_color(@draft.decoy, @draft.light) is some(decoy)
    and @draft.screen_color(@draft.answer, @draft.light) is some(answer)
    and decoy.saturation() + 15 <= answer.saturation()
  // The page says that the decoy comes out gray, and scores every pick from there.
  claim @draft.screen_color(@draft.decoy, @draft.light) is some(decoy) and decoy.is_all_but_gray()
  claim every sample in @draft.plate.samples {
    @draft.shade(sample, @draft.light) is not none and @draft.shade(sample, white) is not none
  }
  // No stone is too dark to judge, in either light.
  claim every stone in 0..stone_count {
    every light in [@draft.light, white] {
      @draft.screen_color(stone, light) is some(color)
        and (color.red >= 40 or color.green >= 40 or color.blue >= 40)
    }
  }
  // Glare never leaves a wrong stone looking gray at the end of the reveal.
  claim every stone in 0..stone_count {
    stone == @draft.answer
      or (@draft.screen_color(stone, white) is some(color) and color.saturation() >= 5)
  }

pub fn Scene.approve(take draft: Draft) -> Scene {
  claim succeeds
    == (draft.has_single_answer()
      and draft.is_displayable()
      and draft.has_decoy()
      and (every stone: Stone { draft.can_judge(stone) }))
  claim if succeeds { result.draft == draft and result.light == draft.light }

  if not draft.has_single_answer() { fail Rejection.no_single_answer }
  if not draft.is_displayable() { fail Rejection.undisplayable }
  if not draft.has_decoy() { fail Rejection.no_decoy }
  for stone in 0..stone_count {
    if not draft.can_judge(stone) { fail Rejection.hard_to_judge }
  }

  Scene { light: draft.light, draft }
}

// The paints were chosen for the draft's own light, so another can be too bright for the screen.
// It's then dimmed, since clipping would change the colors.
pub fn Scene.relight(edit self, wanted: Light) {
  claim if @draft.fits_screen(wanted) { @light == wanted }
  claim @is_lit_by(wanted)

  for strength in reverse least_strength + 1..=100 {
    if @draft.fits_screen(wanted.dimmed(strength)) {
      @light = wanted.dimmed(strength)
      return
    }
  }

  prove every sample in @draft.plate.samples {
    @draft.shade(sample, wanted.dimmed(least_strength)) is not none
  } by {
    dimmest_is_displayable(wanted, @draft.paints[sample.surface], sample.exposure)
  }

  @light = wanted.dimmed(least_strength)
}

// Its light is `wanted`, dimmed no more than it has to be, and by a quarter at most.
pub spec fn Scene.is_lit_by(self, wanted: Light) -> Bool {
  any strength in 75..=100 {
    @light == wanted.dimmed(strength)
      and every brighter in strength + 1..=100 { not @draft.fits_screen(wanted.dimmed(brighter)) }
  }
}

// The color of each sample, at one moment of the reveal.
pub fn Scene.colors(self, whiteness: Whiteness) -> List<Pixel> {
  // Every moment has the same samples in the same paints. Only the light depends on `whiteness`.
  claim result.size == @draft.plate.samples.size
  claim every i, sample in @draft.plate.samples {
    @light.whitened(whiteness).shade(@draft.paints[sample.surface], sample.exposure)
      == some(result[i])
  }

  // The reveal never contradicts the verdict.
  claim every i, sample in @draft.plate.samples {
    if whiteness == fully_white and sample.surface == @draft.answer { result[i].saturation() == 0 }
  }

  // No step of the reveal has a color that would have to be clipped.
  claim never panics

  prove every sample in @draft.plate.samples {
    @draft.shade(sample, @light.whitened(whiteness)) is not none
  } by {
    reveal_is_displayable(self, sample, whiteness)
  }

  light = @light.whitened(whiteness)
  @draft.plate.samples.map(
    sample => @draft.shade(sample, light) else panic("a color is out of range")
  )
}

// The RGBA bytes of each pixel, at one moment of the reveal.
pub fn Scene.picture(self, whiteness: Whiteness) -> List<u8> {
  claim @is_shown_by(result, whiteness)
  claim never panics

  @draft.plate.develop(@colors(whiteness))
}

// The picture is made of the scene's colors. Once the light is white, the answer is exactly gray in
// it, except where its outline blends into another surface.
pub spec fn Scene.is_shown_by(self, bytes: [u8], whiteness: Whiteness) -> Bool {
  plate = @draft.plate
  plate.is_picture_of(bytes, @colors(whiteness)) and every at in 0..plate.width * plate.height {
    if whiteness == fully_white and plate.sees_only(at, @draft.answer) {
      pixel_at(bytes, at).is_gray()
    }
  }
}

// Whichever lights were tried, the slider's white end is the same picture, byte for byte.
pub proof fn white_end_is_the_same(one: Scene, other: Scene) {
  require one.draft == other.draft
  claim one.picture(fully_white) == other.picture(fully_white)
}

// So `Scene.colors` never meets a color that it would have to clip, or panic at.
pub proof fn reveal_is_displayable(scene: Scene, sample: Sample, whiteness: Whiteness) {
  require scene.draft.plate.samples.has(sample)
  claim scene.draft.shade(sample, scene.light.whitened(whiteness)) is not none

  stays_displayable(scene.light, scene.draft.paints[sample.surface], sample.exposure, whiteness)
}

// The decoy's rule is about the colors that are drawn: a stone's screen color is their average.
pub proof fn screen_color_is_drawn(scene: Scene, stone: Stone, whiteness: Whiteness) {
  spec plate = scene.draft.plate
  spec light = scene.light.whitened(whiteness)
  spec own = plate.colors_of(stone, scene.colors(whiteness), plate.width * plate.height)
  claim scene.draft.screen_color(stone, light)
    == if own.is_empty() { none } else { some(Pixel.average(own)) }

  proof shades_are_drawn(
    plate,
    stone,
    scene.draft.paints[stone],
    light,
    scene.colors(whiteness),
    plate.width * plate.height,
  )
}

pub fn Draft.screen_color(self, stone: Stone, light: Light) -> Pixel? {
  @plate.screen_color(stone, @paints[stone], light)
}

fn Draft.shade(self, sample: Sample, light: Light) -> Pixel? {
  light.shade(@paints[sample.surface], sample.exposure)
}

fn Draft.has_single_answer(self) -> Bool {
  for stone in 0..stone_count {
    if stone != @answer and @paints[stone].saturation() < least_paint_saturation { return false }
  }

  @paints[@answer].is_neutral()
}

pub fn Draft.fits_screen(self, light: Light) -> Bool {
  @plate.samples.all(sample => @shade(sample, light) is not none)
}

fn Draft.is_displayable(self) -> Bool {
  @plate.samples.all(
    sample => @shade(sample, @light) is not none and @shade(sample, white) is not none
  )
}

fn Draft.has_decoy(self) -> Bool {
  decoy = @screen_color(@decoy, @light) else return false
  answer = @screen_color(@answer, @light) else return false
  decoy.is_all_but_gray() and decoy.saturation() + decoy_margin <= answer.saturation()
}

fn Draft.can_judge(self, stone: Stone) -> Bool {
  seen = @screen_color(stone, @light) else return false
  revealed = @screen_color(stone, white) else return false
  min(seen.brightness(), revealed.brightness()) >= least_brightness
    and (stone == @answer or revealed.saturation() >= least_revealed_saturation)
}
