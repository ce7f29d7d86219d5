// How a sun and a sky turn paint into a color on the screen.
import ./color { Color, Level, Pixel, Thousandths, brightest }

pub data Light { sun: Color, sky: Color }

// This is about as bright as a colored light whose strongest channel is at 1000.
const white_strength = 750

pub const white = Light { sun: Color.gray(white_strength), sky: Color.gray(white_strength) }

pub const fully_white = 200

// How far the reveal has gone.
pub type Whiteness = Int where 0 <= it <= fully_white

pub fn Light.whitened(self, whiteness: Whiteness) -> Light {
  claim if whiteness == 0 { result == self }
  claim if whiteness == fully_white { result == white }

  Light { sun: blend(@sun, white.sun, whiteness), sky: blend(@sky, white.sky, whiteness) }
}

fn blend(from: Color, to: Color, whiteness: Whiteness) -> Color {
  Color {
    red: between(from.red, to.red, whiteness),
    green: between(from.green, to.green, whiteness),
    blue: between(from.blue, to.blue, whiteness),
  }
}

fn between(from: Thousandths, to: Thousandths, whiteness: Whiteness) -> Thousandths {
  (from * (fully_white - whiteness) + to * whiteness) / fully_white
}

// How much of the sun and of the sky comes to the eye from one point, in ten-thousandths. It
// depends on shapes alone, and has no color.
pub data Exposure {
  sun: u16 = 0,
  sky: u16 = 0,
  // Glare is light that no paint has filtered: a highlight, haze, or the sky itself.
  sun_glare: u16 = 0,
  sky_glare: u16 = 0,
}

// The light in one channel, where `brightest` is the most that a screen can give. It rounds
// up, so that no excess is rounded away.
fn Exposure.level(self, paint: Thousandths, sun: Thousandths, sky: Thousandths) -> Int {
  (reflected(paint, @sun, @sun_glare) * sun + reflected(paint, @sky, @sky_glare) * sky + 999_999)
    / 1_000_000
}

fn reflected(paint: Thousandths, matte: u16, glare: u16) -> Int {
  paint * Int(matte) + 1000 * Int(glare)
}

// The color of a point, or none if the screen can't display it. Nothing is ever clipped.
pub fn Light.shade(self, paint: Color, exposure: Exposure) -> Pixel? {
  red = try Level.of(exposure.level(paint.red, @sun.red, @sky.red))
  green = try Level.of(exposure.level(paint.green, @sun.green, @sky.green))
  blue = try Level.of(exposure.level(paint.blue, @sun.blue, @sky.blue))
  Pixel.of_levels(red, green, blue)
}

pub proof fn neutral_paint_is_gray_in_white_light(paint: Color, exposure: Exposure) {
  require paint.is_neutral()
  claim if white.shade(paint, exposure) is some(pixel) { pixel.saturation() == 0 }
}

// A point that the screen can display at both ends of the reveal can be displayed all through it.
pub proof fn stays_displayable(
  light: Light,
  paint: Color,
  exposure: Exposure,
  whiteness: Whiteness,
) {
  require light.shade(paint, exposure) is not none, white.shade(paint, exposure) is not none
  claim light.whitened(whiteness).shade(paint, exposure) is not none

  channel_stays_in_range(exposure, paint.red, light.sun.red, light.sky.red, whiteness)
  channel_stays_in_range(exposure, paint.green, light.sun.green, light.sky.green, whiteness)
  channel_stays_in_range(exposure, paint.blue, light.sun.blue, light.sky.blue, whiteness)
}

// A blend of two lights gives no more than the same blend of what each one gives.
proof fn channel_stays_in_range(
  exposure: Exposure,
  paint: Thousandths,
  sun: Thousandths,
  sky: Thousandths,
  whiteness: Whiteness,
) {
  require exposure.level(paint, sun, sky) <= brightest
  require exposure.level(paint, white_strength, white_strength) <= brightest

  spec sun_now = between(sun, white_strength, whiteness)
  spec sky_now = between(sky, white_strength, whiteness)
  claim exposure.level(paint, sun_now, sky_now) <= brightest

  of_sun = reflected(paint, exposure.sun, exposure.sun_glare)
  of_sky = reflected(paint, exposure.sky, exposure.sky_glare)
  rest = fully_white - whiteness
  mul_monotonic(sun_now * fully_white, sun * rest + white_strength * whiteness, of_sun)
  mul_monotonic(sky_now * fully_white, sky * rest + white_strength * whiteness, of_sky)
  mul_monotonic(of_sun * sun + of_sky * sky, brightest * 1_000_000, rest)
  mul_monotonic((of_sun + of_sky) * white_strength, brightest * 1_000_000, whiteness)
}
