// How a sun and a sky turn paint into a color on the screen.
import ./color { Channel, Color, Level, Pixel, Thousandths, brightest }

pub data Light { sun: Color, sky: Color }

// This is about as bright as a colored light whose strongest channel is at 1000.
const white_strength = 750

pub const white = Light { sun: Color.gray(white_strength), sky: Color.gray(white_strength) }

pub const fully_white = 200

// How far the reveal has gone.
pub type Whiteness = Int where 0 <= it <= fully_white

pub fn Light.whitened(self, whiteness: Whiteness) -> Light {
  claim if whiteness == 0 { result == self }
  claim if whiteness == fully_white { result == white }
  claim has_faded(@sun, result.sun, whiteness) and has_faded(@sky, result.sky, whiteness)

  Light { sun: blend(@sun, white.sun, whiteness), sky: blend(@sky, white.sky, whiteness) }
}

// Every channel has gone the same share of its way to white, to within a thousandth.
spec fn has_faded(start: Color, now: Color, whiteness: Whiteness) -> Bool {
  every channel: Channel {
    way = white_strength - start.amount(channel)
    gone = now.amount(channel) - start.amount(channel)
    (gone * fully_white - way * whiteness).abs() < fully_white
  }
}

// From any step to any later one, no channel moves away from white or goes past it.
pub proof fn light_never_goes_backward(light: Light, earlier: Whiteness, later: Whiteness) {
  require earlier <= later
  claim is_on_the_way(light.whitened(earlier).sun, light.whitened(later).sun, white.sun)
  claim is_on_the_way(light.whitened(earlier).sky, light.whitened(later).sky, white.sky)

  prove every amount: Thousandths {
    is_between(
      between(amount, white_strength, earlier),
      between(amount, white_strength, later),
      white_strength,
    )
  } by {
    channel_never_goes_backward(amount, earlier, later)
  }
}

proof fn channel_never_goes_backward(amount: Thousandths, earlier: Whiteness, later: Whiteness) {
  require earlier <= later
  claim is_between(
    between(amount, white_strength, earlier),
    between(amount, white_strength, later),
    white_strength,
  )
}

spec fn is_between(start: Int, now: Int, end: Int) -> Bool {
  start <= now <= end or start >= now >= end
}

spec fn is_on_the_way(start: Color, now: Color, end: Color) -> Bool {
  every channel: Channel {
    is_between(start.amount(channel), now.amount(channel), end.amount(channel))
  }
}

// An amber sun only gets paler. It's never green or pink on the way.
pub proof fn light_keeps_its_hue(light: Light, whiteness: Whiteness) {
  claim has_same_hue(light.sun, light.whitened(whiteness).sun, whiteness)
  claim has_same_hue(light.sky, light.whitened(whiteness).sky, whiteness)
}

// No channel overtakes another, and the gaps between them all shrink in proportion, to within a
// thousandth.
spec fn has_same_hue(start: Color, now: Color, whiteness: Whiteness) -> Bool {
  every a: Channel {
    every b: Channel {
      (gap, gap_now) = (start.amount(a) - start.amount(b), now.amount(a) - now.amount(b))
      (gap < 0 or gap_now >= 0)
        and (gap_now * fully_white - gap * (fully_white - whiteness)).abs() < fully_white
    }
  }
}

fn blend(from: Color, to: Color, whiteness: Whiteness) -> Color {
  Color {
    red: between(from.red, to.red, whiteness),
    green: between(from.green, to.green, whiteness),
    blue: between(from.blue, to.blue, whiteness),
  }
}

fn between(from: Thousandths, to: Thousandths, whiteness: Whiteness) -> Thousandths {
  (from * (fully_white - whiteness) + to * whiteness) / fully_white
}

// At this share of its strength, no channel of any light is brighter than white's.
pub const least_strength = white_strength / 10

// A percentage.
pub type Strength = Int where least_strength <= it <= 100

pub fn Light.dimmed(self, strength: Strength) -> Light {
  claim if strength == 100 { result == self }
  claim is_dimmed(@sun, result.sun, strength) and is_dimmed(@sky, result.sky, strength)

  Light { sun: dim(@sun, strength), sky: dim(@sky, strength) }
}

// Every channel keeps the same share, to within a thousandth, so the color stays as it was.
spec fn is_dimmed(start: Color, now: Color, strength: Strength) -> Bool {
  every channel: Channel {
    (now.amount(channel) * 100 - start.amount(channel) * strength).abs() < 100
  }
}

fn dim(color: Color, strength: Strength) -> Color {
  Color(color.red * strength / 100, color.green * strength / 100, color.blue * strength / 100)
}

// How much of the sun and of the sky comes to the eye from one point, in ten-thousandths. It
// depends on shapes alone, and has no color.
pub data Exposure {
  sun: u16 = 0,
  sky: u16 = 0,
  // Glare is light that no paint has filtered: a highlight, haze, or the sky itself.
  sun_glare: u16 = 0,
  sky_glare: u16 = 0,
}

// The light in one channel, where `brightest` is the most that a screen can give. It rounds
// up, so that no excess is rounded away.
fn Exposure.level(self, paint: Thousandths, sun: Thousandths, sky: Thousandths) -> Int {
  (reflected(paint, @sun, @sun_glare) * sun + reflected(paint, @sky, @sky_glare) * sky + 999_999)
    / 1_000_000
}

fn reflected(paint: Thousandths, matte: u16, glare: u16) -> Int {
  paint * Int(matte) + 1000 * Int(glare)
}

// The color of a point, or none if the screen can't display it. Nothing is ever clipped.
pub fn Light.shade(self, paint: Color, exposure: Exposure) -> Pixel? {
  claim (result is none)
    == any channel: Channel { @reaching(paint, exposure, channel) > 1_000_000 * brightest }
  claim if result is some(pixel) {
    pixel == Pixel.of_levels(
      @reaching(paint, exposure, :red).ceil_div(1_000_000),
      @reaching(paint, exposure, :green).ceil_div(1_000_000),
      @reaching(paint, exposure, :blue).ceil_div(1_000_000),
    )
  }

  red = try Level.of(exposure.level(paint.red, @sun.red, @sky.red))
  green = try Level.of(exposure.level(paint.green, @sun.green, @sky.green))
  blue = try Level.of(exposure.level(paint.blue, @sun.blue, @sky.blue))
  Pixel.of_levels(red, green, blue)
}

// Exactly how much light reaches the eye, in millionths of a level. Paint filters what it
// scatters, and leaves glare alone.
spec fn Light.reaching(self, paint: Color, exposure: Exposure, channel: Channel) -> Int {
  (sun, sky) = (@sun.amount(channel), @sky.amount(channel))
  paint.amount(channel) * (sun * exposure.sun + sky * exposure.sky)
    + 1000 * (sun * exposure.sun_glare + sky * exposure.sky_glare)
}

pub proof fn neutral_paint_is_gray_in_white_light(paint: Color, exposure: Exposure) {
  require paint.is_neutral()
  claim if white.shade(paint, exposure) is some(pixel) { pixel.saturation() == 0 }
}

// So there's always a strength at which a point fits the screen, if it does in white light.
pub proof fn dimmest_is_displayable(light: Light, paint: Color, exposure: Exposure) {
  require white.shade(paint, exposure) is not none
  claim light.dimmed(least_strength).shade(paint, exposure) is not none
}

// A point that the screen can display at both ends of the reveal can be displayed all through it.
pub proof fn stays_displayable(
  light: Light,
  paint: Color,
  exposure: Exposure,
  whiteness: Whiteness,
) {
  require light.shade(paint, exposure) is not none, white.shade(paint, exposure) is not none
  claim light.whitened(whiteness).shade(paint, exposure) is not none

  channel_stays_in_range(exposure, paint.red, light.sun.red, light.sky.red, whiteness)
  channel_stays_in_range(exposure, paint.green, light.sun.green, light.sky.green, whiteness)
  channel_stays_in_range(exposure, paint.blue, light.sun.blue, light.sky.blue, whiteness)
}

// A blend of two lights gives no more than the same blend of what each one gives.
proof fn channel_stays_in_range(
  exposure: Exposure,
  paint: Thousandths,
  sun: Thousandths,
  sky: Thousandths,
  whiteness: Whiteness,
) {
  require exposure.level(paint, sun, sky) <= brightest
  require exposure.level(paint, white_strength, white_strength) <= brightest

  spec sun_now = between(sun, white_strength, whiteness)
  spec sky_now = between(sky, white_strength, whiteness)
  claim exposure.level(paint, sun_now, sky_now) <= brightest

  of_sun = reflected(paint, exposure.sun, exposure.sun_glare)
  of_sky = reflected(paint, exposure.sky, exposure.sky_glare)
  rest = fully_white - whiteness
  mul_monotonic(sun_now * fully_white, sun * rest + white_strength * whiteness, of_sun)
  mul_monotonic(sky_now * fully_white, sky * rest + white_strength * whiteness, of_sky)
  mul_monotonic(of_sun * sun + of_sky * sky, brightest * 1_000_000, rest)
  mul_monotonic((of_sun + of_sky) * white_strength, brightest * 1_000_000, whiteness)
}
