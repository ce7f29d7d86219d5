// Colors, as amounts of light and as a screen's bytes. They're whole numbers, so that "neutral" is
// exact and the rules about them can be proved.
import json { Json }

pub type Thousandths = Int where 0 <= it <= 1000

// A linear color: how much a paint reflects, or how brightly a light shines, in each channel.
pub data Color { red: Thousandths, green: Thousandths, blue: Thousandths }

pub fn Color.new(red: Thousandths, green: Thousandths, blue: Thousandths) -> Color {
  Color { red, green, blue }
}

pub fn Color.gray(amount: Thousandths) -> Color { Color(amount, amount, amount) }

// This lets a claim speak of all three at once.
pub type Channel = red | green | blue

pub spec fn Color.amount(self, channel: Channel) -> Thousandths {
  match channel {
    :red => @red
    :green => @green
    :blue => @blue
  }
}

pub fn Color.is_neutral(self) -> Bool {
  claim result == (self == Color { red: @red, green: @red, blue: @red })

  @red == @green and @green == @blue
}

pub fn Color.saturation(self) -> Int {
  claim is_saturation(result, [@red, @green, @blue])

  saturation_of(@red, @green, @blue)
}

// A color as the screen is given it, in sRGB.
pub data Pixel { red: u8, green: u8, blue: u8 }
pub Pixel is Json

pub spec fn Pixel.is_gray(self) -> Bool { @red == @green and @green == @blue }

// Paints are rounded to thousandths, which can tip a channel into the next byte.
pub fn Pixel.is_all_but_gray(self) -> Bool {
  claim result == every a in [@red, @green, @blue] {
    every b in [@red, @green, @blue] { Int(a) - Int(b) <= 1 }
  }

  max(@red, max(@green, @blue)) - min(@red, min(@green, @blue)) <= 1
}

// Its brightest channel.
pub fn Pixel.brightness(self) -> u8 { max(@red, max(@green, @blue)) }

pub fn Pixel.saturation(self) -> Int {
  claim is_saturation(result, [Int(@red), Int(@green), Int(@blue)])
  claim (result == 0) == @is_gray()

  saturation_of(@red, @green, @blue)
}

pub fn Pixel.average(pixels: [Pixel]) -> Pixel {
  require not pixels.is_empty()
  claim is_nearest(result.red, pixels.sum(pixel => Int(pixel.red)), pixels.size)
  claim is_nearest(result.green, pixels.sum(pixel => Int(pixel.green)), pixels.size)
  claim is_nearest(result.blue, pixels.sum(pixel => Int(pixel.blue)), pixels.size)

  // Averaging never puts a tint on gray.
  claim if every pixel in pixels { pixel.is_gray() } { result.is_gray() }

  Pixel {
    red: mean(pixels, pixel => pixel.red),
    green: mean(pixels, pixel => pixel.green),
    blue: mean(pixels, pixel => pixel.blue),
  }
}

// No whole number is nearer to `total / count`.
pub spec fn is_nearest(whole: Int, total: Int, count: Int) -> Bool {
  2 * (whole * count - total).abs() <= count
}

fn mean(pixels: [Pixel], channel: fn(Pixel) -> u8) -> u8 {
  u8((pixels.sum(pixel => Int(channel(pixel))) + pixels.size / 2) / pixels.size)
}

// `percent` is the least that covers the widest gap between channels, as a share of the strongest.
spec fn is_saturation(percent: Int, channels: [Int]) -> Bool {
  (least, most) = (channels.min() else 0, channels.max() else 0)
  if most == 0 {
    percent == 0
  } else {
    (percent - 1) * most < (most - least) * 100 <= percent * most
  }
}

// How far a color is from gray, as a percentage. It rounds up, so that only a true gray gets 0.
fn saturation_of(red: Thousandths, green: Thousandths, blue: Thousandths) -> Int {
  claim 0 <= result <= 100
  claim (result == 0) == (red == green and green == blue)

  most = max(red, max(green, blue))
  least = min(red, min(green, blue))
  if most == 0 { 0 } else { ((most - least) * 100).ceil_div(most) }
}

pub const brightest = 10_000

// An amount of light that one channel of the screen can give.
pub type Level = Int where 0 <= it <= brightest

const srgb_bytes: List<u8> = List.filled_by(brightest + 1, level => srgb_byte(level))

fn srgb_byte(level: Int) -> u8 {
  linear = F64(level) / F64(brightest)
  encoded = if linear <= 0.0031308 { 12.92 * linear } else { 1.055 * linear.pow(1.0 / 2.4) - 0.055 }
  u8((encoded * 255.0).round().to_int_clamped(0, 255))
}

pub fn Pixel.of_levels(red: Level, green: Level, blue: Level) -> Pixel {
  claim if red == green and green == blue { result.is_gray() }

  Pixel { red: srgb_bytes[red], green: srgb_bytes[green], blue: srgb_bytes[blue] }
}

expect Pixel.of_levels(0, 1800, brightest) == Pixel { red: 0, green: 118, blue: 255 }
expect Pixel.of_levels(10, 500, 5000) == Pixel { red: 3, green: 63, blue: 188 }
expect Color(400, 300, 100).saturation() == 75
expect Color(1000, 1000, 999).saturation() == 1
expect Color.gray(0).saturation() == 0
