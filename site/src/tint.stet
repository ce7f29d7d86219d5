// Color with its brightness left out. On this logarithmic scale, the tint that reaches the eye is
// the paint's plus the light's, so correcting for the light is a subtraction.
import ./color { Color, Pixel, Thousandths }

// `warm` runs from blue to red, and `green` from magenta to green. Gray is at zero.
pub data Tint { warm: F64 = 0.0, green: F64 = 0.0 }
pub Tint is vector

const root_2 = 2.0.sqrt()
const root_6 = 6.0.sqrt()

fn Tint.of_channels(red: F64, green: F64, blue: F64) -> Tint {
  Tint { warm: (red / blue).ln() / root_2, green: (green * green / (red * blue)).ln() / root_6 }
}

pub fn Tint.of_paint(paint: Color) -> Tint {
  Tint.of_channels(F64(paint.red), F64(paint.green), F64(paint.blue))
}

// A screen's light goes as roughly the 2.2th power of its bytes.
pub fn Tint.of_pixel(pixel: Pixel) -> Tint {
  Tint.of_channels(F64(pixel.red), F64(pixel.green), F64(pixel.blue)) * 2.2
}

// Goes `along` times as far as this tint does, and then `across` times as far at a right angle.
pub fn Tint.step(self, along: F64, across: F64) -> Tint {
  Tint { warm: @warm * along - @green * across, green: @green * along + @warm * across }
}

fn Tint.dot(self, other: Tint) -> F64 { @warm * other.warm + @green * other.green }

// The paint of this tint that reflects `lightness` of the light, on average. There's none if a
// channel would have to reflect more light than it gets.
pub fn Tint.paint(self, lightness: F64) -> Color? {
  red = (@warm / root_2 - @green / root_6).exp()
  green = (2.0 * @green / root_6).exp()
  blue = (-@warm / root_2 - @green / root_6).exp()
  scale = 3.0 * lightness / (red + green + blue)
  Color(try thousandths(red * scale), try thousandths(green * scale), try thousandths(blue * scale))
}

fn thousandths(share: F64) -> Thousandths? { Thousandths.of(try (share * 1000.0).round().to_int()) }

// How much of the light's color someone discounted, if they took `picked` for gray. It's 0% for the
// decoy, which is gray on the screen, and 100% for neutral paint. This is Brunswik's ratio.
pub fn correction(picked: Color, decoy: Color) -> Int {
  full = Tint.of_paint(decoy)
  percent = 100.0 * (1.0 - Tint.of_paint(picked).dot(full) / full.dot(full))
  percent.round().to_int() else panic("the decoy has no tint")
}

test "correction runs from the decoy to gray, and on past both" {
  decoy = Color(100, 400, 900)
  expect correction(Color(50, 200, 450), decoy) == 0
  expect correction(Color(100, 200, 300), decoy) == 50
  expect correction(Color.gray(each(120, 700)), decoy) == 100
  expect correction(Color(600, 300, 200), decoy) == 150
  expect correction(Color(10, 80, 270), decoy) == -50
}

expect Tint {}.paint(0.3) == Color.gray(300)
expect Tint.of_paint(Color(100, 200, 600)).paint(0.15) == Color(50, 100, 300)
expect Tint.of_paint(Color(100, 200, 600)).paint(0.6) is none
