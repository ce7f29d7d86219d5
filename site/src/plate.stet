// A plate is a scene's shapes, traced once and without any color. It says which surface each pixel
// sees, and how much sun and sky come from there.
import ./color { Color, Pixel }
import ./light { Exposure, Light }

pub const stone_count = 12

pub type Stone = Int where 0 <= it < stone_count

// What everything other than the stones is made of.
pub type Material =
  | soil
  | enamel
  | rubber
  | steel
  | wood
  | red_ink
  | green_ink
  | blue_ink
  | yellow_ink

pub const surface_count = stone_count + Material.all.size

// Each stone is a surface, with its own number, and the materials come after them.
pub type Surface = u8 where it < surface_count

pub fn Material.surface(self) -> Surface { u8(stone_count + Int(self)) }

pub data Sample { surface: Surface, exposure: Exposure }

pub const samples_per_edge = 4

// The samples begin with one for each pixel, row by row. `edges` lists the pixels that lie on an
// outline, and each of those has `samples_per_edge` more at the end, which smooth it.
pub data Plate { width: Size, height: Size, samples: List<Sample>, edges: List<Size> = [] }

pub fn Plate.pixel_samples(self) -> [Sample] { @samples[..@width * @height] }

pub fn Plate.area_of(self, stone: Stone) -> Int {
  @pixel_samples().count(sample => sample.surface == stone)
}

// A stone has to fill a 250th of the picture, or it's too hidden to judge.
pub fn Plate.shows_every_stone(self) -> Bool {
  for stone in 0..stone_count {
    if @area_of(stone) * 250 <= @width * @height { return false }
  }

  true
}

// The average color of a stone's pixels. It's none if it has none that can be displayed.
pub fn Plate.screen_color(self, stone: Stone, paint: Color, light: Light) -> Pixel? {
  samples = @pixel_samples().filter(sample => sample.surface == stone)
  pixels = samples.filter_map(sample => light.shade(paint, sample.exposure))
  if pixels.is_empty() { none } else { Pixel.average(pixels) }
}

// Turns the color of each sample into the RGBA bytes of each pixel.
pub fn Plate.develop(self, colors: [Pixel]) -> List<u8> {
  area = @width * @height
  var bytes = List.filled(area * 4, u8(255))
  for at, color in colors[..area] { put(edit bytes, at, color) }
  for i, at in @edges {
    first = area + i * samples_per_edge
    put(edit bytes, at, Pixel.average(colors[first..first + samples_per_edge]))
  }

  bytes
}

fn put(edit bytes: [u8], at: Size, color: Pixel) {
  bytes[at * 4] = color.red
  bytes[at * 4 + 1] = color.green
  bytes[at * 4 + 2] = color.blue
}

test "a pixel on an outline is the average of its extra samples" {
  plate = Plate { width: 2, height: 1, samples: [], edges: [1] }
  (dark, pale) = (Pixel { red: 10, green: 20, blue: 30 }, Pixel { red: 50, green: 100, blue: 230 })
  expect plate.develop([pale, dark, dark, dark, dark, pale]) == [50, 100, 230, 255, 20, 40, 80, 255]
}

test "a stone that fills too little of the picture doesn't count as shown" {
  width = each(249, 250)
  samples = List.filled_by(width, at => Sample { surface: u8(min(at, 12)), exposure: Exposure {} })
  expect Plate { width, height: 1, samples }.shows_every_stone() == (width == 249)
}
