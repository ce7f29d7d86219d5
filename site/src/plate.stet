// A plate is a scene's shapes, traced once and without any color. It says which surface each pixel
// sees, and how much sun and sky come from there.
import ./color { Color, Pixel }
import ./light { Exposure, Light, white }

pub const stone_count = 12

pub type Stone = Int where 0 <= it < stone_count

// What everything other than the stones is made of.
pub type Material =
  | soil
  | enamel
  | rubber
  | steel
  | wood
  | red_ink
  | green_ink
  | blue_ink
  | yellow_ink

pub const surface_count = stone_count + Material.all.size

// Each stone is a surface, with its own number, and the materials come after them.
pub type Surface = u8 where it < surface_count

pub fn Material.surface(self) -> Surface { u8(stone_count + Int(self)) }

pub data Sample { surface: Surface, exposure: Exposure }

pub const samples_per_edge = 4

// The samples begin with one for each pixel, row by row. `edges` lists the pixels that lie on an
// outline, and each of those has `samples_per_edge` more at the end, which smooth it.
pub type Plate {
  pub readonly width: Size,
  pub readonly height: Size,
  pub readonly samples: List<Sample>,
  edges: List<Size> = [],
}
  claim @samples.size == @width * @height + @edges.size * samples_per_edge
  claim every at in @edges { at < @width * @height }
  claim every j in 0..@edges.size {
    every i in 0..j { @edges[i] < @edges[j] }
  }

pub fn Plate.new(width: Size, height: Size, take samples: List<Sample>) -> Plate {
  require samples.size == width * height

  Plate { width, height, samples }
}

// Gives a pixel on an outline its extra samples. Pixels have to come in order.
pub fn Plate.smooth(edit self, at: Size, extra: [Sample]) {
  require at < @width * @height, extra.size == samples_per_edge
  require @edges.last() is none or @edges[@edges.size - 1] < at
  claim @samples == old @samples + extra and @sources(at) == (old @samples.size, @samples.size)

  @edges.push(at)
  @samples.extend(extra)
}

pub fn Plate.pixel_samples(self) -> [Sample] { @samples[..@width * @height] }

// The positions of the samples that a pixel is made of, from the first to just past the last.
pub spec fn Plate.sources(self, at: Int) -> (Int, Int) {
  edge = @edges.find(at) else return (at, at + 1)
  first = @width * @height + edge * samples_per_edge
  (first, first + samples_per_edge)
}

// No other surface is blended into the pixel.
pub spec fn Plate.sees_only(self, at: Int, stone: Stone) -> Bool {
  (first, end) = @sources(at)
  every i in first..end { @samples[i].surface == stone }
}

pub fn Plate.area_of(self, stone: Stone) -> Int {
  @pixel_samples().count(sample => sample.surface == stone)
}

// A stone has to fill a 250th of the picture, or it's too hidden to judge.
pub fn Plate.shows_every_stone(self) -> Bool {
  for stone in 0..stone_count {
    if @area_of(stone) * 250 <= @width * @height { return false }
  }

  true
}

// The average color of a stone's pixels. It's none if it has none that can be displayed.
pub fn Plate.screen_color(self, stone: Stone, paint: Color, light: Light) -> Pixel? {
  claim if paint.is_neutral() and light == white and result is some(color) { color.is_gray() }

  samples = @pixel_samples().filter(sample => sample.surface == stone)
  pixels = samples.filter_map(sample => light.shade(paint, sample.exposure))
  if pixels.is_empty() { none } else { Pixel.average(pixels) }
}

// A stone's share of the first `count` colors.
pub spec fn Plate.colors_of(self, stone: Stone, colors: [Pixel], count: Int) -> [Pixel] {
  range_list(0, count).filter(at => @samples[at].surface == stone).map(at => colors[at])
}

pub proof fn shades_are_drawn(
  plate: Plate,
  stone: Stone,
  paint: Color,
  light: Light,
  colors: [Pixel],
  count: Int,
) {
  require 0 <= count <= plate.samples.size, colors.size == plate.samples.size
  require every at, sample in plate.samples {
    if sample.surface == stone { light.shade(paint, sample.exposure) == some(colors[at]) }
  }

  claim plate.colors_of(stone, colors, count)
    == plate.samples[..count]
      .filter(sample => sample.surface == stone)
      .filter_map(sample => light.shade(paint, sample.exposure))

  if count > 0 {
    shades_are_drawn(plate, stone, paint, light, colors, count - 1)
  }
}

// Turns the color of each sample into the RGBA bytes of each pixel.
pub fn Plate.develop(self, colors: [Pixel]) -> List<u8> {
  require colors.size == @samples.size
  claim @is_picture_of(result, colors)

  area = @width * @height
  var bytes = List.filled(area * 4, u8(255))
  for at, color in colors[..area] {
    invariant every p in 0..area { bytes[p * 4 + 3] == 255 }
    invariant every p in 0..at { pixel_at(bytes, p) == colors[p] }

    put(edit bytes, at, color)
  }

  for i, at in @edges {
    invariant every p in 0..area { bytes[p * 4 + 3] == 255 }
    invariant every p in 0..area { @edges.has(p) or pixel_at(bytes, p) == colors[p] }
    invariant every done in 0..i {
      pixel_at(bytes, @edges[done]) == Pixel.average(
        colors[area + done * samples_per_edge..area + done * samples_per_edge + samples_per_edge]
      )
    }

    first = area + i * samples_per_edge
    put(edit bytes, at, Pixel.average(colors[first..first + samples_per_edge]))
  }

  bytes
}

// Each pixel is opaque, and has the average color of its own samples.
pub spec fn Plate.is_picture_of(self, bytes: [u8], colors: [Pixel]) -> Bool {
  bytes.size == @width * @height * 4 and every at in 0..@width * @height {
    (first, end) = @sources(at)
    pixel_at(bytes, at) == Pixel.average(colors[first..end]) and bytes[at * 4 + 3] == 255
  }
}

// What a canvas shows for these RGBA bytes.
pub spec fn pixel_at(bytes: [u8], at: Int) -> Pixel {
  Pixel { red: bytes[at * 4], green: bytes[at * 4 + 1], blue: bytes[at * 4 + 2] }
}

fn put(edit bytes: [u8], at: Size, color: Pixel) {
  bytes[at * 4] = color.red
  bytes[at * 4 + 1] = color.green
  bytes[at * 4 + 2] = color.blue
}

test "a pixel on an outline is the average of its extra samples" {
  samples = List.filled(6, Sample { surface: 0, exposure: Exposure {} })
  plate = Plate { width: 2, height: 1, samples, edges: [1] }
  (dark, pale) = (Pixel { red: 10, green: 20, blue: 30 }, Pixel { red: 50, green: 100, blue: 230 })
  expect plate.develop([pale, dark, dark, dark, dark, pale]) == [50, 100, 230, 255, 20, 40, 80, 255]
}

test "a stone that fills too little of the picture doesn't count as shown" {
  width = each(249, 250)
  samples = List.filled_by(width, at => Sample { surface: u8(min(at, 12)), exposure: Exposure {} })
  expect Plate(width, 1, samples).shows_every_stone() == (width == 249)
}
