// These judge whole scenes by their pixels, with a color space that the game doesn't
// use.
import ./color { Pixel }
import ./light { fully_white }
import ./plate { Material, stone_count }

const width = 120
const height = 80

fn small_scene(seed: Int, station: Station, weather: Weather) -> Scene {
  compose(Outcrop { seed, station, weather }, width, height)
}

fn pixels_of(scene: Scene, colors: [Pixel], stone: Int) -> List<Pixel> {
  var pixels = List<Pixel>()
  for at, sample in scene.draft.plate.samples[..width * height] {
    if sample.surface == stone { pixels.push(colors[at]) }
  }

  pixels
}

// The distance from gray in CIELAB, where about 2 is just noticeable.
fn chroma(pixel: Pixel) -> F64 {
  (r, g, b) = (linear(pixel.red), linear(pixel.green), linear(pixel.blue))
  x = ((0.4124 * r + 0.3576 * g + 0.1805 * b) / 0.9505).cbrt()
  y = (0.2126 * r + 0.7152 * g + 0.0722 * b).cbrt()
  z = ((0.0193 * r + 0.1192 * g + 0.9505 * b) / 1.089).cbrt()
  (500.0 * (x - y)).hypot(200.0 * (y - z))
}

fn linear(byte: u8) -> F64 { ((F64(byte) / 255.0 + 0.055) / 1.055).pow(2.4) }

fn chromas(scene: Scene, whiteness: Int) -> List<F64> {
  colors = scene.colors(whiteness)
  List.filled_by(stone_count, stone => chroma(Pixel.average(pixels_of(scene, colors, stone))))
}

test "the decoy is gray before the reveal, and only the answer is afterward" {
  set_time_limit(120s)
  (station, weather) = (Station.all[each(0..5)], Weather.all[each(0..4)])
  scene = small_scene(each(0..5) * 100 + Int(station) * 10 + Int(weather), station, weather)
  before = chromas(scene, 0)
  expect before[scene.draft.decoy] < 3.0 and before[scene.draft.answer] > 12.0
  for stone, after in chromas(scene, fully_white) {
    expect if stone == scene.draft.answer { after < 0.01 } else { after > 4.0 }
  }
}

test "a scene shows just the cues that its station lists" {
  set_time_limit(120s)
  station = Station.all[each(0..5)]
  samples = small_scene(each(0..12), station, :blue_dusk).draft.plate.samples
  soil = samples.filter(it => it.surface == Material.soil.surface())
  stones = samples.filter(it => it.surface < stone_count)
  expect samples.any(it => it.surface == Material.enamel.surface()) == station.has(:equipment)
  expect stones.any(it => it.exposure.sun_glare > 0 or it.exposure.sky_glare > 0)
    == station.has(:highlights)
  expect soil.any(it => it.exposure.sky_glare > 1000) == station.has(:sky)
  expect samples.any(it => it.surface >= stone_count and it.exposure.sky > 0)
    == station.has(:ground)
}

test "an outcrop gets the same scene each time" {
  expect small_scene(7, :camp, :red_dust) == small_scene(7, :camp, :red_dust)
  expect small_scene(7, :camp, :red_dust) != small_scene(8, :camp, :red_dust)
}

test "a search that finds no scene fails, and doesn't settle for an unfair one" {
  // Six pixels can't show twelve stones.
  expect compose(Outcrop { seed: 7, station: :camp, weather: :red_dust }, 3, 2) fails NoScene {}
}
