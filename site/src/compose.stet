// Proposes scenes until the rules approve one.
import random
import ./palette
import ./scene { Scene }
import ./station { Station }
import ./weather { Weather }
import ./world/camera
import ./world/world { World }

// The same outcrop always gives the same scene.
pub data Outcrop { seed: Int, station: Station, weather: Weather }

pub const usual_heap_limit = 20

// No heap that was tried could be painted so as to keep the rules.
pub data NoScene {}

pub fn compose(
  outcrop: Outcrop,
  width: Size,
  height: Size,
  heap_limit: Size = usual_heap_limit,
) -> Scene {
  claim if succeeds { result.draft.plate.shows_every_stone() }
  claim if succeeds { result.light == result.draft.light }

  var rng = random.new(outcrop.seed)
  for _ in 0..heap_limit {
    plate = camera.expose(World(outcrop.station, edit rng), width, height)
    if not plate.shows_every_stone() { continue }

    // Painting is much quicker than tracing, so each plate gets several tries.
    for _ in 0..12 {
      light = outcrop.weather.light(edit rng)
      draft = palette.paint(plate, light, edit rng) else continue
      return Scene.approve(draft) catch _ { continue }
    }
  }

  fail NoScene {}
}
