// Proposes scenes until the rules approve one.
import random
import ./palette
import ./scene { Scene }
import ./weather { Weather }
import ./world/camera
import ./world/world { World }

// The same outcrop always gives the same scene.
pub data Outcrop { seed: Int, weather: Weather }

pub fn compose(outcrop: Outcrop, width: Size, height: Size) -> Scene {
  var rng = random.new(outcrop.seed)
  for _ in 0..20 {
    plate = camera.expose(World(edit rng), width, height)

    // Painting is much quicker than tracing, so each plate gets several tries.
    for _ in 0..12 {
      light = outcrop.weather.light(edit rng)
      draft = palette.paint(plate, light, edit rng) else continue
      return Scene.approve(draft) catch _ { continue }
    }
  }

  panic("no scene kept the rules")
}

test "every outcrop gets a scene, and the same one each time" {
  outcrop = Outcrop { seed: each(1, 2, 3), weather: Weather.all[each(0..4)] }
  expect compose(outcrop, 60, 40) == compose(outcrop, 60, 40)
}
