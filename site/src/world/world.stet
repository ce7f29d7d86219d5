// Everything that stands in front of the camera.
import random { Rng }
import vectors { vec3 }
import ../chance { uniform }
import ../plate { Material }
import ../station { Station }
import ./equipment { equipment }
import ./geometry { Vector, direction }
import ./heap
import ./solid { Solid }

// `sun` points at the sun, and `seed` chooses the textures.
pub data World { station: Station, solids: List<Solid>, sun: Vector, seed: u64 }

pub fn World.new(station: Station, edit rng: Rng) -> World {
  side = if rng.chance(0.5) { 1.0 } else { -1.0 }
  sun = direction(side * uniform(edit rng, 0.55, 0.75), uniform(edit rng, 0.55, 0.7), -0.42)
  var solids = heap.stones(edit rng)
  solids.push(heap.mound(edit rng))
  if station.has(:equipment) { solids += equipment(-side) }
  if station.has(:ground) and not station.has(:sky) { solids += cliffs(edit rng) }
  World { station, solids, sun, seed: u64(rng.below(1_000_000)) }
}

fn cliffs(edit rng: Rng) -> List<Solid> {
  var crags = List.filled_by(7, i => {
    x = F64(i - 3) * 2.6
    center = vec3(x, 1.5, 8.5 - 0.05 * x * x + uniform(edit rng, -0.7, 0.7))
    heap.rock(Material.soil.surface(), center, vec3(2.7, 7.0, 2.2), edit rng)
  })

  // A flat wall behind them closes any gap through which the sky would show.
  arms = [vec3(20.0, 0.0, 0.0), vec3(0.0, 12.0, 0.0), vec3(0.0, 0.0, 1.0)]
  crags.push(Solid.box(Material.soil.surface(), vec3(0.0, 0.0, 10.5), arms))
  crags
}
