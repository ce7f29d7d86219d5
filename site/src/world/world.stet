// Everything that stands in front of the camera.
import random { Rng }
import ../chance { uniform }
import ./geometry { Vector, direction }
import ./heap
import ./solid { Solid }

// `sun` points at the sun, and `seed` chooses the textures.
pub data World { solids: List<Solid>, sun: Vector, seed: u64 }

pub fn World.new(edit rng: Rng) -> World {
  side = if rng.chance(0.5) { 1.0 } else { -1.0 }
  sun = direction(side * uniform(edit rng, 0.55, 0.75), uniform(edit rng, 0.55, 0.7), -0.42)
  var solids = heap.stones(edit rng)
  solids.push(heap.mound(edit rng))
  World { solids, sun, seed: u64(rng.below(1_000_000)) }
}
