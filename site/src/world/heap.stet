// The heap: rows of stones that lean back on a mound of soil, so that each one shows its face.
import random { Rng }
import vectors { vec3 }
import ../chance { uniform }
import ../plate { Material, Surface, stone_count }
import ./geometry { Vector, direction, random_direction }
import ./solid { Face, Solid }

// How many stones are in each row, from the bottom up.
const arrangements: List<List<Int>> = [[5, 4, 3], [5, 4, 2, 1], [4, 4, 3, 1], [4, 5, 3]]

// The stones are numbered from left to right, starting with the bottom row.
pub fn stones(edit rng: Rng) -> List<Solid> {
  var solids = List<Solid>()
  for row, count in arrangements[rng.below(arrangements.size)] {
    for place in 0..count {
      x = (F64(place) - F64(count - 1) / 2.0) * 0.98
      spot = vec3(x, 0.3 + F64(row) * (0.55 - 0.03 * x * x), F64(row) * 0.56 - 1.1 + 0.11 * x * x)
      size = vec3(uniform(edit rng, 0.5, 0.68), uniform(edit rng, 0.41, 0.55), 0.56)
      solids.push(rock(u8(solids.size), spot + random_direction(edit rng) * 0.07, size, edit rng))
    }
  }

  solids
}

pub fn mound(edit rng: Rng) -> Solid {
  rock(Material.soil.surface(), vec3(0.0, -0.35, 0.8), vec3(2.0, 2.15, 1.25), edit rng)
}

// An ellipsoid with radii of `size`, chipped all over and then split along a few deep cuts.
pub fn rock(surface: Surface, center: Vector, size: Vector, edit rng: Rng) -> Solid {
  chip_count = 44
  twist = uniform(edit rng, 0.0, 6.0)
  var faces = List<Face>()
  for _ in 0..10 {
    faces.push(cut(size, random_direction(edit rng), uniform(edit rng, 0.72, 0.86)))
  }

  for i in 0..chip_count {
    // Turning by the golden angle spreads the chips evenly.
    y = 1.0 - (2.0 * F64(i) + 1.0) / F64(chip_count)
    (angle, across) = (twist + F64(i) * 2.39996, (1.0 - y * y).sqrt())
    normal = direction(across * angle.cos(), y, across * angle.sin())
    faces.push(cut(size, normal, uniform(edit rng, 0.92, 1.0)))
  }

  bevel = size.x * uniform(edit rng, 0.05, 0.16)
  Solid { surface, center, radius: size.max_abs_component() * 1.05, faces, bevel }
}

fn cut(size: Vector, normal: Vector, share: F64) -> Face {
  Face { normal, offset: normal.times(size).length() * share }
}

test "a heap has each stone once" (seed: u32) {
  var rng = random.new(seed)
  expect stones(edit rng).map(stone => Int(stone.surface)) == List.filled_by(stone_count, i => i)
}
