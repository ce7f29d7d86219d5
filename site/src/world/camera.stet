import vectors { vec3 }
import ../plate { Plate, Sample }
import ./geometry { Ray, Vector, direction }
import ./tracer { trace }
import ./world { World }

const eye: Vector = vec3(0.0, 2.75, -7.0)
const forward = direction(0.0, -0.185, 1.0)
const right: Vector = vec3(1.0, 0.0, 0.0)
const upward = forward.cross(right)

// The width of the view, at a distance of 1.
const field = 1.16

// Where an outline's extra samples fall in their pixel. No two share a row or a column.
const edge_offsets = [(0.375, 0.125), (0.875, 0.375), (0.625, 0.875), (0.125, 0.625)]

pub fn expose(world: World, width: Size, height: Size) -> Plate {
  claim result.width == width and result.height == height

  samples =
    List.filled_by(width * height, at => trace(world, ray_through(width, height, at, (0.5, 0.5))))
  var plate = Plate(width, height, samples)
  for at in 0..width * height {
    if not is_on_outline(plate, at) { continue }
    plate.smooth(
      at,
      edge_offsets.map(offset => trace(world, ray_through(width, height, at, offset))),
    )
  }

  plate
}

fn ray_through(width: Size, height: Size, at: Int, offset: (F64, F64)) -> Ray {
  scale = field / F64(width)
  x = (F64(at % width) + offset.0 - F64(width) / 2.0) * scale
  y = (F64(height) / 2.0 - F64(at / width) - offset.1) * scale
  Ray { origin: eye, direction: (forward + right * x + upward * y).normalize_or_zero() }
}

fn is_on_outline(plate: Plate, at: Int) -> Bool {
  [at - 1, at + 1, at - plate.width, at + plate.width].any(
    beside => 0 <= beside < plate.width * plate.height
      and stands_out(plate.samples[at], plate.samples[beside])
  )
}

// A jump in the glare is the skyline, or the rim of a highlight.
fn stands_out(a: Sample, b: Sample) -> Bool {
  a.surface != b.surface or (Int(a.exposure.sun_glare) - Int(b.exposure.sun_glare)).abs() > 400
}
