// The geologist's equipment, whose colors the player knows without being told.
import vectors { vec3 }
import ../plate { Material }
import ./geometry { Vector, direction }
import ./solid { Solid }

// `side` is 1.0 to put the case on the right, and -1.0 for the left.
pub fn equipment(side: F64) -> List<Solid> {
  sample_case(Stand.at(3.3 * side, 1.3, turn: 0.42 * side))
    + color_chart(Stand.at(-3.35 * side, 1.7, turn: 0.1 * side, lean: 0.45))
    + hammer(Stand.at(-1.75 * side, -2.02, turn: 0.14 * side))
    + scale_bar(Stand.at(1.6 * side, -2.05, turn: 0.08 * side))
}

// Where an object stands, and which way its own axes point.
data Stand { foot: Vector, across: Vector, upward: Vector, back: Vector }

fn Stand.at(x: F64, z: F64, turn: F64 = 0.0, lean: F64 = 0.0) -> Stand {
  across = vec3(turn.cos(), 0.0, turn.sin())
  upward = direction(-turn.sin() * lean, 1.0, turn.cos() * lean)
  Stand { foot: vec3(x, 0.0, z), across, upward, back: across.cross(upward) }
}

fn Stand.box(self, material: Material, center: Vector, size: Vector) -> Solid {
  middle = @foot + @across * center.x + @upward * center.y + @back * center.z
  arms = [@across * (size.x / 2.0), @upward * (size.y / 2.0), @back * (size.z / 2.0)]
  Solid.box(material.surface(), middle, arms, bevel: min(size.x, min(size.y, size.z)) * 0.14)
}

fn sample_case(stand: Stand) -> List<Solid> {
  var parts: List<Solid> = [
    stand.box(:enamel, vec3(0.0, 0.38, 0.0), vec3(1.6, 0.76, 1.0)),
    stand.box(:rubber, vec3(0.0, 0.78, 0.0), vec3(1.62, 0.05, 1.02)),
    stand.box(:enamel, vec3(0.0, 0.94, 0.0), vec3(1.64, 0.28, 1.04)),
    stand.box(:red_ink, vec3(0.0, 0.22, 0.0), vec3(1.61, 0.1, 1.01)),
    stand.box(:rubber, vec3(0.0, 1.24, 0.0), vec3(0.66, 0.08, 0.12)),
  ]
  for side in [-1.0, 1.0] {
    parts.push(stand.box(:steel, vec3(0.28 * side, 1.14, 0.0), vec3(0.06, 0.14, 0.08)))
    parts.push(stand.box(:steel, vec3(0.48 * side, 0.76, -0.53), vec3(0.15, 0.28, 0.06)))
  }

  parts
}

fn color_chart(stand: Stand) -> List<Solid> {
  patches: List<Material> = [:red_ink, :green_ink, :blue_ink, :yellow_ink, :wood, :rubber]
  var parts: List<Solid> = [stand.box(:enamel, vec3(0.0, 0.62, 0.0), vec3(1.66, 1.24, 0.07))]
  for i, patch in patches {
    center = vec3(F64(i % 3 - 1) * 0.49, 0.87 - F64(i / 3) * 0.49, -0.035)
    parts.push(stand.box(patch, center, vec3(0.4, 0.4, 0.01)))
  }

  parts
}

fn hammer(stand: Stand) -> List<Solid> {
  [
    stand.box(:wood, vec3(0.0, 0.07, 0.0), vec3(1.3, 0.08, 0.11)),
    stand.box(:rubber, vec3(-0.48, 0.07, 0.0), vec3(0.55, 0.12, 0.15)),
    stand.box(:steel, vec3(0.62, 0.08, -0.06), vec3(0.17, 0.16, 0.36)),
    stand.box(:steel, vec3(0.62, 0.08, 0.26), vec3(0.08, 0.12, 0.3)),
  ]
}

fn scale_bar(stand: Stand) -> List<Solid> {
  List.filled_by(5, i => {
    material = if i % 2 == 0 { Material.enamel } else { Material.rubber }
    stand.box(material, vec3(F64(i - 2) * 0.32, 0.025, 0.0), vec3(0.32, 0.05, 0.2))
  })
}
