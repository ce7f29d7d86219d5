// The fine detail of each surface. It only ever makes a paint lighter or darker, by the same amount
// in every channel, so that gray paint is gray all over.
import vectors { vec3 }
import extra/perlin { Noise }
import ./geometry { Vector, direction, ramp }

// `tone` scales the paint, and `gloss` is the strength of a highlight.
pub data Finish { normal: Vector, tone: F64 = 1.0, gloss: F64 = 0.0 }

pub fn stone(point: Vector, normal: Vector, seed: u64) -> Finish {
  lumps = slope(point, 0.3, seed) * 0.13 + slope(point, 0.07, seed) * 0.06
  grain = Noise { grid_spacing: 0.03, seed }.sample_3d(point.x, point.y, point.z)
  markings = match seed % 3 {
    0 => -0.4 * ramp(0.35, 0.7, grain)
    1 => 0.14 * (point.y * 44.0 + point.x * 15.0 + lumps.x * 22.0).sin()
    else => 1.1 * lumps.y
  }

  Finish {
    normal: (normal + lumps).normalize_or_zero(),
    tone: 0.94 + 0.12 * grain + markings,
    gloss: 0.8,
  }
}

// Sand that the wind has rippled, at a `slant` that catches the sun. The ripples fade with
// distance, before they'd shimmer.
pub fn sand(point: Vector, slant: F64, seed: u64) -> Finish {
  drift = Noise { grid_spacing: 2.6, seed, octaves: 2 }.sample(point.x, point.z)
  dunes = Noise { grid_spacing: 9.0, seed, octaves: 2 }.sample(point.x * 0.5, point.z)
  grain = Noise { grid_spacing: 0.022, seed }.sample(point.x, point.z)
  phase = point.z * 13.0 + point.x * 10.0 * slant + drift * 4.5
  ripple =
    0.2 * (phase + 0.6 * phase.sin()).cos() * ramp(22.0, 0.0, point.z) * ramp(-0.9, 0.5, dunes)
  Finish {
    normal: direction((ripple + dunes * 0.4) * slant, 1.0, ripple + dunes * 0.4),
    tone: 0.9 + 0.08 * drift + 0.16 * grain * ramp(9.0, -3.0, point.z),
  }
}

// Packed soil, which lies in layers.
pub fn bedrock(point: Vector, normal: Vector, seed: u64) -> Finish {
  lumps = slope(point, 0.9, seed) * 0.2 + slope(point, 0.12, seed) * 0.1
  layers = Noise { grid_spacing: 0.7, seed, octaves: 4, gain: 0.7 }.sample(
    point.x * 0.04,
    point.y + lumps.x * 0.15,
  )
  Finish {
    normal: (normal + lumps + vec3(0.0, layers * 0.5, 0.0)).normalize_or_zero(),
    tone: 0.7 + 0.3 * layers,
  }
}

fn slope(point: Vector, grid_spacing: F64, seed: u64) -> Vector {
  noise = Noise { grid_spacing, seed }
  across = noise.sample_3d(point.x, point.y, point.z)
  upward = noise.sample_3d(point.x + 31.0, point.y, point.z)
  vec3(across, upward, (upward - across) / 2.0)
}
