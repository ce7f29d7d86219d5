import random { Rng }
import vectors { Vec3, vec3 }

// x is to the right, y is up, and z is away from the viewer. One unit is about a stone's width.
pub type Vector = Vec3<F64>

pub const up: Vector = vec3(0.0, 1.0, 0.0)

// `direction` has a length of 1.
pub data Ray { origin: Vector, direction: Vector }

pub fn Ray.at(self, distance: F64) -> Vector { @origin + @direction * distance }

pub fn direction(x: F64, y: F64, z: F64) -> Vector { vec3(x, y, z).normalize_or_zero() }

pub fn random_direction(edit rng: Rng) -> Vector {
  direction(rng.normal(), rng.normal(), rng.normal())
}

// Eases from 0 to 1 as `x` goes from `from` to `to`.
pub fn ramp(from: F64, to: F64, x: F64) -> F64 {
  t = ((x - from) / (to - from)).clamp(0.0, 1.0)
  t * t * (3.0 - 2.0 * t)
}

expect [-1.0, 2.0, 3.0, 9.0].map(x => ramp(2.0, 4.0, x)) == [0.0, 0.0, 0.5, 1.0]
