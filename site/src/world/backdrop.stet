// What's too far off to trace: mesas, the sky, and the ringed giant that hangs in it. All of it is
// made of sunlight and skylight, so it turns white along with them.
import extra/perlin { Noise }
import ../plate { Material, Sample }
import ./geometry { Vector, direction, ramp }
import ./glow { Glow }

// The air at the horizon, which distant things fade into.
pub const haze = Glow { sun_glare: 0.34, sky_glare: 0.36 }

pub fn backdrop(gaze: Vector, sun: Vector, seed: u64) -> Sample {
  glow = mesas(gaze, seed) else (sky(gaze, sun, seed) + Glow { sun_glare: giant(gaze, sun) })
  glow.on(Material.soil.surface())
}

// Three ranges, each taller and hazier than the one before it.
fn mesas(gaze: Vector, seed: u64) -> Glow? {
  if gaze.y > 0.1 { return none }
  for range in [1.0, 2.0, 3.0] {
    land = Noise { grid_spacing: 0.3, seed, octaves: 5 }.sample(gaze.x, range * 7.0)
    top = range * (0.004 + 0.019 * ramp(-0.05, 0.22, land) + 0.006 * land)
    if gaze.y < top {
      gullies = Noise { grid_spacing: 0.014, seed, octaves: 3 }.sample(gaze.x + range, gaze.y * 0.4)
      rock = Glow { sun: 0.2 + 0.16 * gullies, sky: 0.3, sky_glare: 0.05 * range }
      return rock.mix(haze, 0.15 * range + 0.4 * ramp(0.02 * range, -0.005, gaze.y))
    }
  }

  none
}

fn sky(gaze: Vector, sun: Vector, seed: u64) -> Glow {
  clear = haze.mix(Glow { sky_glare: 0.27 }, ramp(-0.06, 0.19, gaze.y))
  wisps = Noise { grid_spacing: 0.45, seed, octaves: 5 }.sample(gaze.x, gaze.y * 9.0 + gaze.x * 0.6)
  sunward = ramp(-0.5, 0.5, gaze.x * sun.x)
  clear + Glow { sun_glare: (0.03 + 0.13 * sunward) * ramp(-0.1, 0.6, wisps) }
}

// How much sunlight the giant and its rings send along `gaze`.
fn giant(gaze: Vector, sun: Vector) -> F64 {
  radius = 0.052
  center = direction(-0.36 * sun.x.sign(), 0.118, 1.0)
  middle = gaze.dot(center)
  half_squared = radius * radius - 1.0 + middle * middle

  axis = direction(0.3 * sun.x.sign(), 1.0, -0.28)
  to_rings = center.dot(axis) / gaze.dot(axis)
  rings = if 0.0 < to_rings < 2.0 {
    ring_brightness((gaze * to_rings - center).length() / radius)
  } else {
    0.0
  }

  if half_squared <= 0.0 { return rings }

  normal = (gaze * (middle - half_squared.sqrt()) - center) / radius
  latitude = normal.dot(axis)
  bands = 0.88 + 0.07 * (latitude * 13.0).sin() + 0.05 * (latitude * 31.0).sin()
  globe = 0.42 * bands * ramp(-0.1, 0.9, normal.dot(sun))
  front = if to_rings < middle { globe * (1.0 - 3.0 * rings) + rings } else { globe }
  rings + (front - rings) * ramp(0.0, 0.0001, half_squared)
}

fn ring_brightness(radii: F64) -> F64 {
  inner = ramp(1.3, 1.55, radii) * ramp(1.85, 1.78, radii)
  outer = ramp(1.88, 1.95, radii) * ramp(2.25, 2.1, radii)
  0.26 * inner + 0.15 * outer
}
