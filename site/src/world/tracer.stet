// Follows one ray into the world, and finds how much sun and sky come back along it. Light doesn't
// bounce from one surface to another, since the gray stone would then be tinted by its neighbors,
// even in white light.
import ../plate { Material, Sample, stone_count }
import ./backdrop { backdrop, haze }
import ./finish { Finish }
import ./geometry { Ray, Vector, ramp, up }
import ./glow { Glow }
import ./solid { Solid }
import ./world { World }

const sun_strength = 0.88
const sky_strength = 0.4

// The black cloth sends back no light at all.
const velvet = Glow {}.on(Material.rubber.surface())

pub fn trace(world: World, ray: Ray) -> Sample {
  var distance = if ray.direction.y < -0.001 {
    -ray.origin.y / ray.direction.y
  } else {
    F64.infinity()
  }

  var nearest: Size? = none
  for i, solid in world.solids {
    if solid.hit(ray) is some(found) and found < distance { (distance, nearest) = (found, i) }
  }

  is_stone = nearest is some(i) and world.solids[i].surface < stone_count
  if not is_stone and not world.station.has(:ground) { return velvet }
  if nearest is some(i) { return on_solid(world, i, ray.at(distance), ray.direction) }
  if not distance.is_finite() { return backdrop(ray.direction, world.sun, world.seed) }
  on_ground(world, ray.at(distance), ray.direction)
}

fn on_solid(world: World, index: Size, point: Vector, gaze: Vector) -> Sample {
  solid = world.solids[index]
  reflect(world, point, finish_of(world, solid, point), gaze, index).on(solid.surface)
}

fn on_ground(world: World, point: Vector, gaze: Vector) -> Sample {
  glow = reflect(world, point, finish.sand(point, -world.sun.x, world.seed), gaze, none)
  haziness = 0.55 * (1.0 - (-max(point.z - 4.0, 0.0) / 60.0).exp())
  glow.mix(haze, haziness).on(Material.soil.surface())
}

fn finish_of(world: World, solid: Solid, point: Vector) -> Finish {
  normal = solid.normal_at(point)
  if solid.surface < stone_count {
    return finish.stone(point, normal, world.seed + solid.surface)
  }

  if solid.surface == Material.soil.surface() { return finish.bedrock(point, normal, world.seed) }
  Finish { normal, gloss: if solid.surface == Material.steel.surface() { 0.8 } else { 0.1 } }
}

// `own` is the solid that the point is on. It's convex, so it can't shade itself.
fn reflect(world: World, point: Vector, surface: Finish, gaze: Vector, own: Size?) -> Glow {
  facing = max(surface.normal.dot(world.sun), 0.0)
  sun = if facing > 0.0 { sun_reaching(world, point, own) } else { 0.0 }
  sky = sky_reaching(world, point, surface.normal, own)

  alignment = max(surface.normal.dot((world.sun - gaze).normalize_or_zero()), 0.0)
  glint = 0.92 * alignment.powi(170) + 0.08 * alignment.powi(20)
  gloss = if world.station.has(:highlights) { surface.gloss } else { 0.0 }
  highlight = gloss * sun * glint
  grazing = (1.0 - surface.normal.dot(gaze).abs()).powi(4)

  // What a highlight reflects never gets to the paint.
  matte = surface.tone * (1.0 - highlight)
  Glow {
    sun: matte * sun_strength * sun * facing,
    sky: matte * sky_strength * sky,
    sun_glare: highlight * sun_strength,
    sky_glare: gloss * grazing * sky_strength * sky,
  }
}

fn sun_reaching(world: World, point: Vector, own: Size?) -> F64 {
  var share = 1.0
  for i, solid in world.solids {
    if own != i {
      share *= solid.lets_through(Ray { origin: point, direction: world.sun })
    }

    if share == 0.0 { break }
  }

  share
}

// Each solid that's close in front of a surface hides some of its sky.
fn sky_reaching(world: World, point: Vector, normal: Vector, own: Size?) -> F64 {
  reach = 0.42
  var share = 0.68 + 0.32 * normal.dot(up)
  if own is not none { share *= 0.55 + 0.45 * ramp(-0.1, 0.35, point.y) }
  for i, solid in world.solids {
    if own == i { continue }
    closeness = 1.0 - solid.clearance(point + normal * 0.06, reach) / reach
    share *= 1.0 - 0.62 * closeness * closeness
  }

  share
}
