// Every object is a convex solid: what's left inside a set of flat cuts. That suits both boxes and
// stones that the wind has ground into facets.
import ../plate { Surface }
import ./geometry { Ray, Vector, ramp }

// A flat cut, `offset` from the solid's center.
pub data Face { normal: Vector, offset: F64 }

pub data Solid {
  surface: Surface,
  center: Vector,
  // The solid is also cut to a sphere of this radius, which lets most rays pass it cheaply.
  radius: F64,
  faces: List<Face>,
  // How far from an edge the surface begins to look rounded.
  bevel: F64,
}

// A box, given by the three perpendicular vectors from its center to its faces.
pub fn Solid.box(surface: Surface, center: Vector, arms: [Vector], bevel: F64 = 0.03) -> Solid {
  var faces = List<Face>()
  for arm in arms {
    faces.push(Face { normal: arm.normalize_or_zero(), offset: arm.length() })
    faces.push(Face { normal: arm.normalize_or_zero() * -1.0, offset: arm.length() })
  }

  Solid { surface, center, radius: arms.sum(arm => arm.length_squared()).sqrt(), faces, bevel }
}

// How far along a ray it enters and leaves the solid.
fn Solid.crossing(self, ray: Ray) -> (F64, F64)? {
  start = ray.origin - @center
  middle = -start.dot(ray.direction)
  half_squared = @radius * @radius - start.length_squared() + middle * middle
  if half_squared <= 0.0 { return none }

  var enters = middle - half_squared.sqrt(), leaves = middle + half_squared.sqrt()
  for face in @faces {
    speed = face.normal.dot(ray.direction)
    depth = face.offset - face.normal.dot(start)
    if speed < 0.0 {
      if depth < enters * speed { enters = depth / speed }
    } else if depth < leaves * speed {
      if depth <= 0.0 { return none }
      leaves = depth / speed
    }

    if leaves <= enters { return none }
  }

  if leaves > 0.0 { (enters, leaves) } else { none }
}

pub fn Solid.hit(self, ray: Ray) -> F64? {
  (enters, _) = try @crossing(ray)
  if enters > 0.0 { enters } else { none }
}

// The share of the sun that gets past. A ray that only grazes a distant solid keeps most of its
// light, which softens a shadow's edge.
pub fn Solid.lets_through(self, ray: Ray) -> F64 {
  (enters, leaves) = @crossing(ray) else return 1.0
  from = max(enters, 0.0)
  1.0 - ramp(0.0, min(0.02 + 0.5 * from, 8.0 * @bevel), leaves - from)
}

// The direction that the surface faces at `point`, blended across nearby edges.
pub fn Solid.normal_at(self, point: Vector) -> Vector {
  local = point - @center
  var sum = local * 0.0001
  for face in @faces {
    depth = face.offset - face.normal.dot(local)
    if depth < @bevel { sum += face.normal * (1.0 - depth / @bevel).powi(3) }
  }

  sum.normalize_or_zero()
}

// Roughly how far `point` is outside the solid. It never overestimates, and gives up at `limit`.
pub fn Solid.clearance(self, point: Vector, limit: F64) -> F64 {
  local = point - @center
  if local.length_squared() >= (@radius + limit) * (@radius + limit) { return limit }
  var gap = 0.0
  for face in @faces {
    height = face.normal.dot(local) - face.offset
    if height >= limit { return limit }
    if height > gap { gap = height }
  }

  max(gap, local.length() - @radius)
}
