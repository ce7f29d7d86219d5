import vectors { vec3 }
import ./geometry { direction, up }

// It runs from -1 to 1 in x, -2 to 2 in y, and 7 to 13 in z.
const crate =
  Solid.box(0, vec3(0.0, 0.0, 10.0), [vec3(1.0, 0.0, 0.0), up * 2.0, vec3(0.0, 0.0, 3.0)])

fn ahead_from(x: F64, z: F64) -> Ray {
  Ray { origin: vec3(x, 0.0, z), direction: vec3(0.0, 0.0, 1.0) }
}

test "a ray hits the near face, and misses what's beside or behind it" {
  expect crate.hit(ahead_from(0.5, 0.0)) == 7.0
  expect crate.hit(ahead_from(each(-1.5, 1.5), 0.0)) is none
  expect crate.hit(ahead_from(0.0, 13.5)) is none
}

test "a solid shades only what's behind it" {
  expect crate.lets_through(ahead_from(0.0, 0.0)) == 0.0
  expect crate.lets_through(ahead_from(1.5, 0.0)) == 1.0
  expect crate.lets_through(ahead_from(0.0, 13.01)) == 1.0
}

test "a face is flat, and an edge is rounded" {
  expect crate.normal_at(vec3(0.0, 2.0, 10.0)).dot(up) > 0.999
  expect crate.normal_at(vec3(1.0, 2.0, 10.0)).dot(direction(1.0, 1.0, 0.0)) > 0.999
}

test "clearance is the distance to the nearest face, up to a limit" {
  expect [0.0, 1.25, 2.0, 50.0].map(x => crate.clearance(vec3(x, 0.0, 10.0), 0.5))
    == [0.0, 0.25, 0.5, 0.5]
}
