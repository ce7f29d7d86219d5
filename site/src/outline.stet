// Where each stone is in the picture, so that it can be marked. It's too rough to go by for a
// click.
import math { tau }
import ./plate { Plate, Stone }

pub data Point { x: Int, y: Int }

pub spec fn Point.is_on(self, plate: Plate, stone: Stone) -> Bool {
  0 <= @x < plate.width
    and 0 <= @y < plate.height
    and plate.samples[@y * plate.width + @x].surface == stone
}

// The line from the stone's tag ends at `pin`.
pub data Outline { pin: Point, corners: List<Point> }

const corner_count = 72

pub fn Outline.around(plate: Plate, stone: Stone) -> Outline {
  claim result.pin.is_on(plate, stone)

  center = center_of(plate, stone)
  corners = List.filled_by(
    corner_count,
    i => farthest(plate, stone, center, tau * F64(i) / F64(corner_count)),
  )

  Outline { pin: nearest(plate, stone, center), corners }
}

// The stone's own pixel that's nearest to `aim`.
fn nearest(plate: Plate, stone: Stone, aim: Point) -> Point {
  claim result.is_on(plate, stone)

  var own = List<Point>()
  for y in 0..plate.height {
    for x in 0..plate.width {
      if plate.samples[y * plate.width + x].surface == stone { own.push(Point { x, y }) }
    }
  }

  own.min_by(it => (it.x - aim.x).abs() + (it.y - aim.y).abs())
    else panic("a stone is out of sight")
}

fn center_of(plate: Plate, stone: Stone) -> Point {
  area = plate.area_of(stone)
  var x = 0, y = 0
  for at, sample in plate.pixel_samples() {
    if sample.surface == stone { (x, y) = (x + at % plate.width, y + at / plate.width) }
  }

  Point { x: x / area, y: y / area }
}

// The stone's last pixel along a line from its center. No stone is a quarter of the picture wide.
fn farthest(plate: Plate, stone: Stone, center: Point, angle: F64) -> Point {
  var found = center
  for step in 0..plate.width / 4 {
    x = center.x + (F64(step) * angle.cos()).round().to_int_clamped()
    y = center.y + (F64(step) * angle.sin()).round().to_int_clamped()
    if not (0 <= x < plate.width and 0 <= y < plate.height) { break }
    if plate.samples[y * plate.width + x].surface == stone { found = Point { x, y } }
  }

  found
}
