// Which stone the picture shows at each of its pixels, so that a click can go by the picture.
import ./outline { Point }
import ./plate { Plate, Stone, Surface, stone_count }

// `surfaces` has one for each pixel, row by row.
pub data StoneMap { width: Size, height: Size, surfaces: List<Surface> }
  where surfaces.size == width * height

pub fn StoneMap.new(plate: Plate) -> StoneMap {
  claim result.is_map_of(plate)

  surfaces = plate.pixel_samples().map(sample => sample.surface)
  StoneMap { width: plate.width, height: plate.height, surfaces }
}

// It's none where there's no stone, and outside the picture.
pub fn StoneMap.stone_at(self, point: Point) -> Stone? {
  if not (0 <= point.x < @width and 0 <= point.y < @height) { return none }
  Stone.of(Int(@surfaces[point.y * @width + point.x]))
}

// The first row of pixels that shows a stone, and the last.
pub fn StoneMap.heap_rows(self) -> (Int, Int) {
  first = @surfaces.find_where(it => it < stone_count) else panic("there's no heap")
  last = @surfaces.find_last_where(it => it < stone_count) else panic("there's no heap")
  (first / @width, last / @width)
}

// Every point gives the stone that it's on, and no point gives any other.
pub spec fn StoneMap.is_map_of(self, plate: Plate) -> Bool {
  every point: Point {
    every stone: Stone { (@stone_at(point) == stone) == point.is_on(plate, stone) }
  }
}

test "the ground has no stone, and a row doesn't run on into the next" {
  map = StoneMap { width: 2, height: 2, surfaces: [0, 12, 11, 5] }
  expect [(0, 0), (1, 0), (0, 1), (1, 1)].map(((x, y)) => map.stone_at(Point { x, y }))
    == [some(0), none, some(11), some(5)]
  (x, y) = each((2, 0), (-1, 2), (0, -1), (0, 2))
  expect map.stone_at(Point { x, y }) is none
}
