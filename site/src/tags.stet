// Where the tags go after the reveal. On a phone a tag is as large as a stone, so they stand in a
// row above the heap and a row below it, each with a line to its own stone.
import ./outline { Point }
import ./plate { Stone }
import ./survey { Survey }

// The room that a tag gets, in the picture's pixels. stones.css keeps its text within that.
pub const tag_width = 320
pub const tag_height = 90

// `pin` is where its line ends.
pub data Tag { key stone: Stone, center: Point, pin: Point }

// Tries every way to share the tags between the two rows. It takes the one with the shortest lines,
// among those in which they keep clear of each other.
pub fn tags_for(survey: Survey, picked: Stone) -> List<Tag> {
  claim every i, stone in survey.notable(picked) {
    result.get(i) is some(tag)
      and tag.stone == stone
      and tag.pin == survey.specimens[stone].outline.pin
  }

  stones = survey.notable(picked)
  (top, bottom) = survey.map.heap_rows()
  rows = [top - tag_height / 2, bottom + tag_height / 2]
  layouts = List.filled_by(1 << stones.size, choice => {
    lay_out(survey, stones, List.filled_by(stones.size, i => rows[(choice >> i) & 1]))
  })

  layouts.min_by(
    tags => (near_misses(tags), tags.sum(tag => squared_distance(tag.center, tag.pin)))
  ) else panic("there's no layout")
}

// `heights` says how far down the picture each stone's tag goes.
fn lay_out(survey: Survey, stones: [Stone], heights: [Int]) -> List<Tag> {
  pins = stones.map(stone => survey.specimens[stone].outline.pin)
  from_left = List.filled_by(stones.size, i => i).sorted_by(i => pins[i].x)
  List.filled_by(stones.size, i => {
    row = from_left.filter(other => heights[other] == heights[i])
    place = row.find(i) else panic("a tag isn't in its own row")
    x = spread(row.map(other => pins[other].x), survey.map.width)[place]
    Tag { stone: stones[i], center: Point { x, y: heights[i] }, pin: pins[i] }
  })
}

// Moves crowded tags apart, as far to the left as to the right, and keeps them in the picture.
fn spread(wanted: [Int], width: Int) -> List<Int> {
  // Where the row would start, if it were packed tight around each tag.
  starts = List.filled_by(wanted.size, i => wanted[i] - i * tag_width)
  List.filled_by(wanted.size, i => {
    rightward = starts[..i + 1].max() else panic("there's no tag")
    leftward = starts[i..].min() else panic("there's no tag")
    last_start = width + tag_width / 2 - wanted.size * tag_width
    ((leftward + rightward) / 2).clamp(tag_width / 2, last_start) + i * tag_width
  })
}

fn squared_distance(a: Point, b: Point) -> Int { (a.x - b.x).pow(2) + (a.y - b.y).pow(2) }

// Counts the lines that come within about half a stone of another.
fn near_misses(tags: [Tag]) -> Int {
  tags.sum(tag => tags.count(other => other != tag and are_near(tag.line(), other.line())))
}

fn are_near(line: [Point], other: [Point]) -> Bool {
  line.any(a => other.any(b => squared_distance(a, b) < 60 * 60))
}

// Points along its line, from end to end.
fn Tag.line(self) -> List<Point> {
  List.filled_by(13, step => Point {
    x: @pin.x + (@center.x - @pin.x) * step / 12,
    y: @pin.y + (@center.y - @pin.y) * step / 12,
  })
}
