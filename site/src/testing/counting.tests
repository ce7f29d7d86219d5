// Helpers for the page tests, which read a report's or a result's rows off the screen.
import test_tabs { BoundingBox, BrowserTab, css }

// The score that the middle of a box stands over, in a row of the screen.
fn score_under(box: BoundingBox, scale: BoundingBox) -> Int {
  share = (box.x + box.width / 2.0 - scale.x) / scale.width
  (share * 200.0 - 50.0).round().to_int_clamped()
}

// Each count in a row, with the score that it stands over on the screen.
pub fn counts_in(tab: BrowserTab, row: Int) -> List<(Text, Int)> {
  scale = tab.bounding_box(css(".station:nth-child({row}) .gauge"))
  labels = css(".station:nth-child({row}) .count b")
  var counts = List<(Text, Int)>()
  for i, box in tab.bounding_boxes(labels) {
    counts.push((tab.texts(labels)[i], score_under(box, scale)))
  }

  counts
}

pub fn are_apart(a: BoundingBox, b: BoundingBox) -> Bool {
  across = min(a.x + a.width, b.x + b.width) - max(a.x, b.x)
  down = min(a.y + a.height, b.y + b.height) - max(a.y, b.y)
  across < 0.1 or down < 0.1
}

// Counts a row as a player would, and gives the score that each pick is drawn at, from the lowest.
// A pebble that another one overlaps can't be counted, nor can a count with no pebble of its own.
pub fn count_row(tab: BrowserTab, row: Int) -> List<Int> {
  scale = tab.bounding_box(css(".station:nth-child({row}) .gauge"))
  pebbles = tab.bounding_boxes(css(".station:nth-child({row}) .swatch"))
  has_counts = tab.count(css(".station:nth-child({row}) b")) > 0
  counts = if has_counts { counts_in(tab, row) } else { [] }
  var drawn = List<Int>()
  for i, pebble in pebbles {
    expect pebble.width >= 10.0 and pebbles[..i].all(it => are_apart(it, pebble))
    score = score_under(pebble, scale)
    label = counts.first_where(it => it.1 == score)?.0 else "×1"
    drawn.grow_by(label.replace("×", "").to_int() else panic("not a count"), score)
  }

  expect counts.all(it => drawn.has(it.1) and counts.count(other => other.1 == it.1) == 1)
  drawn.sorted()
}
