// Helpers for the page tests, which read the picture and what's around it off the screen.
import test_tabs { BrowserTab, TestColor, css }

pub const damage_notice = "Your saved progress couldn't be read, so this is a new expedition."

pub const picture = css(".fieldwork:not([hidden]) canvas")

// The middle of each stone's button, measured from the picture's corner.
pub fn stone_spots(tab: BrowserTab) -> List<(F64, F64)> {
  frame = tab.bounding_box(picture)
  List.filled_by(12, i => {
    box = tab.bounding_box("Stone {i + 1}")
    (box.x + box.width / 2.0 - frame.x, box.y + box.height / 2.0 - frame.y)
  })
}

// Follows the line that starts under a tag, and gives the pixel of the picture that its pin is on.
pub fn pin_of(tab: BrowserTab, name: Str) -> (Int, Int) {
  (frame, tag) = (tab.bounding_box(picture), tab.bounding_box(css(".tag", text: name)))
  scale = 1200.0 / frame.width
  (x, y) = (tag.x + tag.width / 2.0 - frame.x, tag.y + tag.height / 2.0 - frame.y)
  for i, pin in tab.bounding_boxes(css(".pin")) {
    path = tab.attribute(css(".tags g:nth-child({i + 1}) .leader"), "d") else ""
    [x1, y1, x2, y2] = path.words().list().filter_map(word => word.to_float()) else continue
    if (x1 / scale - x).hypot(y1 / scale - y) > 1.0 { continue }
    expect (pin.x + pin.width / 2.0 - frame.x).is_near(x2 / scale, 1.0)
    expect (pin.y + pin.height / 2.0 - frame.y).is_near(y2 / scale, 1.0)
    return (x2.to_int_clamped(), y2.to_int_clamped())
  }

  panic("no line starts under that tag")
}

pub fn colors_at(tab: BrowserTab, spots: [(F64, F64)]) -> List<TestColor> {
  spots.map(((x, y)) => color_around(tab, x, y))
}

// One pixel may be on a glint, so this averages nine.
fn color_around(tab: BrowserTab, x: F64, y: F64) -> TestColor {
  grid = List.filled_by(
    9,
    i => tab.color_at(picture, x + F64(i % 3 - 1) * 16.0, y + F64(i / 3 - 1) * 16.0),
  )
  TestColor {
    r: grid.sum(it => it.r) / 9,
    g: grid.sum(it => it.g) / 9,
    b: grid.sum(it => it.b) / 9,
  }
}

// How many bytes a color is from gray.
pub fn spread(color: TestColor) -> Int {
  max(color.r, max(color.g, color.b)) - min(color.r, min(color.g, color.b))
}

// Compares a grid of the canvas's pixels, out to its corners, with a picture's RGBA bytes.
pub fn expect_canvas_to_show(tab: BrowserTab, bytes: [u8]) {
  for y in [0, 250, 340, 430, 520, 799] {
    for x in [0, 400, 500, 600, 700, 800, 1199] {
      shown = tab.color_at(picture, F64(x), F64(y))
      at = (y * 1200 + x) * 4
      expect [shown.r, shown.g, shown.b] == bytes[at..at + 3].map(byte => Int(byte))
    }
  }
}

// The channels of a swatch, whose style reads "background-color: rgb(R, G, B);".
pub fn swatch(tab: BrowserTab, row: Int, column: Int) -> List<Int> {
  style =
    tab.attribute(css(".comparison li:nth-child({row}) > :nth-child({column})"), "style") else ""
  style
    .replace("(", " ")
    .replace(")", " ")
    .replace(",", " ")
    .words()
    .list()
    .filter_map(word => word.to_int())
}

pub fn expect_on_screen(tab: BrowserTab, target: Str, width: Int, height: Int) {
  box = tab.bounding_box(target)
  expect 0.0 <= box.x and box.x + box.width <= F64(width)
  expect 0.0 <= box.y and box.y + box.height <= F64(height)
}
