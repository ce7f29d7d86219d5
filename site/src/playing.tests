// Helpers for the page tests.
import json
import test_tabs { BrowserTab, TestColor, css, open_blank_tab, wait }
import ./color { Pixel }
import ./logbook { Logbook, Pick }
import ./plan { Plan }
import ./plate { Stone }
import ./station { Cue }
import ./trial_log { TrialLog }

pub const seed: u32 = 2027

// Their costs are 22, 25, 0 and 48.
pub const mixed_scores: List<i16> = [100, 100, 64, 100, 140, 39, 60, 20, 43, 80, 0, 43, 0, -40, 19]

// A logbook with these scores, which has moved on to the next scene.
pub fn book_with(corrections: [i16]) -> Logbook {
  var book = Logbook(seed)
  play_on(edit book, corrections)
  book
}

pub fn play_on(edit book: Logbook, corrections: [i16]) {
  for scene, correction in corrections {
    color = Pixel { red: u8(scene), green: 120, blue: 150 }
    book.record(book.seed, scene, Pick { stone: 0, correction, is_gray: correction == 100, color })
    book.move_on()
  }
}

pub fn scored(correction: i16) -> Pick {
  color = Pixel { red: 90, green: 120, blue: 150 }
  Pick { stone: 0, correction, is_gray: correction == 100, color }
}

// An expedition's scores, with the same one in all three scenes of each station.
pub fn steady(scores: [i16]) -> List<i16> { scores.flat_map(score => [score, score, score]) }

pub fn eight(score: i16) -> List<i16> { List.filled(8, score) }

// These lose 30 points, give or take 11.
pub const clear_with: List<i16> = [100, 100, 100, 100, 80, 80, 80, 80]
pub const clear_without: List<i16> = [70, 70, 70, 70, 50, 50, 50, 50]

// With these scores, one trial is a point short of telling.
pub const ground_with: List<i16> = [100, 100, 100, 100, 60, 60, 60, 140]
pub const ground_without: List<i16> = [80, 80, 80, 61, 59, 40, 40, 40]

// Starts or resumes a trial of `cue`, and plays it until it's finished or a side runs out of
// scores.
pub fn play_trial(edit log: TrialLog, cue: Cue, with_it: [i16], without_it: [i16]) {
  log.take_up(cue, Plan(seed + u32(log.trials.size)))
  while log.showing() is some(trial) and not trial.is_finished() {
    outcrop = trial.outcrop(trial.scene)
    done =
      List.filled_by(trial.scene, i => trial.outcrop(i)).count(it => it.station == outcrop.station)
    scores = if outcrop.station.has(cue) { with_it } else { without_it }
    log.record(outcrop, scored(scores.get(done) else return))
    log.move_on()
  }
}

pub fn open_with(book: Logbook) -> BrowserTab { open_with_text(json.encode(book)) }

// Each frame of a reveal lights a million points, so the tab gets few of them.
pub fn open_with_text(saved: Str, trials: Str? = none) -> BrowserTab {
  tab = open_blank_tab()
  tab.set_frame_rate(2)
  tab.store(:local, "logbook", saved)
  tab.store(:local, "trials", trials)
  tab.visit("/")
  wait(1s)
  tab
}

// Opens the page with these trials, after an expedition with `mixed_scores`.
pub fn open_with_trials(log: TrialLog) -> BrowserTab {
  open_with_text(json.encode(book_with(mixed_scores)), trials: json.encode(log))
}

pub fn saved_trials(tab: BrowserTab) -> TrialLog {
  json.decode<TrialLog>(tab.stored(:local, "trials") else "")
}

pub fn pick_and_watch(tab: BrowserTab, number: Int) {
  tab.click("Stone {number}")
  wait(6s)
}

pub const picture = css(".fieldwork:not([hidden]) canvas")

// The middle of each stone's button, measured from the picture's corner.
pub fn stone_spots(tab: BrowserTab) -> List<(F64, F64)> {
  frame = tab.bounding_box(picture)
  List.filled_by(12, i => {
    box = tab.bounding_box("Stone {i + 1}")
    (box.x + box.width / 2.0 - frame.x, box.y + box.height / 2.0 - frame.y)
  })
}

// Follows the line that starts under a tag, and gives the pixel of the picture that its pin is on.
pub fn pin_of(tab: BrowserTab, name: Str) -> (Int, Int) {
  (frame, tag) = (tab.bounding_box(picture), tab.bounding_box(css(".tag", text: name)))
  scale = 1200.0 / frame.width
  (x, y) = (tag.x + tag.width / 2.0 - frame.x, tag.y + tag.height / 2.0 - frame.y)
  for i, pin in tab.bounding_boxes(css(".pin")) {
    path = tab.attribute(css(".tags g:nth-child({i + 1}) .leader"), "d") else ""
    [x1, y1, x2, y2] = path.words().list().filter_map(word => word.to_float()) else continue
    if (x1 / scale - x).hypot(y1 / scale - y) > 1.0 { continue }
    expect (pin.x + pin.width / 2.0 - frame.x).is_near(x2 / scale, 1.0)
    expect (pin.y + pin.height / 2.0 - frame.y).is_near(y2 / scale, 1.0)
    return (x2.to_int_clamped(), y2.to_int_clamped())
  }

  panic("no line starts under that tag")
}

pub fn colors_at(tab: BrowserTab, spots: [(F64, F64)]) -> List<TestColor> {
  spots.map(((x, y)) => color_around(tab, x, y))
}

// One pixel may be on a glint, so this averages nine.
fn color_around(tab: BrowserTab, x: F64, y: F64) -> TestColor {
  grid = List.filled_by(
    9,
    i => tab.color_at(picture, x + F64(i % 3 - 1) * 16.0, y + F64(i / 3 - 1) * 16.0),
  )
  TestColor {
    r: grid.sum(it => it.r) / 9,
    g: grid.sum(it => it.g) / 9,
    b: grid.sum(it => it.b) / 9,
  }
}

// How many bytes a color is from gray.
pub fn spread(color: TestColor) -> Int {
  max(color.r, max(color.g, color.b)) - min(color.r, min(color.g, color.b))
}

// Clicks at a point of the 1200 by 800 picture, whatever its size on the screen.
pub fn click_at(tab: BrowserTab, x: F64, y: F64) {
  tab.point_at("Pick a stone", x, y)
  tab.pointer_down()
  tab.pointer_up()
}

// The stone that the saved logbook has for its current scene, counting from 0.
pub fn logged_stone(tab: BrowserTab) -> Stone? {
  book = json.decode<Logbook>(tab.stored(:local, "logbook") else "")
  book.picks.get(book.scene)?.stone
}

// Compares a grid of the canvas's pixels, out to its corners, with a picture's RGBA bytes.
pub fn expect_canvas_to_show(tab: BrowserTab, bytes: [u8]) {
  for y in [0, 250, 340, 430, 520, 799] {
    for x in [0, 400, 500, 600, 700, 800, 1199] {
      shown = tab.color_at(picture, F64(x), F64(y))
      at = (y * 1200 + x) * 4
      expect [shown.r, shown.g, shown.b] == bytes[at..at + 3].map(byte => Int(byte))
    }
  }
}

// The channels of a swatch, whose style reads "background-color: rgb(R, G, B);".
pub fn swatch(tab: BrowserTab, row: Int, column: Int) -> List<Int> {
  style =
    tab.attribute(css(".comparison li:nth-child({row}) > :nth-child({column})"), "style") else ""
  style
    .replace("(", " ")
    .replace(")", " ")
    .replace(",", " ")
    .words()
    .list()
    .filter_map(word => word.to_int())
}
