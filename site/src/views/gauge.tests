// How the rows of a report or a result show picks that have the same score.
import test_tabs { BoundingBox, BrowserTab, css }
import ../playing {
  book_with, eight, ground_with, ground_without, mixed_scores, open_with, open_with_text,
  open_with_trials, play_on, play_trial,
}
import ../trial_log { TrialLog }

with test_tabs

// Each count in a row, with the score that it stands over on the screen.
fn counts_in(tab: BrowserTab, row: Int) -> List<(Text, Int)> {
  scale = tab.bounding_box(css(".station:nth-child({row}) .gauge"))
  labels = css(".station:nth-child({row}) .tie b")
  var counts = List<(Text, Int)>()
  for i, box in tab.bounding_boxes(labels) {
    share = (box.x + box.width / 2.0 - scale.x) / scale.width
    counts.push((tab.texts(labels)[i], (share * 200.0 - 50.0).round().to_int_clamped()))
  }

  counts
}

fn are_apart(a: BoundingBox, b: BoundingBox) -> Bool {
  across = min(a.x + a.width, b.x + b.width) - max(a.x, b.x)
  down = min(a.y + a.height, b.y + b.height) - max(a.y, b.y)
  across < 0.1 or down < 0.1
}

fn expect_counts_to_be_clear(tab: BrowserTab) {
  labels = tab.bounding_boxes(css(".tie b"))
  others = tab.bounding_boxes(css(".pick, .station h3, .station small, .station strong, header"))
  for i, label in labels {
    expect labels[..i].all(it => are_apart(it, label)) and others.all(it => are_apart(it, label))
  }

  expect not tab.overflows_horizontally(css("html"))
}

test "a result's rows say how many picks lie at each score that's shared" {
  var log = TrialLog()
  play_trial(edit log, :ground, ground_with, ground_without)
  tab = open_with_trials(log)
  tab.resize(each(1280, 390), 800)
  expect counts_in(tab, 1) == [("×3", 60), ("×4", 100)]
  expect tab.count(css(".station:nth-child(1) .pick[style='left: 95%;']")) == 1
  expect counts_in(tab, 2) == [("×3", 40), ("×3", 80)]
  expect tab.texts(css(".station strong"))[0] == "90%"
  expect_counts_to_be_clear(tab)
}

test "a report's rows count their own ties, with earlier expeditions when those are included" {
  var book = book_with(mixed_scores)
  book.set_out_again(book.seed)
  play_on(edit book, mixed_scores)
  tab = open_with(book)
  expect counts_in(tab, 1) == [("×2", 100)] and tab.count(css(".tie")) == 1
  tab.click("Include 1 earlier expedition")
  expect counts_in(tab, 1) == [("×2", 64), ("×4", 100)]
  expect counts_in(tab, 5) == [("×2", -40), ("×2", 0), ("×2", 19)]
  expect_counts_to_be_clear(tab)
}

test "counts at neighboring scores, and at the scale's ends, can all be read in any window" {
  var log = TrialLog()
  for _ in 0..13 {
    play_trial(edit log, :sky, [-45, 59, 60, 61, 79, 100, 100, 145], eight(0))
  }

  play_trial(edit log, :sky, [18, 18, 32, 32, 46, 46, 47, 47], [1, 1, 20, 20, 34, 34, 99, 100])
  tab = open_with_trials(log)
  tab.resize(each(320, 390, 640, 833, 1280), 800)
  expect counts_in(tab, 1).size == 11
  expect counts_in(tab, 2) == [("×104", 0), ("×2", 1), ("×2", 20), ("×2", 34)]
  expect_counts_to_be_clear(tab)
}
