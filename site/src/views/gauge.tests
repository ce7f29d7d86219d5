// How the rows of a report or a result show picks that have the same score, or close ones.
import json
import random { Rng }
import test_tabs { BrowserTab, css, wait }
import ../testing/counting { are_apart, count_row, counts_in }
import ../testing/playing { open_with, open_with_trials }
import ../testing/samples {
  after_one, book_after, eight, ground_with, ground_without, mixed_twice, play_trial,
}
import ../trial_log { TrialLog }

with test_tabs

fn expect_counts_to_be_clear(tab: BrowserTab) {
  labels = tab.bounding_boxes(css(".count b"))
  others = tab.bounding_boxes(css(".pick, .station h3, .station small, .station strong, header"))
  for i, label in labels {
    expect labels[..i].all(it => are_apart(it, label)) and others.all(it => are_apart(it, label))
  }

  expect not tab.overflows_horizontally(css("html"))
}

test "a result's rows say how many picks lie at each score that's shared" {
  tab = open_with_trials(after_one(:ground, ground_with, ground_without))
  tab.resize(each(1280, 390), 800)
  expect counts_in(tab, 1) == [("×3", 60), ("×4", 100)]
  expect tab.count(css(".station:nth-child(1) .pick[style='left: 95%;']")) == 1
  expect counts_in(tab, 2) == [("×3", 40), ("×2", 60), ("×3", 80)]
  expect tab.texts(css(".station strong"))[0] == "90%"
  expect_counts_to_be_clear(tab)
}

test "a report's rows count their own shared pebbles, with earlier expeditions when those are included" {
  tab = open_with(mixed_twice())
  expect counts_in(tab, 1) == [("×2", 100)] and tab.count(css(".count")) == 1
  tab.click("Include 1 earlier expedition")
  expect counts_in(tab, 1) == [("×2", 60), ("×4", 100)]
  expect counts_in(tab, 5) == [("×2", -40), ("×2", 0), ("×2", 20)]
  expect_counts_to_be_clear(tab)
}

test "counts at neighboring scores, and at the scale's ends, can all be read in any window" {
  set_time_limit(120s)
  var log = TrialLog()
  for _ in 0..13 {
    play_trial(edit log, :sky, [-45, 59, 60, 61, 79, 100, 100, 145], eight(0))
  }

  play_trial(edit log, :sky, [18, 18, 32, 32, 46, 46, 47, 47], [1, 1, 20, 20, 34, 34, 99, 100])
  tab = open_with_trials(log)
  tab.resize(each(320, 390, 640, 833, 1280), 800)
  expect counts_in(tab, 1) == [
    ("×13", -40), ("×2", 20), ("×2", 30), ("×4", 50), ("×39", 60), ("×13", 80), ("×26", 100),
    ("×13", 150),
  ]
  expect counts_in(tab, 2) == [("×106", 0), ("×2", 20), ("×2", 30), ("×2", 100)]
  expect_counts_to_be_clear(tab)
}

test "close scores can be counted in a result's rows, and its figures are still exact" {
  log = after_one(:ground, [100, 100, 100, 58, 59, 60, 60, 61], [0, 37, 38, 39, 40, 41, 42, 43])
  tab = open_with_trials(log)
  (width, height) = each((320, 568), (390, 800), (1280, 800))
  tab.resize(width, height)
  expect count_row(tab, 1) == [60, 60, 60, 60, 60, 100, 100, 100]
  expect count_row(tab, 2) == [0, 40, 40, 40, 40, 40, 40, 40]
  expect tab.texts(css(".station strong")) == ["75%", "35%"]
  expect tab.texts(css("h2, .figures"))
    == ["You lean on the ground", "Lost 40 points, give or take 18"]
  expect_counts_to_be_clear(tab)
}

test "each of a report's rows has three picks to count, and nine with two earlier expeditions" {
  scores: List<i16> = [100, 100, 64, 59, 60, 61, 60, 20, 43, 80, 0, 43, 0, -40, 19]
  tab = open_with(book_after([scores, scores], scores))
  tab.resize(390, 800)
  for picks in [3, 9] {
    for row in 1..=5 { expect count_row(tab, row).size == picks }
    expect tab.texts(css(".station strong"))[1] == "60%"
    expect_counts_to_be_clear(tab)
    tab.click("Include 2 earlier expeditions")
  }
}

// Scores from one stretch of the scale, which may be anything from a single point to all of it.
fn crowd(size: Int, edit rng: Rng) -> List<i16> {
  reach = [0, 4, 12, 30, 190][rng.below(5)]
  low = rng.between(-45, 145 - reach)
  List.filled_by(size, _ => i16(rng.between(low, low + reach)))
}

test "however its scores crowd, a row shows every pick, within 5 points of its score" {
  set_time_limit(120s)
  width = each(320, 390, 833, 1280)
  tab = open_with_trials(TrialLog())
  tab.resize(width, 800)
  var rng = random.new(width)
  for trial_count in [1, 1, 1, 1, 2, 2, 3, 6] {
    rows = List.filled_by(2, _ => crowd(8 * trial_count, edit rng))
    var log = TrialLog()
    for at in 0..8 * trial_count by 8 {
      play_trial(edit log, :sky, rows[0][at..at + 8], rows[1][at..at + 8])
    }

    tab.store(:local, "trials", json.encode(log))
    wait(1s)
    for i, scores in rows {
      drawn = count_row(tab, i + 1)
      expect drawn.size == scores.size
      for at, score in scores.sorted() { expect (drawn[at] - score).abs() <= 5 }
    }

    expect_counts_to_be_clear(tab)
  }
}
