import random
import ./playing { book_with }

// An expedition with the same score in all three scenes of each station.
fn steady(scores: [i16]) -> List<Pick> {
  book_with(scores.flat_map(score => [score, score, score])).picks
}

test "an average is rounded to the nearest percent, on either side of zero" {
  expect average(book_with([100, 100, 0]).picks) == 67
  expect average(book_with([-40, 0, 0]).picks) == -13
  expect average(book_with([-40, -40, 0]).picks) == -27
}

test "each drop is put down to the cue that had just gone" {
  picks = steady([100, 90, 50, 55, 30])
  expect Cue.all.map(cue => drop_without(cue, picks)) == [10, 40, -5, 25]
  expect headline(picks) == "You leaned most on the highlights"
}

test "a tie names both cues, and a small drop or a rise names none" {
  expect headline(steady([100, 85, 85, 70, 70])) == "You leaned most on the equipment and the sky"
  expect headline(steady([60, 46, 100, 100, 100])) == "You didn't lean on any one cue"
}

test "several expeditions are pooled station by station" {
  picks = steady([100, 90, 50, 55, 30]) + steady([80, 10, 50, 45, 0])
  expect Station.all.map(station => average(picks_at(station, picks))) == [90, 50, 50, 50, 15]
}

test "a loss isn't blamed when it led from three wrong stones to three gray ones" {
  expect headline(steady([140, 100, 100, 100, 100])) == "You didn't lean on any one cue"
}

test "a loss is blamed when it led from three gray stones to three wrong ones" {
  wrong: List<i16> = each([140, 140, 140], [45, 140, 115])
  picks = book_with(List.filled(12, i16(100)) + wrong).picks
  expect headline(picks) == "You leaned most on the ground"
}

test "about one blind guesser in 14 is told that they leaned on a cue" {
  set_time_limit(120s)

  // These are the middles of the palette's twelve rungs.
  scores: List<i16> = [100, 0, 62, 38, 138, -38, 60, 40, 80, 20, 120, -20]
  var rng = random.new(1), told = 0
  for _ in 0..1400 {
    picks = book_with(List.filled_by(15, _ => scores[rng.below(12)])).picks
    if headline(picks).starts_with("You leaned") { told += 1 }
  }

  expect 70 <= told <= 130
}
