import random
import ./costs { average }
import ./testing/samples { book_with, mixed_scores, steady }

fn steady_picks(scores: [i16]) -> List<Pick> { book_with(steady(scores)).picks }

test "each cost is put down to the cue that had just gone" {
  picks = steady_picks([100, 90, 50, 55, 30])
  expect Cue.all.map(cue => cost_of_losing(cue, picks)) == [10, 40, -5, 25]
  expect headline(picks) == "You leaned most on the highlights"
}

test "a tie names both cues, and a small cost or a gain names none" {
  expect headline(steady_picks([100, 85, 85, 70, 70]))
    == "You leaned most on the equipment and the sky"
  expect headline(steady_picks([60, 46, 100, 100, 100])) == "You didn't lean on any one cue"
}

test "several expeditions are pooled station by station" {
  picks = steady_picks([100, 90, 50, 55, 30]) + steady_picks([80, 10, 50, 45, 0])
  expect Station.all.map(station => average(picks_at(station, picks))) == [90, 50, 50, 50, 15]
}

test "a loss isn't blamed when it led from three wrong stones to three gray ones" {
  expect headline(steady_picks([140, 100, 100, 100, 100])) == "You didn't lean on any one cue"
}

test "a loss is blamed when it led from three gray stones to three wrong ones" {
  wrong: List<i16> = each([140, 140, 140], [45, 140, 115])
  picks = book_with(List.filled(12, i16(100)) + wrong).picks
  expect headline(picks) == "You leaned most on the ground"
}

test "the margin of chance shrinks with a second expedition" {
  picks = book_with(mixed_scores).picks

  // The margins are about 59.9 and 37.9.
  expect could_be_chance(59, picks) and not could_be_chance(60, picks)
  expect could_be_chance(37, picks + picks) and not could_be_chance(38, picks + picks)
}

test "a cost that equals the margin counts, and one that's a hair under it doesn't" {
  start = List.filled(6, i16(100)) + [85, 75, 65, 100, 75, 50]
  (level, under) = (book_with(start + [80, 75, 70]).picks, book_with(start + [81, 75, 69]).picks)
  expect [level, under].all(
    picks => Cue.all.map(cue => cost_of_losing(cue, picks)) == [0, 25, 0, 0]
  )
  expect headline(level) == "You leaned most on the highlights" and caveat(level) is none
  expect headline(under) == "Too soon to tell which cue you lean on"
}

test "a tie that could be chance names both cues in the line under the headline" {
  picks = book_with([100, 100, 100, 100, 100, 40, 80, 80, 80, 100, 80, 0, 60, 60, 60]).picks
  expect caveat(picks)
    == "Losing the equipment and the sky cost you most, but that could be chance. A trial will help to tell."
}

test "a cost under 15 gets no line about chance, however the picks are scattered" {
  picks = each(
    steady_picks([100, 100, 100, 100, 100]),
    book_with(List.filled_by(15, i => i16(i % 3 * 50 - i))).picks,
  )
  expect headline(picks) == "You didn't lean on any one cue" and caveat(picks) is none
}

test "a logbook that's full of the wildest scores still gets a headline" {
  picks = book_with(List.filled(12, i16(100)) + [-32_768, 32_767, 100]).picks
  expect headline(List.filled(4000, picks).flat_map(it => it)) == "You leaned most on the ground"
}

test "between 1 in 20 and 1 in 14 blind guessers are told that they leaned on a cue" {
  set_time_limit(120s)

  // These are the middles of the palette's twelve rungs.
  scores: List<i16> = [100, 0, 62, 38, 138, -38, 60, 40, 80, 20, 120, -20]
  var rng = random.new(1), told = 0
  for _ in 0..14_000 {
    picks = book_with(List.filled_by(15, _ => scores[rng.below(12)])).picks
    if headline(picks).starts_with("You leaned") { told += 1 }
  }

  expect 700 <= told <= 1000
}
