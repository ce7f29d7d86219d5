import ./testing/samples { book_with, scored }

fn row(scores: [i16]) -> List<(Int, Int)> {
  pebbles_for(scores.map(scored)).map(pebble => (pebble.score, pebble.count))
}

// The tiers of the labels, where each of these scores has two picks.
fn tiers(scores: [i16]) -> List<Int> {
  pebbles_for((scores + scores).map(scored)).map(pebble => pebble.tier)
}

test "picks are counted together at the nearest ten, in whatever order they came" {
  expect row([100, -40, 60, 100, 61, -40, 100]) == [(-40, 2), (60, 2), (100, 3)]
  expect row([59, 60, 61]) == [(60, 3)] and row([]).is_empty()
}

test "a score that's halfway goes up, on either side of zero" {
  expect row([54, 55, 64, 65]) == [(50, 1), (60, 2), (70, 1)]
  expect row([-16, -15, -6, -5, 4]) == [(-20, 1), (-10, 2), (0, 2)]
  expect row([-32768, 32767]) == [(-32770, 1), (32770, 1)]
}

test "a shared pebble has the color of its latest pick" {
  picks = book_with([61, 20, 58, 22, 100]).picks
  expect pebbles_for(picks).map(it => it.color) == [3, 2, 4].map(at => picks[at].color)
}

test "a label that would run into another stands on the lowest tier that has room" {
  expect tiers([60, 70, 80, 100]) == [0, 1, 0, 0]
  expect pebbles_for([scored(60), scored(70), scored(70)]).map(it => it.tier) == [0, 0]
}

test "a longer label needs more room" {
  expect tiers(List.filled(each(1, 4), i16(60)) + [80]) == [0, 0]
  expect tiers(List.filled(5, i16(60)) + [80]) == [0, 1]
}
