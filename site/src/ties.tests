import ./playing { scored }

fn ties_of(scores: [i16]) -> List<(i16, Text, Int)> {
  ties_in(scores.map(scored)).map(tie => (tie.score, tie.label(), tie.tier))
}

test "only picks with the very same score are counted together, in whatever order they came" {
  expect ties_of([100, -40, 60, 100, 61, -40, 100]) == [(-40, "×2", 0), (100, "×3", 0)]
  expect ties_of([59, 60, 61]).is_empty() and ties_of([]).is_empty()
}

test "a label that would run into another stands on the lowest tier that has room" {
  expect ties_of([60, 60, 61, 61, 73, 73, 74, 74]).map(it => it.2) == [0, 1, 2, 0]
}

test "a longer label needs more room" {
  expect ties_of(List.filled(each(2, 9), i16(60)) + [74, 74]).map(it => it.2) == [0, 0]
  expect ties_of(List.filled(10, i16(60)) + [74, 74]).map(it => it.2) == [0, 1]
}
