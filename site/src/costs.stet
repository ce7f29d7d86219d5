// The arithmetic that expeditions and trials share. A pick's miss is how far its score lies from
// true gray, and a cue's cost is how much the average miss grows without it.
import ./color { is_nearest }
import ./logbook { Pick }

// One stone's difference in one of a station's scenes moves its average by about this much.
pub const least_telling_cost = 15

// To the nearest whole percent.
pub fn average(picks: [Pick]) -> Int {
  require not picks.is_empty()
  claim is_nearest(result, picks.sum(pick => Int(pick.correction)), picks.size)

  rounded(picks.sum(pick => Int(pick.correction)), picks.size)
}

// The average, with a pick that went too far counted like one that fell as far short.
fn accuracy(picks: [Pick]) -> Int {
  require not picks.is_empty()
  claim is_nearest(result, 100 * picks.size - total_miss(picks), picks.size)
  claim result <= 100 and if every pick in picks { pick.correction == 100 } { result == 100 }

  rounded(100 * picks.size - picks.sum(miss), picks.size)
}

fn miss(pick: Pick) -> Int { (100 - Int(pick.correction)).abs() }

fn rounded(total: Int, count: Int) -> Int { (2 * total + count).floor_div(2 * count) }

// How far from true gray the picks lay in all, whether they fell short or went too far.
spec fn total_miss(picks: [Pick]) -> Int { picks.sum(pick => (100 - Int(pick.correction)).abs()) }

// It's how much farther from true gray the average pick lay, to within a point.
pub spec fn is_cost(cost: Int, had: [Pick], lacked: [Pick]) -> Bool {
  ((cost * lacked.size - total_miss(lacked)) * had.size + total_miss(had) * lacked.size).abs()
    <= had.size * lacked.size
}

// How many points accuracy fell from the picks that had a cue to those that lacked it.
pub fn cost_between(had: [Pick], lacked: [Pick]) -> Int {
  claim is_cost(result, had, lacked)

  (with_it, without_it) = (accuracy(had), accuracy(lacked))
  proof roundings_add_up(
    100 - with_it,
    total_miss(had),
    had.size,
    100 - without_it,
    total_miss(lacked),
    lacked.size,
  )
  with_it - without_it
}

// Two averages that are each within half a point have a difference that's within one.
proof fn roundings_add_up(a: Int, a_total: Int, a_count: Int, b: Int, b_total: Int, b_count: Int) {
  require is_nearest(a, a_total, a_count), is_nearest(b, b_total, b_count)
  claim (((b - a) * b_count - b_total) * a_count + a_total * b_count).abs() <= a_count * b_count
}

// Such as "Lost 22 points".
pub fn cost_in_words(cost: Int) -> Text {
  points = cost.abs().with_noun("point", "points")
  if cost > 0 { "Lost {points}" } else if cost < 0 { "Gained {points}" } else { "No change" }
}

// The sum of the squares of each miss's difference from the average miss. Each difference is
// multiplied by the number of picks, which makes it whole.
pub spec fn squared_differences(picks: [Pick]) -> Int {
  squares_about(total_miss(picks), picks.size, picks)
}

spec fn squares_about(middle: Int, scale: Int, picks: [Pick]) -> Int {
  picks.sum(pick => {
    difference = scale * (100 - Int(pick.correction)).abs() - middle
    difference * difference
  })
}

// The same sum as `squared_differences`, from two totals. Saved scores are trusted, so it can be
// too large for an Int.
pub fn scatter(picks: [Pick]) -> i128 {
  claim result == squared_differences(picks)

  count = i128(picks.size)
  total = i128(picks.sum(miss))
  squares = i128(picks.sum(squared_miss))
  proof squares_expand(total_miss(picks), picks.size, picks)
  count * (count * squares - total * total)
}

fn squared_miss(pick: Pick) -> Int { miss(pick) * miss(pick) }

proof fn squares_expand(middle: Int, scale: Int, picks: [Pick]) {
  claim squares_about(middle, scale, picks)
    == scale * scale * picks.sum(squared_miss)
      - 2 * scale * middle * total_miss(picks)
      + picks.size * middle * middle

  if not picks.is_empty() { squares_expand(middle, scale, picks[..picks.size - 1]) }
}
