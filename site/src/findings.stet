// What one or more whole expeditions say about the cues that the player uses.
import ./color { is_nearest }
import ./itinerary { station_of }
import ./logbook { Pick }
import ./station { Cue, Station }

// One stone's difference in one of a station's scenes moves its average by about this much.
pub const least_telling_drop = 15

pub fn picks_at(station: Station, picks: [Pick]) -> List<Pick> {
  claim result
    == range_list(0, picks.size).filter(i => i % 15 / 3 == Int(station)).map(i => picks[i])

  var found = List<Pick>()
  for scene, pick in picks {
    if station_of(scene) == station { found.push(pick) }
  }

  found
}

// To the nearest whole percent.
pub fn average(picks: [Pick]) -> Int {
  require not picks.is_empty()
  claim is_nearest(result, picks.sum(pick => Int(pick.correction)), picks.size)

  rounded(picks.sum(pick => Int(pick.correction)), picks.size)
}

// The average, with a pick that went too far counted like one that fell as far short.
fn accuracy(picks: [Pick]) -> Int {
  require not picks.is_empty()
  claim is_nearest(result, 100 * picks.size - total_miss(picks), picks.size)
  claim result <= 100 and if every pick in picks { pick.correction == 100 } { result == 100 }

  rounded(100 * picks.size - picks.sum(miss), picks.size)
}

fn miss(pick: Pick) -> Int { (100 - Int(pick.correction)).abs() }

fn rounded(total: Int, count: Int) -> Int { (2 * total + count).floor_div(2 * count) }

// How far from true gray the picks lay in all, whether they fell short or went too far.
spec fn total_miss(picks: [Pick]) -> Int { picks.sum(pick => (100 - Int(pick.correction)).abs()) }

// How many points accuracy fell between the last station with `cue` and the first without it.
pub fn drop_without(cue: Cue, picks: [Pick]) -> Int {
  spec had = picks_at(Station.all[Int(cue)], picks)
  spec lacked = picks_at(Station.all[Int(cue) + 1], picks)

  claim is_drop(result, had, lacked)

  // Someone who went on to find every stone lost nothing, and someone who had been finding them all
  // gained nothing.
  claim if every pick in lacked { pick.correction == 100 } { result <= 0 }
  claim if every pick in had { pick.correction == 100 } { result >= 0 }

  drop_between(picks_at(cue.station(true), picks), picks_at(cue.station(false), picks))
}

// It's how much farther from true gray the average pick lay, to within a point.
pub spec fn is_drop(drop: Int, had: [Pick], lacked: [Pick]) -> Bool {
  ((drop * lacked.size - total_miss(lacked)) * had.size + total_miss(had) * lacked.size).abs()
    <= had.size * lacked.size
}

// How many points accuracy fell from the picks that had a cue to those that lacked it.
pub fn drop_between(had: [Pick], lacked: [Pick]) -> Int {
  claim is_drop(result, had, lacked)

  (with_it, without_it) = (accuracy(had), accuracy(lacked))
  proof roundings_add_up(
    100 - with_it,
    total_miss(had),
    had.size,
    100 - without_it,
    total_miss(lacked),
    lacked.size,
  )
  with_it - without_it
}

// Two averages that are each within half a point have a difference that's within one.
proof fn roundings_add_up(a: Int, a_total: Int, a_count: Int, b: Int, b_total: Int, b_count: Int) {
  require is_nearest(a, a_total, a_count), is_nearest(b, b_total, b_count)
  claim (((b - a) * b_count - b_total) * a_count + a_total * b_count).abs() <= a_count * b_count
}

// A cost is under the margin of chance if it's less than the square root of 5S / (2n(n − 1)). S is
// the sum of the squares of each miss's difference from its own station's exact average, and n is
// the number of picks at a station. Both sides are squared and multiplied out, so nothing is
// rounded.
spec fn is_under_margin(cost: Int, picks: [Pick]) -> Bool {
  n = picks_at(:camp, picks).size
  s_times_n_squared = Station.all.sum(station => squared_differences(picks_at(station, picks)))
  cost < 0 or cost * cost * 2 * n * (n - 1) * n * n < 5 * s_times_n_squared
}

// Each difference is multiplied by the number of picks, which makes it whole.
pub spec fn squared_differences(picks: [Pick]) -> Int {
  squares_about(total_miss(picks), picks.size, picks)
}

spec fn squares_about(middle: Int, scale: Int, picks: [Pick]) -> Int {
  picks.sum(pick => {
    difference = scale * (100 - Int(pick.correction)).abs() - middle
    difference * difference
  })
}

// The same sum, from two totals. Saved scores are trusted, so it can be too large for an Int.
pub fn scatter(picks: [Pick]) -> i128 {
  claim result == squared_differences(picks)

  count = i128(picks.size)
  total = i128(picks.sum(miss))
  squares = i128(picks.sum(squared_miss))
  proof squares_expand(total_miss(picks), picks.size, picks)
  count * (count * squares - total * total)
}

fn squared_miss(pick: Pick) -> Int { miss(pick) * miss(pick) }

proof fn squares_expand(middle: Int, scale: Int, picks: [Pick]) {
  claim squares_about(middle, scale, picks)
    == scale * scale * picks.sum(squared_miss)
      - 2 * scale * middle * total_miss(picks)
      + picks.size * middle * middle

  if not picks.is_empty() { squares_expand(middle, scale, picks[..picks.size - 1]) }
}

fn could_be_chance(cost: Int, picks: [Pick]) -> Bool {
  require cost >= 0
  claim result == is_under_margin(cost, picks)

  n = i128(picks_at(:camp, picks).size)
  2 * n * n * n * (n - 1) * cost * cost
    < 5 * Station.all.sum(station => scatter(picks_at(station, picks)))
}

// The cue whose loss cost most, or several if they tie. It's empty if no loss cost much.
fn costliest(picks: [Pick]) -> List<Cue> {
  claim every cue: Cue {
    result.has(cue)
      == (drop_without(cue, picks) >= 15
        and every other: Cue { drop_without(other, picks) <= drop_without(cue, picks) })
  }

  Cue.all.filter(cue => {
    drop = drop_without(cue, picks)
    drop >= least_telling_drop and Cue.all.all(other => drop_without(other, picks) <= drop)
  })
}

// The cues that the player is said to have leaned on.
pub fn most_missed(picks: [Pick]) -> List<Cue> {
  // Nobody is told that they leaned on a cue whose cost could well be chance.
  claim every cue in result { not is_under_margin(drop_without(cue, picks), picks) }
  claim every cue: Cue {
    result.has(cue)
      == (costliest(picks).has(cue) and not is_under_margin(drop_without(cue, picks), picks))
  }

  costliest(picks).filter(cue => not could_be_chance(drop_without(cue, picks), picks))
}

pub fn headline(picks: [Pick]) -> Text {
  claim result.starts_with("You leaned") == not most_missed(picks).is_empty()
  claim (result == "You didn't lean on any one cue")
    == every cue: Cue { drop_without(cue, picks) < 15 }

  if costliest(picks).is_empty() {
    "You didn't lean on any one cue"
  } else if most_missed(picks).is_empty() {
    "Too soon to tell which cue you lean on"
  } else {
    leaned_most_on(most_missed(picks))
  }
}

pub fn leaned_most_on(cues: [Cue]) -> Text { "You leaned most on {names(cues)}" }

// The line that goes under a headline which was held back.
pub fn caveat(picks: [Pick]) -> Text? {
  claim (result is not none) == (headline(picks) == "Too soon to tell which cue you lean on")

  cues = costliest(picks)
  if cues.is_empty() or not most_missed(picks).is_empty() { return none }
  "Losing {names(cues)} cost you most, but that could be chance. A trial will help to tell."
}

pub fn names(cues: [Cue]) -> Text { cues.map(cue => cue.phrase()).join(" and ") }

pub fn describe(drop: Int) -> Text {
  points = drop.abs().with_noun("point", "points")
  if drop > 0 { "Lost {points}" } else if drop < 0 { "Gained {points}" } else { "No change" }
}
