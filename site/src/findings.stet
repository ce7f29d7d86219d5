// What one or more whole expeditions say about the cues that the player uses.
import ./color { is_nearest }
import ./itinerary { station_of }
import ./logbook { Pick }
import ./station { Cue, Station }

// One stone's difference in one of a station's scenes moves its average by about this much.
const least_telling_drop = 15

pub fn picks_at(station: Station, picks: [Pick]) -> List<Pick> {
  claim result
    == range_list(0, picks.size).filter(i => i % 15 / 3 == Int(station)).map(i => picks[i])

  var found = List<Pick>()
  for scene, pick in picks {
    if station_of(scene) == station { found.push(pick) }
  }

  found
}

// To the nearest whole percent.
pub fn average(picks: [Pick]) -> Int {
  require not picks.is_empty()
  claim is_nearest(result, picks.sum(pick => Int(pick.correction)), picks.size)

  rounded(picks.sum(pick => Int(pick.correction)), picks.size)
}

// The average, with a pick that went too far counted like one that fell as far short.
fn accuracy(picks: [Pick]) -> Int {
  require not picks.is_empty()
  claim is_nearest(result, 100 * picks.size - total_miss(picks), picks.size)
  claim result <= 100 and if every pick in picks { pick.correction == 100 } { result == 100 }

  rounded(100 * picks.size - picks.sum(pick => (100 - Int(pick.correction)).abs()), picks.size)
}

fn rounded(total: Int, count: Int) -> Int { (2 * total + count).floor_div(2 * count) }

// How far from true gray the picks lay in all, whether they fell short or went too far.
spec fn total_miss(picks: [Pick]) -> Int { picks.sum(pick => (100 - Int(pick.correction)).abs()) }

// How many points accuracy fell between the last station with `cue` and the first without it.
pub fn drop_without(cue: Cue, picks: [Pick]) -> Int {
  spec had = picks_at(Station.all[Int(cue)], picks)
  spec lacked = picks_at(Station.all[Int(cue) + 1], picks)

  // It's how much farther from true gray the average pick lay, to within a point.
  claim (
    (result * lacked.size - total_miss(lacked)) * had.size + total_miss(had) * lacked.size
  ).abs() <= had.size * lacked.size

  // Someone who went on to find every stone lost nothing, and someone who had been finding them all
  // gained nothing.
  claim if every pick in lacked { pick.correction == 100 } { result <= 0 }
  claim if every pick in had { pick.correction == 100 } { result >= 0 }

  before = Station.all.last_where(station => station.has(cue)) else panic("no station has it")
  after = Station.all.first_where(station => not station.has(cue)) else panic("it never goes")
  (with_it, without_it) = (accuracy(picks_at(before, picks)), accuracy(picks_at(after, picks)))
  proof roundings_add_up(
    100 - with_it,
    total_miss(had),
    had.size,
    100 - without_it,
    total_miss(lacked),
    lacked.size,
  )
  with_it - without_it
}

// Two averages that are each within half a point have a difference that's within one.
proof fn roundings_add_up(a: Int, a_total: Int, a_count: Int, b: Int, b_total: Int, b_count: Int) {
  require is_nearest(a, a_total, a_count), is_nearest(b, b_total, b_count)
  claim (((b - a) * b_count - b_total) * a_count + a_total * b_count).abs() <= a_count * b_count
}

// A cost is under the margin of chance if it's less than the square root of 5S / (2n(n − 1)). S is
// the sum of the squares of each miss's difference from its own station's exact average, and n is
// the number of picks at a station. Both sides are squared and multiplied out, so nothing is
// rounded.
spec fn is_under_margin(cost: Int, picks: [Pick]) -> Bool {
  n = picks_at(:camp, picks).size
  s_times_n_squared = Station.all.sum(station => squared_differences(picks_at(station, picks)))
  cost < 0 or cost * cost * 2 * n * (n - 1) * n * n < 5 * s_times_n_squared
}

// Each difference is multiplied by the number of picks, which makes it whole.
spec fn squared_differences(picks: [Pick]) -> Int {
  picks.sum(pick => {
    difference = picks.size * (100 - Int(pick.correction)).abs() - total_miss(picks)
    difference * difference
  })
}

// The cue whose loss cost most, or several if they tie. It's empty if no loss cost much.
pub fn most_missed(picks: [Pick]) -> List<Cue> {
  claim every cue: Cue {
    result.has(cue)
      == (drop_without(cue, picks) >= 15
        and every other: Cue { drop_without(other, picks) <= drop_without(cue, picks) })
  }

  // Nobody is told that they leaned on a cue whose cost could well be chance.
  claim every cue in result { not is_under_margin(drop_without(cue, picks), picks) }

  Cue.all.filter(cue => {
    drop = drop_without(cue, picks)
    drop >= least_telling_drop and Cue.all.all(other => drop_without(other, picks) <= drop)
  })
}

pub fn headline(picks: [Pick]) -> Text {
  names = most_missed(picks).map(cue => "the {cue.title.lower_ascii()}")
  if names.is_empty() {
    "You didn't lean on any one cue"
  } else {
    "You leaned most on {names.join(" and ")}"
  }
}
