// What one or more whole expeditions say about the cues that the player uses.
import ./costs { cost_between, is_cost, least_telling_cost, scatter, squared_differences }
import ./itinerary { station_of }
import ./logbook { Pick }
import ./station { Cue, Station, cues_in_words }

pub fn picks_at(station: Station, picks: [Pick]) -> List<Pick> {
  claim result
    == range_list(0, picks.size).filter(i => i % 15 / 3 == Int(station)).map(i => picks[i])

  var found = List<Pick>()
  for scene, pick in picks {
    if station_of(scene) == station { found.push(pick) }
  }

  found
}

// How many points accuracy fell between the last station with `cue` and the first without it.
pub fn cost_of_losing(cue: Cue, picks: [Pick]) -> Int {
  spec had = picks_at(Station.all[Int(cue)], picks)
  spec lacked = picks_at(Station.all[Int(cue) + 1], picks)

  claim is_cost(result, had, lacked)

  // Someone who went on to find every stone lost nothing, and someone who had been finding them all
  // gained nothing.
  claim if every pick in lacked { pick.correction == 100 } { result <= 0 }
  claim if every pick in had { pick.correction == 100 } { result >= 0 }

  cost_between(picks_at(cue.station(true), picks), picks_at(cue.station(false), picks))
}

// A cost is under the margin of chance if it's less than the square root of 5S / (2n(n − 1)). S is
// the sum of the squares of each miss's difference from its own station's exact average, and n is
// the number of picks at a station. Both sides are squared and multiplied out, so nothing is
// rounded.
spec fn is_under_margin(cost: Int, picks: [Pick]) -> Bool {
  n = picks_at(:camp, picks).size
  s_times_n_squared = Station.all.sum(station => squared_differences(picks_at(station, picks)))
  cost < 0 or cost * cost * 2 * n * (n - 1) * n * n < 5 * s_times_n_squared
}

fn could_be_chance(cost: Int, picks: [Pick]) -> Bool {
  require cost >= 0
  claim result == is_under_margin(cost, picks)

  n = i128(picks_at(:camp, picks).size)
  2 * n * n * n * (n - 1) * cost * cost
    < 5 * Station.all.sum(station => scatter(picks_at(station, picks)))
}

// The cue whose loss cost most, or several if they tie. It's empty if no loss cost much.
fn costliest(picks: [Pick]) -> List<Cue> {
  claim every cue: Cue {
    result.has(cue)
      == (cost_of_losing(cue, picks) >= 15
        and every other: Cue { cost_of_losing(other, picks) <= cost_of_losing(cue, picks) })
  }

  Cue.all.filter(cue => {
    cost = cost_of_losing(cue, picks)
    cost >= least_telling_cost and Cue.all.all(other => cost_of_losing(other, picks) <= cost)
  })
}

// The cues that the player is said to have leaned on.
pub fn leaned_on(picks: [Pick]) -> List<Cue> {
  // Nobody is told that they leaned on a cue whose cost could well be chance.
  claim every cue: Cue {
    result.has(cue)
      == (costliest(picks).has(cue) and not is_under_margin(cost_of_losing(cue, picks), picks))
  }

  costliest(picks).filter(cue => not could_be_chance(cost_of_losing(cue, picks), picks))
}

pub fn headline(picks: [Pick]) -> Text {
  claim result.starts_with("You leaned") == not leaned_on(picks).is_empty()
  claim (result == "You didn't lean on any one cue")
    == every cue: Cue { cost_of_losing(cue, picks) < 15 }

  if costliest(picks).is_empty() {
    "You didn't lean on any one cue"
  } else if leaned_on(picks).is_empty() {
    "Too soon to tell which cue you lean on"
  } else {
    headline_naming(leaned_on(picks))
  }
}

pub fn headline_naming(cues: [Cue]) -> Text { "You leaned most on {cues_in_words(cues)}" }

// The line that goes under a headline which was held back.
pub fn caveat(picks: [Pick]) -> Text? {
  claim (result is not none) == (headline(picks) == "Too soon to tell which cue you lean on")

  cues = costliest(picks)
  if cues.is_empty() or not leaned_on(picks).is_empty() { return none }
  "Losing {cues_in_words(cues)} cost you most, but that could be chance. A trial will help to tell."
}
