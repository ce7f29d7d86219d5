// The scenes of one expedition.
import random
import ./compose { Outcrop }
import ./station { Station }
import ./weather { Weather }

pub const scenes_per_station = 3
pub const scene_count = Station.all.size * scenes_per_station

pub fn station_of(scene: Int) -> Station { Station.all[scene % scene_count / scenes_per_station] }

// Every station has the same three skies, so that stations can be compared. After base camp their
// order is shuffled, so that the player can't know the light in advance.
pub fn itinerary(seed: u32) -> List<Outcrop> {
  var rng = random.new(seed)
  third = if rng.chance(0.5) { Weather.green_haze } else { Weather.violet_dawn }
  var skies = [Weather.red_dust, Weather.blue_dusk, third]
  var outcrops = List<Outcrop>()
  for station in Station.all {
    for weather in skies {
      outcrops.push(Outcrop { seed: rng.below(1_000_000_000), station, weather })
    }

    rng.shuffle(edit skies)
  }

  outcrops
}

test "each station is seen under red dust, blue dusk and the same third sky" (seed: u32) {
  outcrops = itinerary(seed)
  expect outcrops.size == scene_count and Set.of(outcrops.map(it => it.seed)).size == 15
  for i, station in Station.all {
    visit = outcrops[i * 3..i * 3 + 3]
    expect visit.all(it => it.station == station)
    expect visit.map(it => it.weather).sorted_by(it => Int(it))
      == [:red_dust, :blue_dusk, outcrops[2].weather]
  }
}

test "the last scene can have any sky" {
  expect Set.of(List.filled_by(40, seed => itinerary(u32(seed))[14].weather)).size == 4
}
