// The scenes of one expedition.
import random
import ./compose { Outcrop }
import ./station { Station }
import ./weather { Weather }

pub const scenes_per_station = 3
pub const scene_count = Station.all.size * scenes_per_station

pub fn station_of(scene: Int) -> Station { Station.all[scene % scene_count / scenes_per_station] }

// Every station has the same three skies in the same order, so that stations can be compared.
pub fn itinerary(seed: u32) -> List<Outcrop> {
  var rng = random.new(seed)
  third = if rng.chance(0.5) { Weather.green_haze } else { Weather.violet_dawn }
  skies = [Weather.red_dust, Weather.blue_dusk, third]
  List.filled_by(scene_count, scene => Outcrop {
    seed: rng.below(1_000_000_000),
    station: station_of(scene),
    weather: skies[scene % scenes_per_station],
  })
}

test "each station is seen under red dust, blue dusk and the same third sky" (seed: u32) {
  outcrops = itinerary(seed)
  expect Set.of(outcrops.map(it => it.seed)).size == 15
  for i, station in Station.all {
    visit = outcrops[i * 3..i * 3 + 3]
    expect visit.all(it => it.station == station)
    expect visit.map(it => it.weather) == [:red_dust, :blue_dusk, outcrops[2].weather]
  }
}
