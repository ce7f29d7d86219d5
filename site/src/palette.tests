import random
import ./light { Exposure }
import ./plate { Sample }
import ./scene { Scene }
import ./tint { correction }
import ./weather { Weather }

fn painted(weather: Weather, seed: Int) -> Draft {
  var rng = random.new(seed)
  exposure = Exposure { sun: 5000, sky: 2000, sun_glare: 100, sky_glare: 50 }
  samples = List.filled_by(stone_count, stone => Sample { surface: u8(stone), exposure })
  light = weather.light(edit rng)
  paint(Plate(stone_count, 1, samples), light, edit rng) else panic("no paints")
}

test "the paints keep the rules, and the decoy comes out gray" (weather: Weather, seed: u32) {
  draft = Scene.approve(painted(weather, seed)).draft
  color = draft.screen_color(draft.decoy, draft.light) else panic("the decoy is out of sight")

  // Paints are rounded to thousandths, which can tip a channel into the next byte.
  channels = [color.red, color.green, color.blue].sorted()
  expect channels[2] - channels[0] <= 1
}

test "the decoy comes out gray even if the fourth round of canceling overshoots" {
  draft = painted(:red_dust, 2_710_151_166)
  color = draft.screen_color(draft.decoy, draft.light) else panic("the decoy is out of sight")
  channels = [color.red, color.green, color.blue].sorted()
  expect channels[2] - channels[0] <= 1
}

test "a blind guess averages 50%, and only the answer scores 100%" (weather: Weather, seed: u32) {
  draft = painted(weather, seed)
  scores = draft.paints[..stone_count].map(it => correction(it, draft.paints[draft.decoy]))
  expect (scores.sum() - 50 * stone_count).abs() < stone_count
  expect scores[draft.answer] == 100 and scores.count(score => score == 100) == 1
  expect scores[draft.decoy] == 0
  expect scores.all(score => -50 <= score <= 150)
}

test "any stone can be the answer" {
  answers = List.filled_by(100, seed => painted(:red_dust, seed).answer)
  expect Set.of(answers).size == stone_count
}
