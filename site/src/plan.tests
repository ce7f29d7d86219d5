import json

test "a plan has four mirrored rounds, each sky twice a side, and no sky twice in a row" (
  seed: u32,
) {
  steps = Plan(seed).steps
  expect steps.size == 16 and Set.of(steps.map(it => it.seed)).size == 16
  for round in steps.chunks(4) {
    expect ["+--+", "-++-"].has(round.map(it => if it.has_cue { "+" } else { "-" }).join(""))
  }

  for has_cue in [true, false] {
    expect steps.filter(it => it.has_cue == has_cue).map(it => Int(it.weather)).sorted()
      == [0, 0, 1, 1, 2, 2, 3, 3]
  }

  for i in 1..16 { expect steps[i - 1].weather != steps[i].weather }
}

test "the rounds go either way at random, and any scene can have any sky" {
  plans = List.filled_by(800, seed => Plan(u32(seed)).steps)
  expect Set.of(plans.map(steps => steps.map(it => it.has_cue))).size == 16
  expect Set.of(plans.map(steps => steps.map(it => it.weather))).size > 790
  for scene in 0..16 {
    expect 340 < plans.count(steps => steps[scene].has_cue) < 460
    for weather in Weather.all {
      expect 150 < plans.count(steps => steps[scene].weather == weather) < 250
    }
  }
}

test "a saved plan reads back, unless it's been made unfair" {
  text = json.encode(Plan(1))
  expect json.try_decode<Plan>(text) == Plan(1)
  unfair =
    each(text.replace("true", "false"), text.replace("red_dust", "blue_dusk"), `{"steps":[]}`)
  expect json.try_decode<Plan>(unfair) is none
}
