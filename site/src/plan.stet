// The order of a trial's scenes.
import json { Json }
import random { Rng }
import ./weather { Weather }

pub const round_count = 4
pub const scenes_per_round = 4
pub const trial_size = round_count * scenes_per_round

// One scene of a trial. `seed` chooses its heap.
pub data Step { seed: Int, has_cue: Bool, weather: Weather }
pub Step is Json

// It's saved whole, so that a pick's side never depends on how plans are drawn.
pub type Plan { pub readonly steps: List<Step> }
  claim follows_the_rules(@steps)

pub Plan is Json

fn follows_the_rules(steps: [Step]) -> Bool {
  steps.size == trial_size
    and (every round in 0..round_count { is_mirrored(steps, round * scenes_per_round) })
    and Weather.all.all(weather => {
      steps.count(step => step.weather == weather and step.has_cue) == 2
        and steps.count(step => step.weather == weather and not step.has_cue) == 2
    })
    and every i in 1..trial_size { steps[i - 1].weather != steps[i].weather }
}

// The round that starts at `first` goes with, without, without, with, or the opposite.
fn is_mirrored(steps: [Step], first: Int) -> Bool {
  opening = steps[first].has_cue
  steps[first + 1].has_cue != opening
    and steps[first + 2].has_cue != opening
    and steps[first + 3].has_cue == opening
}

pub fn Plan.new(seed: u32) -> Plan {
  var rng = random.new(seed), sides = List<Bool>()
  for _ in 0..round_count {
    opening = rng.chance(0.5)
    sides += [opening, not opening, not opening, opening]
  }

  // About one deal in 25 has no sky twice in a row. Dealing afresh keeps all of those equally
  // likely.
  loop {
    steps = deal(sides, edit rng)
    if follows_the_rules(steps) { return Plan { steps } }
  }
}

fn deal(sides: [Bool], edit rng: Rng) -> List<Step> {
  var with_cue = shuffled_skies(edit rng), without_cue = shuffled_skies(edit rng)
  var steps = List<Step>()
  for has_cue in sides {
    edit skies = if has_cue { with_cue } else { without_cue }
    weather = skies.pop() else panic("a side has more scenes than skies")
    steps.push(Step { seed: rng.below(1_000_000_000), has_cue, weather })
  }

  steps
}

fn shuffled_skies(edit rng: Rng) -> List<Weather> {
  var skies = Weather.all.flat_map(weather => [weather, weather])
  rng.shuffle(edit skies)
  skies
}

// Neither side gets easier skies.
pub proof fn sides_have_the_same_skies(plan: Plan, weather: Weather) {
  claim plan.steps.count(step => step.weather == weather and step.has_cue)
    == plan.steps.count(step => step.weather == weather and not step.has_cue)
}

// Neither side gets more practice beforehand. Each has eight scenes, whose numbers add up to 68.
pub proof fn sides_come_equally_early(plan: Plan, has_cue: Bool) {
  claim tally(plan.steps, has_cue, 16) == (8, 68)

  // The sides are level again at the end of every round.
  prove tally(plan.steps, has_cue, 4) == (2, 5)
  prove tally(plan.steps, has_cue, 8) == (4, 18)
  prove tally(plan.steps, has_cue, 12) == (6, 39)
}

// How many of the scenes up to number `last` are on one side, and the sum of their numbers.
spec fn tally(steps: [Step], has_cue: Bool, last: Int) -> (Int, Int) {
  require last <= steps.size

  if last <= 0 { return (0, 0) }
  (count, sum) = tally(steps, has_cue, last - 1)
  if steps[last - 1].has_cue == has_cue { (count + 1, sum + last) } else { (count, sum) }
}
