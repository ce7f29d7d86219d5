// What a cue's finished trials say about it.
import ./costs {
  cost_between, cost_in_words, is_cost, least_telling_cost, scatter, squared_differences,
}
import ./logbook { Pick }
import ./station { Cue }
import ./trial { Trial }

// `had` has the picks that were made with the cue, and `lacked` those without it.
pub type Outcome {
  pub readonly cue: Cue,
  pub readonly trial_count: Int,
  pub readonly had: List<Pick>,
  pub readonly lacked: List<Pick>,
  pub readonly cost: Int,
  pub readonly margin: Int,
}
  claim is_cost(@cost, @had, @lacked)
  // The margin is rounded up to a whole point.
  claim reaches_margin(@margin, @had, @lacked) and not reaches_margin(@margin - 1, @had, @lacked)

// It's none if the cue has no finished trial.
pub fn outcome_of(cue: Cue, trials: [Trial]) -> Outcome? {
  claim (result is none) == every trial in trials { trial.cue != cue or not trial.is_finished() }

  // All of the cue's finished trials count, and nothing else does.
  spec counted = trials.filter(trial => trial.cue == cue and trial.is_finished())
  claim if result is some(outcome) {
    outcome.cue == cue
      and outcome.trial_count == counted.size
      and outcome.had == counted.flat_map(trial => trial.side(true))
      and outcome.lacked == counted.flat_map(trial => trial.side(false))
  }

  finished = trials.filter(trial => trial.cue == cue and trial.is_finished())
  if finished.is_empty() { return none }
  had = finished.flat_map(trial => trial.side(true))
  lacked = finished.flat_map(trial => trial.side(false))
  (cost, margin) = (cost_between(had, lacked), margin_of(had, lacked))
  Outcome { cue, trial_count: finished.size, had, lacked, cost, margin }
}

// Whether `points` is at least the square root of 4S / (n(n − 1)). S is the report's sum of squares
// over the two sides, and n is the number of picks on one. Both sides are squared and multiplied
// out, so nothing is rounded.
spec fn reaches_margin(points: Int, had: [Pick], lacked: [Pick]) -> Bool {
  n = had.size
  s_times_n_squared = squared_differences(had) + squared_differences(lacked)
  points >= 0 and points * points * n * (n - 1) * n * n >= 4 * s_times_n_squared
}

fn margin_of(had: [Pick], lacked: [Pick]) -> Int {
  require had.size > 1
  claim reaches_margin(result, had, lacked) and not reaches_margin(result - 1, had, lacked)

  (n, spread) = (i128(had.size), scatter(had) + scatter(lacked))
  var margin = 0
  while n * n * n * (n - 1) * margin * margin < 4 * spread { margin += 1 }
  margin
}

pub fn Outcome.is_leaned_on(self) -> Bool {
  claim result == (@cost >= 15 and @cost >= @margin)
  claim if result { reaches_margin(@cost, @had, @lacked) }

  proof if @cost >= @margin { squares_grow(@margin, @cost, @had.size) }
  @cost >= least_telling_cost and @cost >= @margin
}

// If some number of points reaches the margin, so does any greater one.
proof fn squares_grow(less: Int, more: Int, n: Int) {
  require 0 <= less <= more, n >= 0
  claim less * less * n * (n - 1) * n * n <= more * more * n * (n - 1) * n * n
}

pub fn Outcome.headline(self) -> Text {
  claim result.starts_with("You lean on") == @is_leaned_on()
  claim result.starts_with("Too soon to tell") == (15 <= @cost < @margin)
  claim result.starts_with("No sign") == (@cost < 15)

  // Nobody is told that they lean on a cue whose cost is under its margin, even unrounded.
  claim if result.starts_with("You lean on") { reaches_margin(@cost, @had, @lacked) }

  if @is_leaned_on() {
    "You lean on {@cue.phrase()}"
  } else if @cost >= least_telling_cost {
    "Too soon to tell whether you lean on {@cue.phrase()}"
  } else {
    "No sign that you lean on {@cue.phrase()}"
  }
}

pub fn Outcome.figures(self) -> Text { "{cost_in_words(@cost)}, give or take {@margin}" }
