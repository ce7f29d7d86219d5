import ./costs { average }
import ./testing/samples {
  after_one, clear_with, clear_without, eight, ground_with, ground_without, play_trial,
}
import ./trial_log { TrialLog }

fn outcome_in(log: TrialLog, cue: Cue) -> Outcome {
  outcome_of(cue, log.trials) else panic("no trial is finished")
}

fn outcome_after(cue: Cue, with_it: [i16], without_it: [i16]) -> Outcome {
  outcome_in(after_one(cue, with_it, without_it), cue)
}

fn words(outcome: Outcome) -> (Text, Text) { (outcome.headline(), outcome.figures()) }

test "a loss that's well over its margin is leaned on" {
  outcome = outcome_after(:highlights, clear_with, clear_without)
  expect (average(outcome.had), average(outcome.lacked)) == (90, 60)
  expect words(outcome) == ("You lean on the highlights", "Lost 30 points, give or take 11")
}

test "a cost that equals the margin counts, and one that's a hair under it doesn't" {
  expect words(outcome_after(:ground, ground_with, [80, 80, 80, 60, 60, 40, 40, 40]))
    == ("You lean on the ground", "Lost 20 points, give or take 20")
  expect words(outcome_after(:ground, ground_with, ground_without))
    == ("Too soon to tell whether you lean on the ground", "Lost 20 points, give or take 21")
}

test "a cost under 15 is no sign, however steady the picks" {
  no_sign = "No sign that you lean on the sky"
  expect words(outcome_after(:sky, eight(85), eight(71)))
    == (no_sign, "Lost 14 points, give or take 0")
  expect words(outcome_after(:sky, eight(85), eight(70)))
    == ("You lean on the sky", "Lost 15 points, give or take 0")
  expect words(outcome_after(:sky, eight(50), eight(100)))
    == (no_sign, "Gained 50 points, give or take 0")
  expect words(outcome_after(:sky, eight(60), eight(140))) == (no_sign, "No change, give or take 0")
}

test "a cue's finished trials count together, and no others do" {
  var log = after_one(:sky, eight(100), eight(0))
  play_trial(edit log, :ground, ground_with, ground_without[..7])
  expect outcome_of(:ground, log.trials) is none

  play_trial(edit log, :ground, ground_with, ground_without)
  first = outcome_in(log, :ground)
  play_trial(edit log, :ground, ground_with, ground_without[..7])
  expect outcome_in(log, :ground) == first

  play_trial(edit log, :ground, ground_with, ground_without)
  expect outcome_in(log, :ground).trial_count == 2
  expect words(outcome_in(log, :ground))
    == ("You lean on the ground", "Lost 20 points, give or take 14")
}

type Score = i16 where -50 <= it <= 150

// The average miss, and the sum of the squares of each miss's difference from it.
fn plain_figures(scores: [i16]) -> (F64, F64) {
  misses = scores.map(score => (100.0 - F64(score)).abs())
  mean = misses.sum() / F64(misses.size)
  (mean, misses.sum(miss => (miss - mean) * (miss - mean)))
}

// Eighths are exact as floats, so there's no tolerance.
test "the figures match the plain formulas" (with_it: [Score; 8], without_it: [Score; 8]) {
  (had, lacked) = (with_it[..].map(it => i16(it)), without_it[..].map(it => i16(it)))
  outcome = outcome_after(:equipment, had, lacked)
  (near, far) = (plain_figures(had), plain_figures(lacked))
  expect F64(outcome.cost) == (100.5 - near.0).floor() - (100.5 - far.0).floor()
  expect F64(outcome.margin) == (4.0 * (near.1 + far.1) / (8.0 * 7.0)).sqrt().ceil()
}

test "thousands of trials with the wildest scores still get a result" {
  log = after_one(:sky, eight(100), [-32_768, 32_767, 100, 100, 100, 100, 100, 100])
  outcome = outcome_of(:sky, List.filled(4000, log.trials[0])) else panic("no result")
  expect words(outcome) == ("You lean on the sky", "Lost 8,192 points, give or take 159")
}
