// Scores, logbooks and trials for the tests. Nothing here needs a browser.
import ../color { Pixel }
import ../logbook { Logbook, Pick }
import ../plan { Plan }
import ../station { Cue }
import ../trial_log { TrialLog }

pub const seed: u32 = 2027

// Their costs are 22, 25, 0 and 48.
pub const mixed_scores: List<i16> = [100, 100, 64, 100, 140, 39, 60, 20, 43, 80, 0, 43, 0, -40, 19]

// An expedition's scores, with the same one in all three scenes of each station.
pub fn steady(scores: [i16]) -> List<i16> { scores.flat_map(score => [score, score, score]) }

pub fn eight(score: i16) -> List<i16> { List.filled(8, score) }

// These lose 30 points, give or take 11.
pub const clear_with: List<i16> = [100, 100, 100, 100, 80, 80, 80, 80]
pub const clear_without: List<i16> = [70, 70, 70, 70, 50, 50, 50, 50]

// With these scores, one trial is a point short of telling.
pub const ground_with: List<i16> = [100, 100, 100, 100, 60, 60, 60, 140]
pub const ground_without: List<i16> = [80, 80, 80, 61, 59, 40, 40, 40]

pub fn scored(correction: i16) -> Pick {
  color = Pixel { red: 90, green: 120, blue: 150 }
  Pick { stone: 0, correction, is_gray: correction == 100, color }
}

// A logbook with these scores, which has moved on to the next scene.
pub fn book_with(corrections: [i16]) -> Logbook {
  var book = Logbook(seed)
  play_on(edit book, corrections)
  book
}

// A logbook that has reached a scene, with the decoy's score in each before it. `number` counts
// from 1, as the page does.
pub fn book_at_scene(number: Int) -> Logbook { book_with(List.filled(number - 1, i16(0))) }

// A finished logbook with these scores, after an expedition with each of the `earlier` ones.
pub fn book_after(earlier: [List<i16>], corrections: [i16]) -> Logbook {
  var book = Logbook(seed)
  for scores in earlier {
    play_on(edit book, scores)
    book.set_out_again(seed)
  }

  play_on(edit book, corrections)
  book
}

// Two expeditions that together, but not apart, say "You leaned most on the ground".
pub fn mixed_twice() -> Logbook { book_after([mixed_scores], mixed_scores) }

pub fn play_on(edit book: Logbook, corrections: [i16]) {
  for scene, correction in corrections {
    color = Pixel { red: u8(scene), green: 120, blue: 150 }
    book.record(book.seed, scene, Pick { stone: 0, correction, is_gray: correction == 100, color })
    book.move_on()
  }
}

// Starts or resumes a trial of `cue`, and plays it until it's finished or a side runs out of
// scores.
pub fn play_trial(edit log: TrialLog, cue: Cue, with_it: [i16], without_it: [i16]) {
  log.take_up(cue, Plan(seed + u32(log.trials.size)))
  while log.showing() is some(trial) and not trial.is_finished() {
    outcrop = trial.outcrop(trial.scene)
    done =
      List.filled_by(trial.scene, i => trial.outcrop(i)).count(it => it.station == outcrop.station)
    scores = if outcrop.station.has(cue) { with_it } else { without_it }
    log.record(outcrop, scored(scores.get(done) else return))
    log.move_on()
  }
}

// A log of one trial, which is finished if each side has eight scores.
pub fn after_one(cue: Cue, with_it: [i16], without_it: [i16]) -> TrialLog {
  var log = TrialLog()
  play_trial(edit log, cue, with_it, without_it)
  log
}

// Plays all but the last scene, whichever side that's on.
pub fn at_last_scene(
  take before: TrialLog,
  cue: Cue,
  with_it: [i16],
  without_it: [i16],
) -> TrialLog {
  var log = before
  play_trial(edit log, cue, with_it[..7], without_it[..7])
  if log.unfinished(cue)?.plan.steps[15].has_cue == true {
    play_trial(edit log, cue, with_it[..7], without_it)
  } else {
    play_trial(edit log, cue, with_it, without_it[..7])
  }

  log
}

pub fn at_fifth_scene(cue: Cue) -> TrialLog { after_one(cue, [90, 90], [60, 60]) }
