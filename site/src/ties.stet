// Picks with the same score lie on one spot of a gauge, so a label says how many there are.
import ./logbook { Pick }

// `tier` is the height of its label, counting up from 0.
pub data Tie { key score: i16, count: Int, tier: Int }

pub fn ties_in(picks: [Pick]) -> List<Tie> {
  // Each score that's shared has one label, which counts just its picks, and no other has any.
  claim every tie in result { tie.count == count_of(tie.score, picks) }
  claim every score: i16 {
    result.count(tie => tie.score == score) == if count_of(score, picks) > 1 { 1 } else { 0 }
  }

  // No label hides another.
  claim every j in 0..result.size {
    every i in 0..j { not result[i].runs_into(result[j]) }
  }

  scores = Set.of(picks.map(pick => pick.correction).sorted())
  var ties = List<Tie>()
  for score in scores {
    invariant every done: i16 {
      ties.count(tie => tie.score == done)
        == if not _rest.has(done) and count_of(done, picks) > 1 { 1 } else { 0 }
    }

    count = picks.count(pick => pick.correction == score)
    if count < 2 { continue }
    var tier = 0
    while ties.any(other => other.runs_into(Tie { score, count, tier })) { tier += 1 }
    ties.push(Tie { score, count, tier })
  }

  ties
}

spec fn count_of(score: i16, picks: [Pick]) -> Int { picks.count(pick => pick.correction == score) }

pub fn Tie.label(self) -> Text { "×{@count}" }

// On the narrowest phone, a character of a label is under six points of the scale wide.
fn Tie.width(self) -> Int { 6 * @label().char_count() + 2 }

fn Tie.runs_into(self, other: Tie) -> Bool {
  @tier == other.tier and 2 * (Int(@score) - Int(other.score)).abs() < @width() + other.width()
}
