// The pebbles of a row in a report or a result. Each pick is drawn at the nearest multiple of ten,
// so that no pebble hides another, and those that meet there share a pebble with a count.
import ./color { Pixel }
import ./logbook { Pick }

const spacing = 10

// It's drawn at `score`. `tier` is the height of its label, if it has one, counting up from 0.
pub data Pebble { key score: Int, color: Pixel, count: Int = 1, tier: Int = 0 }

pub fn pebbles_for(picks: [Pick]) -> List<Pebble> {
  // A pebble stands for just the picks from 5 points below it to 4 above, and has the color of one.
  claim every pebble in result {
    pebble.count == picks.count(pick => lies_at(pick, pebble.score))
      and any pick in picks { lies_at(pick, pebble.score) and pick.color == pebble.color }
  }

  // No pick is left out, or counted twice.
  claim every pick in picks {
    any pebble in result { lies_at(pick, pebble.score) }
  }

  claim result.sum(pebble => pebble.count) == picks.size

  // No pebble hides another, and no label does.
  claim every j in 0..result.size {
    every i in 0..j {
      (result[j].score - result[i].score).abs() >= 10 and not result[i].label_runs_into(result[j])
    }
  }

  scores = Set.of(picks.map(drawn_at).sorted())
  var pebbles = List<Pebble>()
  for score in scores {
    invariant every done in pebbles { done.score % spacing == 0 and not _rest.has(done.score) }
    invariant every pick in picks {
      _rest.has(drawn_at(pick)) or any done in pebbles { done.score == drawn_at(pick) }
    }

    invariant pebbles.sum(done => done.count) == picks.count(pick => not _rest.has(drawn_at(pick)))

    here = picks.filter(pick => drawn_at(pick) == score)
    pebble = Pebble { score, color: here[here.size - 1].color, count: here.size }
    var tier = 0
    while pebbles.any(other => other.label_runs_into(Pebble { ..pebble, tier })) { tier += 1 }
    pebbles.push(Pebble { ..pebble, tier })
  }

  pebbles
}

spec fn lies_at(pick: Pick, score: Int) -> Bool { score - 5 <= pick.correction < score + 5 }

fn drawn_at(pick: Pick) -> Int {
  (Int(pick.correction) + spacing / 2).floor_div(spacing) * spacing
}

pub fn Pebble.has_label(self) -> Bool { @count > 1 }

pub fn Pebble.label(self) -> Text { "×{@count}" }

// On the narrowest phone, with text at 24 px, a character is under nine points of the scale wide.
fn Pebble.label_width(self) -> Int { 9 * @label().char_count() + 2 }

fn Pebble.label_runs_into(self, other: Pebble) -> Bool {
  @has_label()
    and other.has_label()
    and @tier == other.tier
    and 2 * (@score - other.score).abs() < @label_width() + other.label_width()
}
