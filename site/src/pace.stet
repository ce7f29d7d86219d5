// How fast the light turns white. Times are in milliseconds.
import ./light { Whiteness, fully_white }

const duration = 4000

// A hidden tab gets no frames, and its player shouldn't miss the reveal.
const longest_frame = 500

type Elapsed = Int where 0 <= it <= duration

pub type Pace { elapsed: Elapsed = 0 }

pub fn Pace.new() -> Pace {
  claim result.whiteness() == 0

  Pace {}
}

pub fn Pace.whiteness(self) -> Whiteness {
  claim (result == fully_white) == (@elapsed == 4000)

  eased(@elapsed) / (duration * duration * duration / fully_white)
}

// Counts a frame that came `gap` after the one before it.
pub fn Pace.advance(edit self, gap: Int) {
  // Whatever the clock does, the light never goes back, and never jumps a fifth of the way.
  claim 0 <= @whiteness() - old @whiteness() < fully_white / 5

  // It keeps to the clock, as long as frames keep coming.
  claim if 0 <= gap <= 500 { @elapsed == min(old @elapsed + gap, 4000) }
  claim if gap > 0 { @elapsed > old @elapsed or @whiteness() == fully_white }

  @elapsed = min(@elapsed + gap.clamp(0, longest_frame), duration)
}

// This starts and ends gently, and goes from 0 to the cube of the duration.
fn eased(elapsed: Elapsed) -> Int { elapsed * elapsed * (3 * duration - 2 * elapsed) }

test "the light eases in and out, and is white after four seconds" {
  var pace = Pace(), steps = List<Int>()
  for _ in 0..9 {
    pace.advance(500)
    steps.push(pace.whiteness())
  }

  expect steps == [8, 31, 63, 100, 136, 168, 191, 200, 200]
}

test "an hour in a hidden tab counts as half a second" {
  var pace = Pace()
  pace.advance(3_600_000)
  expect pace.whiteness() == 8
}
