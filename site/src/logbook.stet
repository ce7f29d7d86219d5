// The player's progress, which is saved in the browser.
import json { Json }
import ./color { Pixel }
import ./itinerary { scene_count }
import ./plate { Stone }

// `color` is the stone's in white light.
pub data Pick { stone: Stone, correction: i16, is_gray: Bool, color: Pixel }
pub Pick is Json

// `scene` counts from 0, and is `scene_count` once the expedition is over. `earlier` has the picks
// of the expeditions before this one.
pub type Logbook {
  pub readonly seed: u32,
  pub readonly scene: Int = 0,
  pub readonly picks: List<Pick> = [],
  pub readonly earlier: List<Pick> = [],
}
  // No scene is skipped, and none is answered before it's reached.
  claim 0 <= @scene <= @picks.size <= min(@scene + 1, scene_count)
  // Only whole expeditions are kept, so a pick's position says which station it's from.
  claim @earlier.size % scene_count == 0
  // No method changes or drops a pick, even one that's added later.
  claim every method { is_start_of(old (@earlier + @picks), @earlier + @picks) }

pub spec fn is_start_of(before: [Pick], after: [Pick]) -> Bool {
  before.size <= after.size and after[..before.size] == before
}

pub Logbook is Json

pub fn Logbook.new(seed: u32) -> Logbook { Logbook { seed } }

pub fn Logbook.is_finished(self) -> Bool { @scene == scene_count }

// A scene takes only its first pick, so nobody can change theirs after seeing the answer. The
// caller says which scene it was showing, since another tab may have moved on.
pub fn Logbook.record(edit self, seed: u32, scene: Int, pick: Pick) {
  spec is_open =
    old (@seed == seed and @scene == scene and @picks.get(scene) is none and not @is_finished())
  claim @picks == if is_open { old @picks + [pick] } else { old @picks }
  claim @seed == old @seed and @scene == old @scene and @earlier == old @earlier

  if seed == @seed and scene == @scene and scene == @picks.size and scene < scene_count {
    @picks.push(pick)
  }
}

// Goes on to the next scene, if this one has been answered.
pub fn Logbook.move_on(edit self) {
  claim @picks == old @picks and @seed == old @seed and @earlier == old @earlier
  claim @scene == old (if @picks.get(@scene) is none { @scene } else { @scene + 1 })

  @scene = @picks.size
}

pub fn Logbook.set_out_again(edit self, seed: u32) {
  claim @earlier + @picks == old (@earlier + @picks)
  claim if old @is_finished() {
    @seed == seed and @scene == 0 and @picks.is_empty()
  } else {
    self == old self
  }

  if @is_finished() { self = Logbook { seed, earlier: @earlier + @picks } }
}
