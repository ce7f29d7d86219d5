// The page's way into the heavy work, which runs as Wasm in a worker. A scene has a million
// samples, so it stays there, and only its pictures come out.
import ./compose { Outcrop, compose }
import ./light { Whiteness }
import ./scene { Scene }
import ./survey { Survey }

pub const width = 1200
pub const height = 800

pub unique type Darkroom { scene: Scene }
  // Its pictures fit the page's canvas, row for row.
  claim @scene.draft.plate.width == width and @scene.draft.plate.height == height

// Gives none if no scene was found.
export fn open(outcrop: Outcrop, heap_limit: Size) -> Darkroom? {
  scene = compose(outcrop, width, height, heap_limit: heap_limit) catch _ { return none }
  Darkroom { scene }
}

export fn Darkroom.survey(self) -> Survey {
  claim result.describes(@scene)
  claim result.map.is_map_of(@scene.draft.plate)

  Survey(@scene)
}

// The RGBA bytes of each pixel.
export fn Darkroom.picture(self, whiteness: Whiteness) -> List<u8> {
  claim @scene.is_shown_by(result, whiteness)

  @scene.picture(whiteness)
}
