// The page's way into the heavy work, which runs as Wasm in a worker. A scene has a million
// samples, so it stays there, and only its pictures come out.
import ./compose { Outcrop, compose }
import ./light { Whiteness }
import ./scene { Scene }
import ./survey { Survey }

pub const width = 1200
pub const height = 800

pub unique type Darkroom { scene: Scene }

export fn open(outcrop: Outcrop) -> Darkroom { Darkroom { scene: compose(outcrop, width, height) } }

export fn Darkroom.survey(self) -> Survey { Survey(@scene) }

// The RGBA bytes of each pixel.
export fn Darkroom.picture(self, whiteness: Whiteness) -> List<u8> {
  @scene.draft.plate.develop(@scene.colors(whiteness))
}
