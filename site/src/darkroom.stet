// The page's way into the heavy work, which runs as Wasm in a worker. A scene has a million
// samples, so it stays there, and only its pictures come out.
import ./color { Pixel }
import ./compose { Outcrop, compose }
import ./light { Whiteness }
import ./plate { stone_count }
import ./scene { Scene }
import ./survey { Survey }
import ./weather { Weather }

pub const width = 1200
pub const height = 800

pub unique type Darkroom { scene: Scene, own_sky: Weather }
  // Its pictures fit the page's canvas, row for row.
  claim @scene.draft.plate.width == width and @scene.draft.plate.height == height
  claim every method {
    @scene.draft == old @scene.draft and @own_sky == old @own_sky
  }

// Gives none if no scene was found.
export fn open(outcrop: Outcrop, heap_limit: Size) -> Darkroom? {
  claim if result is some(room) {
    room.scene.light == room.scene.draft.light and room.own_sky == outcrop.weather
  }

  scene = compose(outcrop, width, height, heap_limit: heap_limit) catch _ { return none }
  Darkroom { scene, own_sky: outcrop.weather }
}

export fn Darkroom.survey(self) -> Survey {
  claim result.describes(@scene)
  claim result.map.is_map_of(@scene.draft.plate)

  Survey(@scene)
}

// Puts the heap under `sky` for the pictures that follow, and gives each stone's screen color
// there.
export fn Darkroom.try_sky(edit self, sky: Weather) -> List<Pixel> {
  claim if sky == @own_sky {
    @scene.light == @scene.draft.light
  } else {
    @scene.is_lit_by(sky.usual_light())
  }

  claim result.size == stone_count and every stone, color in result {
    some(color) == @scene.draft.screen_color(stone, @scene.light)
  }

  @scene.relight(if sky == @own_sky { @scene.draft.light } else { sky.usual_light() })
  List.filled_by(
    stone_count,
    stone => @scene.draft.screen_color(stone, @scene.light) else panic("a stone is out of sight"),
  )
}

// The RGBA bytes of each pixel.
export fn Darkroom.picture(self, whiteness: Whiteness) -> List<u8> {
  claim @scene.is_shown_by(result, whiteness)

  @scene.picture(whiteness)
}
