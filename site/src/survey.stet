// All that the page knows about a scene, apart from its pictures.
import ./color { Pixel }
import ./light { white }
import ./outline { Outline }
import ./plate { Stone, stone_count }
import ./scene { Draft, Scene }
import ./tint { correction }

// `seen` is its average color on the screen in the planet's light, and `revealed` in white light.
pub data Specimen { outline: Outline, seen: Pixel, revealed: Pixel, correction: Int }

pub data Survey { specimens: List<Specimen>, answer: Stone, decoy: Stone }

pub fn Survey.new(scene: Scene) -> Survey {
  specimens = List.filled_by(stone_count, stone => examine(scene.draft, stone))
  Survey { specimens, answer: scene.draft.answer, decoy: scene.draft.decoy }
}

fn examine(draft: Draft, stone: Stone) -> Specimen {
  Specimen {
    seen: draft.screen_color(stone, draft.light) else panic("a stone is out of sight"),
    revealed: draft.screen_color(stone, white) else panic("a stone is out of sight"),
    outline: Outline.around(draft.plate, stone),
    correction: correction(draft.paints[stone], draft.paints[draft.decoy]),
  }
}
