// All that the page knows about a scene, apart from its pictures.
import ./color { Pixel }
import ./light { white }
import ./logbook { Pick }
import ./outline { Outline }
import ./plate { Stone, stone_count }
import ./scene { Draft, Scene }
import ./tint { correction }

// `seen` is its average color on the screen in the planet's light, and `revealed` in white light.
pub data Specimen { outline: Outline, seen: Pixel, revealed: Pixel, correction: Int }

pub data Survey { specimens: List<Specimen>, answer: Stone, decoy: Stone }

pub fn Survey.new(scene: Scene) -> Survey {
  specimens = List.filled_by(stone_count, stone => examine(scene.draft, stone))
  Survey { specimens, answer: scene.draft.answer, decoy: scene.draft.decoy }
}

pub fn Survey.pick(self, stone: Stone) -> Pick {
  specimen = @specimens[stone]
  Pick {
    stone,
    correction: i16(specimen.correction),
    is_gray: stone == @answer,
    color: specimen.revealed,
  }
}

// The stones that are pointed out after the reveal.
pub fn Survey.notable(self, picked: Stone) -> List<Stone> {
  if picked == @answer or picked == @decoy { [@decoy, @answer] } else { [@decoy, picked, @answer] }
}

pub fn Survey.name_of(self, stone: Stone, picked: Stone) -> Str {
  name(stone == @answer, stone == @decoy, stone == picked)
}

table name(is_answer: Bool, is_decoy: Bool, is_picked: Bool) -> Str {
  true | _    | true  => "Yours: gray"
  true | _    | false => "True gray"
  _    | true | true  => "Yours: decoy"
  _    | true | false => "Decoy"
  _    | _    | _     => "Yours"
}

fn examine(draft: Draft, stone: Stone) -> Specimen {
  Specimen {
    seen: draft.screen_color(stone, draft.light) else panic("a stone is out of sight"),
    revealed: draft.screen_color(stone, white) else panic("a stone is out of sight"),
    outline: Outline.around(draft.plate, stone),
    correction: correction(draft.paints[stone], draft.paints[draft.decoy]),
  }
}
