// All that the page knows about a scene, apart from its pictures.
import ./color { Pixel }
import ./light { white }
import ./logbook { Pick }
import ./outline { Outline }
import ./plate { Stone, stone_count }
import ./scene { Draft, Scene }
import ./stone_map { StoneMap }
import ./tint { correction }
import ./verdict { Verdict, judge }

// `seen` is its average color on the screen in the planet's light, and `revealed` in white light.
pub data Specimen { outline: Outline, seen: Pixel, revealed: Pixel, correction: i16 }

pub data Survey { specimens: List<Specimen>, map: StoneMap, answer: Stone, decoy: Stone }
  where specimens.size == stone_count and answer != decoy

pub fn Survey.new(scene: Scene) -> Survey {
  claim result.describes(scene)
  claim result.map.is_map_of(scene.draft.plate)
  claim every stone, specimen in result.specimens {
    specimen.outline.pin.is_on(scene.draft.plate, stone)
  }

  // The swatches and figures that are shown after the reveal bear the rules out.
  claim result.specimens[result.answer].revealed.is_gray()
  claim result.specimens[result.decoy].seen.saturation() + 15
    <= result.specimens[result.answer].seen.saturation()

  specimens = List.filled_by(stone_count, stone => examine(scene.draft, stone))
  map = StoneMap(scene.draft.plate)
  Survey { specimens, map, answer: scene.draft.answer, decoy: scene.draft.decoy }
}

// Each specimen is its own stone's, with no two mixed up.
pub spec fn Survey.describes(self, scene: Scene) -> Bool {
  draft = scene.draft
  @answer == draft.answer and @decoy == draft.decoy and every stone, specimen in @specimens {
    some(specimen.seen) == draft.screen_color(stone, draft.light)
      and some(specimen.revealed) == draft.screen_color(stone, white)
      and specimen.outline == Outline.around(draft.plate, stone)
      and specimen.correction == correction(draft.paints[stone], draft.paints[draft.decoy])
  }
}

// The page calls a stone gray, and counts it as found, just when its paint is neutral.
pub proof fn only_neutral_paint_is_called_gray(
  scene: Scene,
  survey: Survey,
  stone: Stone,
  picked: Stone,
) {
  require survey.describes(scene)

  spec is_neutral = scene.draft.paints[stone].is_neutral()
  claim (survey.name_of(stone, picked) == "True gray") == (is_neutral and stone != picked)
  claim (survey.name_of(stone, picked) == "Yours: gray") == (is_neutral and stone == picked)
  claim (survey.verdict(stone).title == "That's the gray one") == is_neutral
  claim survey.pick(stone).is_gray == is_neutral
}

pub proof fn only_the_decoy_is_called_one(
  scene: Scene,
  survey: Survey,
  stone: Stone,
  picked: Stone,
) {
  require survey.describes(scene)

  spec is_decoy = stone == scene.draft.decoy
  claim (survey.name_of(stone, picked) == "Decoy") == (is_decoy and stone != picked)
  claim (survey.name_of(stone, picked) == "Yours: decoy") == (is_decoy and stone == picked)
  claim (survey.verdict(stone).title == "That's the decoy") == is_decoy
}

pub fn Survey.pick(self, stone: Stone) -> Pick {
  claim result.stone == stone and result.correction == @specimens[stone].correction
  claim result.color == @specimens[stone].revealed

  specimen = @specimens[stone]
  Pick {
    stone,
    correction: specimen.correction,
    is_gray: stone == @answer,
    color: specimen.revealed,
  }
}

pub fn Survey.verdict(self, picked: Stone) -> Verdict {
  judge(picked == @answer, picked == @decoy, @specimens[picked].correction)
}

// The stones that are pointed out after the reveal.
pub fn Survey.notable(self, picked: Stone) -> List<Stone> {
  claim every stone: Stone {
    result.count(it => it == stone)
      == if stone == @answer or stone == @decoy or stone == picked { 1 } else { 0 }
  }

  if picked == @answer or picked == @decoy { [@decoy, @answer] } else { [@decoy, picked, @answer] }
}

pub fn Survey.name_of(self, stone: Stone, picked: Stone) -> Str {
  name(stone == @answer, stone == @decoy, stone == picked)
}

table name(is_answer: Bool, is_decoy: Bool, is_picked: Bool) -> Str {
  true | _    | true  => "Yours: gray"
  true | _    | false => "True gray"
  _    | true | true  => "Yours: decoy"
  _    | true | false => "Decoy"
  _    | _    | _     => "Yours"
}

fn examine(draft: Draft, stone: Stone) -> Specimen {
  Specimen {
    seen: draft.screen_color(stone, draft.light) else panic("a stone is out of sight"),
    revealed: draft.screen_color(stone, white) else panic("a stone is out of sight"),
    outline: Outline.around(draft.plate, stone),
    correction: i16(correction(draft.paints[stone], draft.paints[draft.decoy])),
  }
}
