// Chooses the paints. Each stone is the one that would look gray to someone who corrects for the
// light by a certain amount, so a pick is a measurement.
import random { Rng }
import ./chance { uniform }
import ./color { Color }
import ./light { Light }
import ./plate { Material, Plate, Stone, stone_count }
import ./scene { Draft, Paints }
import ./tint { Tint }

// Gives none if one of the paints couldn't exist.
pub fn paint(take plate: Plate, light: Light, edit rng: Rng) -> Draft? {
  var stones = List.filled_by(stone_count, stone => stone)
  rng.shuffle(edit stones)
  (answer, decoy) = (stones[0], stones[1])
  lightnesses = List.filled_by(stone_count, _ => uniform(edit rng, 0.26, 0.44))
  decoy_tint = try canceling_tint(plate, decoy, light, lightnesses[decoy])

  var paints = List.filled(stone_count, Color.gray(0))
  for i, rung in ladder(edit rng) {
    tint = decoy_tint.step(1.0 - rung.correction, rung.aside)
    paints[stones[i]] = try tint.paint(lightnesses[stones[i]])
  }

  paints.extend(Material.all.map(paint_of))
  paints[Material.soil.surface()] = try local_soil(edit rng)
  Draft { plate, paints: try Paints.of(paints), light, answer, decoy }
}

// `aside` is a tint that has nothing to do with the light, and that no correction would remove.
data Rung { correction: F64, aside: F64 = 0.0 }

// The answer comes first, and the decoy second. Rungs are in pairs on either side of one half, so a
// blind guess averages 50%, and the heap's own average color doesn't give the answer away.
fn ladder(edit rng: Rng) -> List<Rung> {
  var rungs = pair(0.5) + pair(uniform(edit rng, 0.06, 0.18)) + pair(uniform(edit rng, 0.82, 0.95))
  for reach in [0.1, 0.3, 0.7] {
    side = if rng.chance(0.5) { 1.0 } else { -1.0 }
    rungs += pair(
      reach + uniform(edit rng, -0.08, 0.08),
      aside: side * uniform(edit rng, 0.26, 0.42),
    )
  }

  rungs
}

fn pair(reach: F64, aside: F64 = 0.0) -> List<Rung> {
  [Rung { correction: 0.5 + reach, aside }, Rung { correction: 0.5 - reach, aside: -aside }]
}

// The tint of a paint that makes `stone` gray on the screen, highlights and all. Each round takes
// away whatever tint still shows. Four nearly always settle it, but a byte's rounding can mislead
// one.
fn canceling_tint(plate: Plate, stone: Stone, light: Light, lightness: F64) -> Tint? {
  var tint = Tint {}
  for round in 0..12 {
    shown = try plate.screen_color(stone, try tint.paint(lightness), light)
    if round >= 4 and shown.is_all_but_gray() { return tint }
    tint -= Tint.of_pixel(shown)
  }

  none
}

// The soil differs from place to place, so matching a stone to the ground is only a rough guide.
fn local_soil(edit rng: Rng) -> Color? {
  Tint.of_paint(paint_of(:soil))
    .step(uniform(edit rng, 1.0, 2.0), uniform(edit rng, -1.0, 0.6))
    .paint(0.3)
}

// The equipment's paints are the same in every scene, so that they become familiar.
table paint_of(material: Material) -> Color {
  :soil       => Color(345, 315, 275)
  :enamel     => Color.gray(780)
  :rubber     => Color.gray(30)
  :steel      => Color.gray(200)
  :wood       => Color(480, 270, 110)
  :red_ink    => Color(620, 45, 45)
  :green_ink  => Color(60, 420, 80)
  :blue_ink   => Color(40, 90, 600)
  :yellow_ink => Color(760, 620, 40)
}
