// The planet's skies.
import json { Json }
import random { Rng }
import ./color { Color }
import ./light { Light }

pub table Weather | title: Str    | description: Str                   | sun: Color            | sky: Color {
  red_dust        | "Red dust"    | "an amber sun in a crimson sky"    | Color(1000, 620, 340) | Color(1000, 330, 290)
  blue_dusk       | "Blue dusk"   | "an ice-blue sun in an indigo sky" | Color(400, 720, 1000) | Color(290, 330, 1000)
  green_haze      | "Green haze"  | "a lime sun in a jade sky"         | Color(680, 1000, 330) | Color(240, 900, 500)
  violet_dawn     | "Violet dawn" | "a pink sun in a violet sky"       | Color(1000, 450, 800) | Color(560, 280, 1000)
}

pub Weather is Json

pub fn Weather.usual_light(self) -> Light { Light { sun: @sun, sky: @sky } }

// No two scenes have quite the same light, so the answer's screen color can't be memorized.
pub fn Weather.light(self, edit rng: Rng) -> Light {
  // The sun and the sky are both strongly colored.
  claim result.sun.saturation() >= 45 and result.sky.saturation() >= 45

  Light { sun: vary(@sun, edit rng), sky: vary(@sky, edit rng) }
}

fn vary(color: Color, edit rng: Rng) -> Color {
  Color {
    red: color.red * rng.between(88, 100) / 100,
    green: color.green * rng.between(88, 100) / 100,
    blue: color.blue * rng.between(88, 100) / 100,
  }
}
