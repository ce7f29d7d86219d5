import ../light { Exposure }
import ../plate { Sample, Surface }

// An Exposure while it's being worked out, with 1.0 for the whole of a light.
pub data Glow { sun: F64 = 0.0, sky: F64 = 0.0, sun_glare: F64 = 0.0, sky_glare: F64 = 0.0 }
pub Glow is vector

pub fn Glow.mix(self, other: Glow, share: F64) -> Glow { self * (1.0 - share) + other * share }

pub fn Glow.on(self, surface: Surface) -> Sample {
  exposure = Exposure {
    sun: fixed(@sun),
    sky: fixed(@sky),
    sun_glare: fixed(@sun_glare),
    sky_glare: fixed(@sky_glare),
  }

  Sample { surface, exposure }
}

fn fixed(amount: F64) -> u16 {
  u16((amount * 10_000.0).round().to_int(0, 65_535) else panic("an exposure is out of range"))
}
