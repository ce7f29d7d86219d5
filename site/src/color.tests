test "every level gets the byte that sRGB decodes to it" {
  for level in 0..=brightest {
    byte = F64(Pixel.of_levels(level, 0, 0).red)
    expect decoded(byte - 0.5) <= F64(level) <= decoded(byte + 0.5)
  }
}

// The standard's formula for a screen, which goes the other way from `srgb_byte`.
fn decoded(byte: F64) -> F64 {
  signal = byte / 255.0
  10_000.0 * if signal <= 0.04045 { signal / 12.92 } else { ((signal + 0.055) / 1.055).pow(2.4) }
}
