const sunset = Light { sun: Color(1000, 500, 250), sky: Color(200, 400, 1000) }

test "paint filters the sun and the sky, and they add up" {
  exposure = Exposure { sun: 10_000, sky: 5000 }
  expect sunset.shade(Color(500, 200, 100), exposure) == Pixel.of_levels(5500, 1400, 750)
}

test "a highlight has the sun's color, whatever the paint" (paint: Color) {
  expect sunset.shade(paint, Exposure { sun_glare: 8000 }) == Pixel.of_levels(8000, 4000, 2000)
}

test "a color that's too bright in one channel is refused, and not clipped" {
  expect sunset.shade(Color.gray(1000), Exposure { sun: 10_000 }) is not none
  expect sunset.shade(Color.gray(1000), Exposure { sun: 10_001 }) is none
  expect sunset.shade(Color.gray(0), Exposure { sky_glare: 10_001 }) is none
}

test "halfway through the reveal, each light is halfway to white" {
  expect sunset.whitened(100) == Light { sun: Color(875, 625, 500), sky: Color(475, 575, 875) }
}
