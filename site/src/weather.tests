import random
import ./tint { Tint }

test "the sun and the sky are both strongly colored, and differently" (
  weather: Weather,
  seed: u32,
) {
  var rng = random.new(seed)
  light = weather.light(edit rng)
  expect light.sun.saturation() >= 45 and light.sky.saturation() >= 45
  (sun, sky) = (Tint.of_paint(light.sun), Tint.of_paint(light.sky))
  expect (sun.warm - sky.warm).hypot(sun.green - sky.green) > 0.25
}
