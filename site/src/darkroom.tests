// These judge the very bytes that the canvas gets, at their real size and with outlines blended.
import ./color { Pixel }
import ./light { fully_white }
import ./plate { stone_count }
import ./station { Station }
import ./weather { Weather }

// Each stone's pixels in the picture.
fn stones_in(room: Darkroom, whiteness: Whiteness) -> List<List<Pixel>> {
  bytes = room.picture(whiteness)
  var stones = List.filled(stone_count, List<Pixel>())
  for at, sample in room.scene.draft.plate.pixel_samples() {
    if sample.surface >= stone_count { continue }
    stones[sample.surface].push(Pixel {
      red: bytes[at * 4],
      green: bytes[at * 4 + 1],
      blue: bytes[at * 4 + 2],
    })
  }

  stones
}

test "in the picture, the decoy is the grayer stone at first, and just the answer is gray at last" {
  set_time_limit(120s)
  i = each(0..5)
  room = open(Outcrop { seed: i, station: Station.all[i], weather: Weather.all[i % 4] }, 20)
    else panic("no scene")
  (answer, decoy) = (room.scene.draft.answer, room.scene.draft.decoy)
  before = stones_in(room, 0).map(pixels => Pixel.average(pixels).saturation())
  expect before[decoy] + 15 <= before[answer]
  for stone, pixels in stones_in(room, fully_white) {
    grays = pixels.count(pixel => pixel.red == pixel.green and pixel.green == pixel.blue)
    expect if stone == answer { grays * 100 > pixels.size * 95 } else { grays * 100 < pixels.size }
  }
}
