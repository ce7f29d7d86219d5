// These judge the very bytes that the canvas gets, at their real size and with outlines blended.
import ./color { Pixel }
import ./itinerary { itinerary }
import ./light { fully_white }
import ./plate { stone_count }
import ./station { Station }
import ./weather { Weather }

// Each stone's pixels in the picture.
fn stones_in(room: Darkroom, whiteness: Whiteness) -> List<List<Pixel>> {
  bytes = room.picture(whiteness)
  var stones = List.filled(stone_count, List<Pixel>())
  for at, sample in room.scene.draft.plate.pixel_samples() {
    if sample.surface >= stone_count { continue }
    stones[sample.surface].push(Pixel {
      red: bytes[at * 4],
      green: bytes[at * 4 + 1],
      blue: bytes[at * 4 + 2],
    })
  }

  stones
}

test "in the picture, the decoy is the grayer stone at first, and just the answer is gray at last" {
  set_time_limit(120s)
  i = each(0..5)
  room = open(Outcrop { seed: i, station: Station.all[i], weather: Weather.all[i % 4] }, 20)
    else panic("no scene")
  (answer, decoy) = (room.scene.draft.answer, room.scene.draft.decoy)
  before = stones_in(room, 0).map(pixels => Pixel.average(pixels).saturation())
  expect before[decoy] + 15 <= before[answer]
  for stone, pixels in stones_in(room, fully_white) {
    grays = pixels.count(pixel => pixel.red == pixel.green and pixel.green == pixel.blue)
    expect if stone == answer { grays * 100 > pixels.size * 95 } else { grays * 100 < pixels.size }
  }
}

test "every sky has the same white end, and the scene's own gives back the first picture" {
  set_time_limit(120s)

  // In its usual colors, every sky but green haze is too bright for this heap, even its own.
  var room = open(itinerary(2027)[3], 20) else panic("no scene")
  expect Weather.all.filter(sky => room.scene.draft.fits_screen(sky.usual_light())) == [:green_haze]

  (first, last, survey) = (room.picture(0), room.picture(fully_white), room.survey())
  for sky in Weather.all.reversed() {
    seen = room.try_sky(sky)
    expect (room.picture(0) == first) == (sky == :red_dust)
    expect (seen == survey.specimens.map(it => it.seen)) == (sky == :red_dust)
    expect room.picture(fully_white) == last and room.survey() == survey
  }
}

test "a dimmed sky keeps each stone's saturation to within 2 points, and the swatches match the picture" {
  set_time_limit(120s)
  var room = open(itinerary(2027)[3], 20) else panic("no scene")
  seen = room.try_sky(:blue_dusk)
  usual = Weather.blue_dusk.usual_light()
  expect room.scene.light == usual.dimmed(80)
  for stone, pixels in stones_in(room, 0) {
    undimmed = room.scene.draft.screen_color(stone, usual) else panic("a stone is out of sight")
    expect (seen[stone].saturation() - undimmed.saturation()).abs() <= 2
    expect (seen[stone].saturation() - Pixel.average(pixels).saturation()).abs() <= 1
  }
}
