fn pick_of(stone: Stone) -> Pick {
  Pick { stone, correction: 40, is_gray: false, color: Pixel { red: 90, green: 120, blue: 150 } }
}

test "only the first pick counts, and only for the scene that's showing" {
  var book = Logbook(7)
  book.record(8, 0, pick_of(1))
  book.record(7, 1, pick_of(2))
  book.record(7, 0, pick_of(3))
  book.record(7, 0, pick_of(4))
  book.record(7, 1, pick_of(5))
  expect book.picks == [pick_of(3)]
}

test "moving on twice doesn't skip a scene" {
  var book = Logbook(7)
  book.record(7, 0, pick_of(3))
  book.move_on()
  book.move_on()
  expect book.scene == 1
}

test "a new expedition waits for the end of this one, and keeps its picks" {
  var book = Logbook(7)
  for scene in 0..15 {
    book.record(7, scene, pick_of(3))
    book.set_out_again(8)
    book.move_on()
  }

  expect book.is_finished() and book.seed == 7
  book.set_out_again(9)
  expect (book.seed, book.scene, book.picks.size, book.earlier.size) == (9, 0, 0, 15)
}
