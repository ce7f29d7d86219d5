import ./testing/samples { book_with }

test "an average is rounded to the nearest percent, on either side of zero" {
  expect average(book_with([100, 100, 0]).picks) == 67
  expect average(book_with([-40, 0, 0]).picks) == -13
  expect average(book_with([-40, -40, 0]).picks) == -27
}
