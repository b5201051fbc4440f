fn with_no_words(width: F64, height: F64) -> Camera {
  Camera(width, height, Clearing { top: 0.0, bottom: height })
}

expect with_no_words(1320.0, 780.0).point_at(660.0, 390.0) == middle
expect with_no_words(1320.0, 780.0).point_at(0.0, 0.0) == vector(-436.0, -318.0)
expect with_no_words(330.0, 500.0).point_at(330.0, 250.0) == vector(554.0, 72.0)

type Pixels = Int where 1 <= it <= 4000

test "the pot is in any clearing" (width: Pixels, above: Pixels, clear: Pixels, below: Pixels) {
  clearing = Clearing { top: F64(above), bottom: F64(above + clear) }
  camera = Camera(F64(width), F64(above + clear + below), clearing)
  (first, last) = (camera.point_at(0.0, clearing.top), camera.point_at(F64(width), clearing.bottom))
  expect first.y < -211.99 and last.y > 387.99
  expect first.x < -100.0 and last.x > 548.0
}
