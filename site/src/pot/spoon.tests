test "a drag reaches everywhere that a noodle can stick" {
  place = vector(each(0.0, 3.0, 224.0, 445.0, 448.0), each(200.0, 237.0, 240.0))
  var spoon = Spoon {}, flow = Flow(), has_scraped = false
  for _ in 0..40 {
    spoon.advance(place, edit flow)
    if spoon.scrapes(place) { has_scraped = true }
  }

  expect has_scraped
}

test "a spoon scrapes when it's dragged slowly, but not when it's held still or let go" {
  var spoon = Spoon {}, flow = Flow()
  expect not spoon.scrapes(spoon.bowl)

  for ticks in 0..600 {
    spoon.advance(vector(100.1, 210.3), edit flow)
    if ticks >= 40 { expect not spoon.scrapes(spoon.bowl) }
  }

  // That's six units in a real second.
  for ticks in 1..=60 {
    spoon.advance(vector(100.1 + 0.1 * F64(ticks), 210.3), edit flow)
    expect spoon.scrapes(spoon.bowl)
  }

  for _ in 0..200 {
    spoon.advance(none, edit flow)
    expect not spoon.scrapes(spoon.bowl)
  }
}

test "a moving spoon scrapes just as far as it sweeps" {
  spoon = Spoon { bowl: vector(100.0, 200.0), velocity: vector(50.0, 0.0) }
  (x, is_near) = each((131.9, true), (132.0, false))
  expect spoon.scrapes(vector(x, 200.0)) == is_near
  expect (spoon.swept(vector(x, 200.0), vector(0.0, 0.0)).x > 0.0) == is_near
}
