// The standard atmosphere gives the pressure, and Antoine's equation gives the boiling point there.
fn textbook_boiling_point(altitude: Altitude) -> F64 {
  mm_of_mercury = 760.0 * (1.0 - 2.25577e-5 * F64(altitude)).pow(5.25588)
  1730.63 / (8.07131 - mm_of_mercury.log10()) - 233.426
}

test "the boiling point agrees with the textbook at every meter" {
  for altitude in 0..=summit {
    expect boiling_point(altitude).is_near(textbook_boiling_point(altitude), 0.2)
  }
}

expect boiling_point(0) == 100.0
expect camp_reached(1399) == :seashore
expect camp_reached(1400) == :kathmandu
expect camp_reached(summit) == :top
expect walk(100, 0, 30) == 70
expect walk(100, 110, 30) == 110
