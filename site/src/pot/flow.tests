fn warm_in_the_middle() -> Field {
  var temperatures = Field(20.0)
  for row in 0..rows {
    for column in 24..=32 { temperatures.values[node(column, row)] = 30.0 }
  }

  temperatures
}

fn rolling() -> Flow {
  var flow = Flow()
  for _ in 0..30 { flow.advance(warm_in_the_middle()) }
  flow
}

test "warm water rises, spreads along the top, sinks at the walls and returns along the floor" {
  flow = rolling()
  expect flow.at(vector(224.0, 120.0)).y < -20.0
  expect flow.at(vector(150.0, 10.0)).x < -5.0 and flow.at(vector(300.0, 10.0)).x > 5.0
  expect flow.at(vector(10.0, 120.0)).y > 2.0 and flow.at(vector(438.0, 120.0)).y > 2.0
  expect flow.at(vector(150.0, 230.0)).x > 5.0 and flow.at(vector(300.0, 230.0)).x < -5.0
}

test "no water crosses the walls, the floor or the surface" {
  flow = rolling()
  for along in [30.0, 100.0, 210.0] {
    expect flow.at(vector(0.0, along)).x == 0.0 and flow.at(vector(space.width, along)).x == 0.0
    expect flow.at(vector(along, 0.0)).y == 0.0 and flow.at(vector(along, space.depth)).y == 0.0
  }
}

test "water goes the way that it's pushed, and then comes to rest" {
  push = each(vector(100.0, 0.0), vector(0.0, -100.0))
  middle = vector(224.0, 120.0)
  var flow = Flow()
  flow.push(middle, push)
  flow.advance(Field(20.0))
  expect flow.at(middle).dot(push) > 1000.0

  for _ in 0..600 { flow.advance(Field(20.0)) }
  expect flow.at(middle).length() < 1.0
}
