test "the grid covers the water exactly" {
  expect position(columns - 1, rows - 1) == vector(space.width, space.depth)
}

test "a field blends between its nodes, and reads its edge from outside" {
  var field = Field(10.0)
  field.values[node(1, 0)] = 18.0
  expect field.at(vector(8.0, 0.0)) == 18.0
  expect field.at(vector(2.0, 0.0)) == 12.0
  expect field.at(vector(8.0, 6.0)) == 12.0
  expect field.at(vector(8.0, -50.0)) == 18.0
  expect field.at(vector(9000.0, 9000.0)) == 10.0
}
