test "a point along a line goes round its corners, and stops at its ends" {
  line = [at(0.0, 0.0), at(30.0, 40.0), at(30.0, 60.0)]
  expect length_of(line) == 70.0
  expect along(line, 25.0) == at(15.0, 20.0)
  expect along(line, 60.0) == at(30.0, 50.0)
  expect along(line, -5.0) == line[0] and along(line, 99.0) == line[2]
}
