// The track's points are measured from the mark.
fn roundings(track: [(Int, Int)]) -> Int {
  points = track.map(((x, y)) => Point { x: mark.x + x, y: mark.y + y })
  var total = 0
  for i in 1..points.size { total += rounding_in(points[i - 1], points[i]) }
  total
}

test "leaving the mark to port rounds it" {
  expect roundings([(200, -200), (200, 200), (-200, 200), (-200, -200)]) == 1
}

test "turning short of the mark doesn't" { expect roundings([(200, -200), (-200, -200)]) == 0 }

test "a step that ends north of the mark may still have passed south of it" {
  expect roundings([(10, -200), (-200, 10)]) == 0
  expect roundings([(200, -10), (-10, 200)]) == 1
}

test "going around the wrong way and back again isn't a rounding" {
  expect roundings([(-200, -200), (-200, 200), (200, 200)]) == -1
  expect roundings([(-200, -200), (-200, 200), (200, 200), (-200, 200), (-200, -200)]) == 0
}

test "stopping due north of the mark counts once" {
  expect roundings([(200, 200), (0, 200), (0, 300), (-200, 200)]) == 1
}

test "sailing a step backward undoes it" (x1: i8, y1: i8, x2: i8, y2: i8) {
  expect roundings([(x1, y1), (x2, y2), (x1, y1)]) == 0
}
