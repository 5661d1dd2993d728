import math { tau }

test "each heading points where the compass says" {
  heading = each(Heading.all)
  angle = tau * F64(Int(heading)) / 16.0
  expect F64(heading.east) == (angle.sin() * 1000.0).round()
  expect F64(heading.north) == (angle.cos() * 1000.0).round()
}

test "neither tack is faster" {
  points = each(0..=8)
  expect Heading.n.turned(points).top_speed == Heading.n.turned(-points).top_speed
}

expect Heading.nnw.turned(2) == :nne and Heading.n.turned(-1) == :nnw

test "a point at exactly the limit isn't within it" {
  origin = Point { x: 0, y: 0 }
  expect not origin.is_within(500, Point { x: 300, y: -400 })
  expect origin.is_within(500, Point { x: 300, y: -399 })
}
