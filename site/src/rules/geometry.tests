pub fn line(from_x: F64, from_y: F64, to_x: F64, to_y: F64) -> Line {
  Line { from: Point { x: from_x, y: from_y }, to: Point { x: to_x, y: to_y } }
}

test "a point is measured to the nearest part of a line" {
  shore = line(0.0, 0.0, 100.0, 0.0)
  expect shore.distance_to(Point { x: 50.0, y: 30.0 }) == 30.0
  expect shore.distance_to(Point { x: 130.0, y: 40.0 }) == 50.0
  expect line(5.0, 5.0, 5.0, 5.0).distance_to(Point { x: 8.0, y: 9.0 }) == 5.0
}

test "lines that cross have no gap" {
  shore = line(0.0, 0.0, 100.0, 0.0)
  expect shore.gap_to(line(50.0, -20.0, 50.0, 20.0)) == 0.0
  expect shore.gap_to(line(50.0, 20.0, 50.0, 90.0)) == 20.0
  expect shore.gap_to(line(140.0, -20.0, 140.0, 20.0)) == 40.0
}

test "any point gives a spot on the map" (point: Point) {
  spot = point.spot(margin: 20)
  expect 20 <= spot.x <= 980 and 20 <= spot.y <= 580
}
