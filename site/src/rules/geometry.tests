import random

pub fn line(from_x: F64, from_y: F64, to_x: F64, to_y: F64) -> Line {
  Line { from: Point { x: from_x, y: from_y }, to: Point { x: to_x, y: to_y } }
}

test "a point is measured to the nearest part of a line" {
  shore = line(0.0, 0.0, 100.0, 0.0)
  expect shore.distance_to(Point { x: 50.0, y: 30.0 }) == 30.0
  expect shore.distance_to(Point { x: 130.0, y: 40.0 }) == 50.0
  expect line(5.0, 5.0, 5.0, 5.0).distance_to(Point { x: 8.0, y: 9.0 }) == 5.0
}

test "lines that cross have no gap" {
  shore = line(0.0, 0.0, 100.0, 0.0)
  expect shore.gap_to(line(50.0, -20.0, 50.0, 20.0)) == 0.0
  expect shore.gap_to(line(50.0, 20.0, 50.0, 90.0)) == 20.0
  expect shore.gap_to(line(140.0, -20.0, 140.0, 20.0)) == 40.0
}

test "any point gives a spot on the map" (point: Point) {
  spot = point.spot(margin: 20)
  expect 20 <= spot.x <= 980 and 20 <= spot.y <= 580
}

// Points along a line, from one end to the other.
pub fn points_on(path: Line, steps: Int) -> List<Point> {
  List.filled_by(steps + 1, step => {
    part = F64(step) / F64(steps)
    Point {
      x: path.from.x * (1.0 - part) + path.to.x * part,
      y: path.from.y * (1.0 - part) + path.to.y * part,
    }
  })
}

test "the gap between two lines is that of their closest points, whichever way they run" {
  var rng = random.new(1)
  for _ in 0..300 {
    ends = List.filled_by(8, _ => F64(rng.below(11) * 10))
    one = line(ends[0], ends[1], ends[2], ends[3])
    other = line(ends[4], ends[5], ends[6], ends[7])

    var closest = 1000.0
    for here in points_on(one, 100) {
      for there in points_on(other, 100) {
        closest = min(closest, (here.x - there.x).hypot(here.y - there.y))
      }
    }

    // Every point of a line is within 0.71 of one that was tried.
    expect closest - 1.42 <= one.gap_to(other) <= closest + 0.000001
  }
}
