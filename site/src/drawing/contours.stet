// Contour lines of a height map, found by marching squares and written as an SVG path.
import ../rules/geometry { Line, Point }

// Heights in rows, `step` apart, of which the first is at `origin`.
pub data Grid { origin: Point, step: F64, columns: Int, rows: Int, heights: List<F64> }

// The side of a cell between two neighboring samples, given by their indexes, the higher one first.
data Side { high: Int, low: Int }

// The outline of all the ground that's above `level`.
pub fn Grid.outline(self, level: F64) -> Text {
  var next_side = Map<Side, Side>()
  for row in 0..@rows - 1 {
    for column in 0..@columns - 1 { @join_sides(edit next_side, row * @columns + column, level) }
  }

  var path = ""
  for start in next_side.keys() {
    var ring = List<Point>(), side = start
    while next_side.swap_remove(side) is some(next) {
      ring.push(@crossing(side, level))
      side = next
    }

    path.add(smooth_ring(ring))
  }

  path
}

// Going round a cell, the outline leaves at each side that steps down, and makes for the next side
// that steps up. The cell beyond that side sees it step down, so the pieces chain into rings.
fn Grid.join_sides(self, edit next_side: Map<Side, Side>, top_left: Int, level: F64) {
  corners = [top_left, top_left + 1, top_left + @columns + 1, top_left + @columns]
  for i in 0..4 {
    if @heights[corners[i]] <= level or @heights[corners[(i + 1) % 4]] > level { continue }

    var last_low = i + 1
    while @heights[corners[(last_low + 1) % 4]] <= level { last_low += 1 }
    next_side[Side { high: corners[i], low: corners[(i + 1) % 4] }] = Side {
      high: corners[(last_low + 1) % 4],
      low: corners[last_low % 4],
    }
  }
}

fn Grid.crossing(self, side: Side, level: F64) -> Point {
  (high, low) = (@heights[side.high], @heights[side.low])
  Line { from: @point_of(side.high), to: @point_of(side.low) }.point_at(
    (high - level) / (high - low)
  )
}

pub fn Grid.point_of(self, index: Int) -> Point {
  Point {
    x: @origin.x + F64(index % @columns) * @step,
    y: @origin.y + F64(index / @columns) * @step,
  }
}

// Curves from the middle of each edge to the middle of the next, which rounds off the corners.
fn smooth_ring(ring: [Point]) -> Text {
  last = ring.last() else return ""
  var path = "M{pair(Line { from: last, to: ring[0] }.point_at(0.5))}"
  for i, corner in ring {
    middle = Line { from: corner, to: ring[(i + 1) % ring.size] }.point_at(0.5)
    path.add("Q{pair(corner)} {pair(middle)}")
  }

  path + "Z"
}

pub fn pair(point: Point) -> Text { "{point.x.round_to(1)},{point.y.round_to(1)}" }

test "a single peak gets one ring, and flat ground gets none" {
  heights: List<F64> = [0.0, 0.0, 0.0, 0.0, 2.0, 0.0, 0.0, 0.0, 0.0]
  grid = Grid { origin: Point { x: 0.0, y: 0.0 }, step: 8.0, columns: 3, rows: 3, heights }
  expect grid.outline(1.0) == "M6,10Q4,8 6,6Q8,4 10,6Q12,8 10,10Q8,12 6,10Z"
  expect grid.outline(5.0) == ""
}
