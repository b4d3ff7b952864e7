// Where each route and its sign are drawn. Routes that join the same two places go side by side.
import ../rules/geometry { Line, Point }
import ../rules/village { Route, Village }

// In the map's units. A sign that's one of several is wide enough to name its kind of route.
const lane_width = 16.0
pub const sign_width = 160.0
const sign_height = 29.0

pub data Lane { line: Line, sign: Point, is_shared: Bool }

pub fn lane_of(village: Village, route: Route) -> Lane {
  line = village.line_of(route)
  alongside = village.routes.filter(it => it.touches(route.from) and it.touches(route.to))
  if alongside.size == 1 {
    return Lane { line, sign: lone_sign(line), is_shared: false }
  }

  count = F64(alongside.size)
  from_middle = F64(alongside.count(it => it.id < route.id)) - (count - 1.0) / 2.0
  side = side_of(village.line_of(alongside[0]))
  aside = from_middle * lane_width

  // The signs make a stack that's clear of all the lanes.
  clearance = (count * lane_width + side.x.abs() * sign_width + side.y * count * sign_height) / 2.0
  stack = step(line.point_at(0.5), side, clearance)
  Lane {
    line: Line { from: step(line.from, side, aside), to: step(line.to, side, aside) },
    sign: Point { x: stack.x, y: stack.y + from_middle * sign_height },
    is_shared: true,
  }
}

// The sign is wide, so it can stand out of the vehicles' way only beside a route that's fairly
// level.
fn lone_sign(line: Line) -> Point {
  side = side_of(line)
  step(line.point_at(0.5), side, if side.y > side.x.abs() { 30.0 } else { 0.0 })
}

// One unit at right angles to a line, on its lower side.
fn side_of(line: Line) -> Point {
  scale = (if line.to.x < line.from.x { -1.0 } else { 1.0 }) / max(line.length(), 1.0)
  Point { x: (line.from.y - line.to.y) * scale, y: (line.to.x - line.from.x) * scale }
}

fn step(from: Point, way: Point, distance: F64) -> Point {
  Point { x: from.x + way.x * distance, y: from.y + way.y * distance }
}
