// The land is worked out from the sketch: it rises round places and roads, a river runs under each
// bridge, and the sea keeps clear along each crossing. It's only scenery, and no rule depends on
// it.
import ../rules/geometry { Line, Point, map_height, map_width }
import ../rules/village { Place, Village }
import ./contours { Grid }

pub table Level | height: F64 {
  reef          | -42.0
  shallows      | -17.0
  beach         | 0.0
  fields        | 8.0
  woods         | 42.0
  hills         | 72.0
}

// The ground or the water that's within `reach` of a line.
pub data Feature { line: Line, reach: F64 }

pub data Relief { land: List<Feature>, water: List<Feature> }

const step = 10
const margin = 200

pub fn relief_of(village: Village) -> Relief {
  var land = village.places.filter_map(place => ground_under(village, place))
  var water = List<Feature>()
  for route in village.routes {
    line = village.line_of(route)
    if not route.kind.is_by_water { land.push(Feature { line, reach: 62.0 }) }
    if route.kind == :bridge { water.push(Feature { line: river_under(line), reach: 9.0 }) }
    if route.kind == :crossing {
      water.push(Feature { line: clear_of_shore(line), reach: 16.0 })
    }
  }

  Relief { land, water }
}

// A junction with no road is a buoy, and stands in open water.
fn ground_under(village: Village, place: Place) -> Feature? {
  line = Line { from: place.spot.point(), to: place.spot.point() }
  match place.role {
    :neighborhood(_) => Feature { line, reach: 64.0 }
    :shelter(_) | :waiting_shelter(_) => Feature { line, reach: 92.0 }
    :junction if village.stops_for(:truck).has(place) => Feature { line, reach: 70.0 }
    :junction => none
  }
}

fn river_under(bridge: Line) -> Line {
  middle = bridge.point_at(0.5)
  scale = 85.0 / max(bridge.length(), 1.0)
  (across, down) = ((bridge.from.y - bridge.to.y) * scale, (bridge.to.x - bridge.from.x) * scale)
  Line {
    from: Point { x: middle.x - across, y: middle.y - down },
    to: Point { x: middle.x + across, y: middle.y + down },
  }
}

fn clear_of_shore(crossing: Line) -> Line {
  inset = min(52.0 / max(crossing.length(), 1.0), 0.5)
  Line { from: crossing.point_at(inset), to: crossing.point_at(1.0 - inset) }
}

// The outline of each level, from the lowest up.
pub fn Relief.outlines(self) -> List<(Level, Text)> {
  (columns, rows) = ((map_width + 2 * margin) / step + 1, (map_height + 2 * margin) / step + 1)
  origin = Point { x: F64(-margin), y: F64(-margin) }
  var grid = Grid { origin, step: F64(step), columns, rows, heights: [] }
  grid.heights = List.filled_by(columns * rows, index => @height_at(grid.point_of(index)))
  Level.all.map(level => (level, grid.outline(level.height)))
}

fn Relief.height_at(self, point: Point) -> F64 {
  var height = -200.0
  for feature in @land {
    height = blend(height, feature.reach - feature.line.distance_to(point))
  }

  // Most of the map is deep sea, which needs no detail.
  if height < -80.0 { return height }

  ripple = roughness(point)
  height += ripple * 13.0
  for feature in @water {
    bank = (feature.line.distance_to(point) - feature.reach + ripple * 4.0) * 1.5
    height = -blend(-height, -bank)
  }

  height
}

// The greater of two heights, with the crease between them filled in.
fn blend(one: F64, other: F64) -> F64 {
  overlap = max(22.0 - (one - other).abs(), 0.0)
  max(one, other) + overlap * overlap / 88.0
}

// Waves that don't line up, so that a coast looks natural and is the same at every visit.
fn roughness(point: Point) -> F64 {
  (x, y) = (point.x, point.y)
  (x * 0.021 + (y * 0.017).sin() * 2.0).sin() * 0.6
    + (y * 0.043 + (x * 0.031).sin() * 1.7).sin() * 0.45
    + (x * 0.083 + y * 0.067 + (y * 0.05).sin()).sin() * 0.25
}
