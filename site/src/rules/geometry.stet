// Points and straight lines on the map.

pub const map_width = 1000
pub const map_height = 600
pub const units_per_km = 40

// A point that someone has chosen, which is always on the map.
pub data Spot { x: Int, y: Int } where 0 <= x <= map_width and 0 <= y <= map_height

pub data Point { x: F64, y: F64 }
pub data Line { from: Point, to: Point }

pub fn Spot.point(self) -> Point { Point { x: F64(@x), y: F64(@y) } }

// The nearest spot that's at least `margin` from the map's edges.
pub fn Point.spot(self, margin: Int = 0) -> Spot {
  Spot {
    x: @x.round().to_int_clamped(margin, map_width - margin),
    y: @y.round().to_int_clamped(margin, map_height - margin),
  }
}

pub fn Point.distance_to(self, other: Point) -> F64 {
  (across, down) = (other.x - @x, other.y - @y)
  (across * across + down * down).sqrt()
}

pub fn between(from: F64, to: F64, fraction: F64) -> F64 { from + (to - from) * fraction }

pub fn Line.length(self) -> F64 { @from.distance_to(@to) }

pub fn Line.point_at(self, fraction: F64) -> Point {
  Point { x: between(@from.x, @to.x, fraction), y: between(@from.y, @to.y, fraction) }
}

pub fn Line.distance_to(self, point: Point) -> F64 {
  (across, down) = (@to.x - @from.x, @to.y - @from.y)
  squared_length = across * across + down * down
  if squared_length == 0.0 { return @from.distance_to(point) }

  along = ((point.x - @from.x) * across + (point.y - @from.y) * down) / squared_length
  @point_at(along.clamp(0.0, 1.0)).distance_to(point)
}

// The distance between two lines where they're closest.
pub fn Line.gap_to(self, other: Line) -> F64 {
  if @separates(other.from, other.to) and other.separates(@from, @to) { return 0.0 }

  min(
    min(@distance_to(other.from), @distance_to(other.to)),
    min(other.distance_to(@from), other.distance_to(@to)),
  )
}

fn Line.separates(self, one: Point, other: Point) -> Bool { @side_of(one) * @side_of(other) < 0.0 }

fn Line.side_of(self, point: Point) -> F64 {
  (@to.x - @from.x) * (point.y - @from.y) - (@to.y - @from.y) * (point.x - @from.x)
}
