// An imaginary storm, which is drawn as keyframes and moves in a straight line between them.
import json { Json }
import ./clock { Minute }
import ./geometry { Line, Point, Spot, between, map_height, map_width }

pub const least_radius = 40
pub const most_radius = 800
pub const least_wind = 10
pub const most_wind = 300

// In the map's units.
pub type Radius = Int where least_radius <= it <= most_radius

// In km/h.
pub type Wind = Int where least_wind <= it <= most_wind, "Give a wind from 10 to 300 km/h."

pub data Keyframe { minute: Minute, eye: Spot, radius: Radius, peak: Wind }

// The storm at one moment. Its wind is `peak` at the eye, and falls evenly to nothing at `radius`.
pub data Shape { eye: Point, radius: F64, peak: F64 }

pub type Storm { pub readonly keyframes: List<Keyframe> } where keyframes.size > 0
  claim every i in 1..@keyframes.size { @keyframes[i - 1].minute < @keyframes[i].minute }

pub Storm is Json

pub fn Storm.new(first: Keyframe) -> Storm { Storm { keyframes: [first] } }

// Adds a keyframe, in place of any that's at the same minute.
pub fn Storm.set(edit self, keyframe: Keyframe) {
  claim @keyframes.has(keyframe)

  index = @keyframes.find_where(other => other.minute >= keyframe.minute) else @keyframes.size
  if index < @keyframes.size and @keyframes[index].minute == keyframe.minute {
    @keyframes[index] = keyframe
  } else {
    @keyframes.insert(index, keyframe)
  }
}

// Changes the keyframe at a minute, adding one first if there's none.
pub fn Storm.change_at(edit self, minute: Minute, make_change: fn(edit Keyframe)) {
  var keyframe = @keyframe_at(minute)
  make_change(edit keyframe)
  @set(keyframe)
}

pub fn Storm.index_at(self, minute: Int) -> Int? {
  @keyframes.find_where(it => it.minute == minute)
}

// Moves a keyframe as near to `minute` as it can go without passing its neighbors.
pub fn Storm.retime(edit self, index: Size, minute: Int) {
  require index < @keyframes.size

  earliest = if index > 0 { @keyframes[index - 1].minute + 1 } else { 0 }
  latest = if @keyframes.get(index + 1) is some(next) { next.minute - 1 } else { clock.length }
  @keyframes[index].minute = minute.clamp(earliest, latest)
}

// A storm always keeps one keyframe.
pub fn Storm.remove(edit self, index: Size) {
  if @keyframes.size > 1 and index < @keyframes.size { _ = @keyframes.remove(index) }
}

// Before its first keyframe and after its last, the storm stands still.
pub fn Storm.shape_at(self, minute: Int) -> Shape {
  index = @keyframes.find_last_where(keyframe => keyframe.minute <= minute)
    else return @keyframes[0].shape()

  last = @keyframes[index]
  next = @keyframes.get(index + 1) else return last.shape()
  fraction = F64(minute - last.minute) / F64(next.minute - last.minute)
  last.shape().part_way_to(next.shape(), fraction)
}

// A keyframe that would leave the storm as it is.
pub fn Storm.keyframe_at(self, minute: Minute) -> Keyframe {
  shape = @shape_at(minute)
  Keyframe {
    minute,
    eye: shape.eye.spot(),
    radius: nearest_radius(shape.radius),
    peak: shape.peak.round().to_int_clamped(least_wind, most_wind),
  }
}

pub fn nearest_radius(radius: F64) -> Radius {
  radius.round().to_int_clamped(least_radius, most_radius)
}

fn Keyframe.shape(self) -> Shape {
  Shape { eye: @eye.point(), radius: F64(@radius), peak: F64(@peak) }
}

pub fn Shape.part_way_to(self, next: Shape, fraction: F64) -> Shape {
  Shape {
    eye: Line { from: @eye, to: next.eye }.point_at(fraction),
    radius: between(@radius, next.radius, fraction),
    peak: between(@peak, next.peak, fraction),
  }
}

// How far from the eye the wind is at least this strong, if it is anywhere.
pub fn Shape.reach_of(self, wind: Wind) -> F64? {
  if F64(wind) > @peak { return none }
  @radius * (1.0 - F64(wind) / @peak)
}

// A point at this distance from the eye, on the side where there's most map to show it on. `turn`
// moves it round by some degrees.
pub fn Shape.toward_middle(self, distance: F64, turn: F64 = 0.0) -> Point {
  (across, down) = (F64(map_width / 2) - @eye.x, F64(map_height / 2) - @eye.y)
  angle = down.atan2(across) + turn.to_radians()
  Point { x: @eye.x + distance * angle.cos(), y: @eye.y + distance * angle.sin() }
}
