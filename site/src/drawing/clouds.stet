// The spiral bands of a typhoon whose radius is 100, as SVG paths.
import ../rules/geometry { Point }
import ./contours { pair }

const steps = 64

// `count` bands, evenly spaced, that wind out from the eye as far as `reach`.
pub fn bands(count: Int, reach: F64, thickness: F64) -> Text {
  var path = ""
  for i in 0..count {
    turn = F64(i) * 360.0 / F64(count) + reach
    own_reach = reach * (1.0 - F64(i % 3) * 0.09)
    outer = List.filled_by(steps + 1, step => on_band(step, turn, own_reach, thickness))
    inner = List.filled_by(steps + 1, step => on_band(steps - step, turn, own_reach, -thickness))
    path.add("M{(outer + inner).map(pair).join(" ")}Z")
  }

  path
}

fn on_band(step: Int, turn: F64, reach: F64, thickness: F64) -> Point {
  along = F64(step) / F64(steps)
  taper = (along * 180.0).to_radians().sin()
  distance = 5.0 * (reach / 5.0).pow(along) * (1.0 + thickness * taper)
  angle = (turn + along * 400.0).to_radians()
  Point { x: distance * angle.cos(), y: distance * angle.sin() }
}
