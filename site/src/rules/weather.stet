// The wind that a storm brings to each part of the map, and the minute at which it closes a route.
import ./clock { Minute }
import ./geometry { Line }
import ./storm { Shape, Storm, Wind }

pub const most_earlier = 180
pub const most_wider = 100

pub type Lead = Int where 0 <= it <= most_earlier
pub type Percent = Int where 0 <= it <= most_wider

// How a storm differs from the one that was drawn. `earlier` is in minutes.
pub data Variation { earlier: Lead = 0, wider: Percent = 0 }

// All that the storm covers in one minute. Measuring the wind from the eye's whole path means that
// a fast storm can't slip past a route between one minute and the next.
type Sweep { path: Line, radius: F64, peak: F64 }

// An earlier storm has been blowing for a while when the drill starts, so the sweeps begin then.
pub type Weather {
  pub readonly storm: Storm,
  pub readonly variation: Variation,
  sweeps: List<Sweep>,
}
  claim @sweeps.size == @variation.earlier + clock.length + 1

pub fn Weather.new(take storm: Storm, variation: Variation) -> Weather {
  claim identical(result.storm, storm) and result.variation == variation

  var sweeps = List<Sweep>()
  for minute in 0..variation.earlier + clock.length + 1 {
    (now, next) = (storm.shape_at(minute), storm.shape_at(minute + 1))
    sweeps.push(Sweep {
      path: Line { from: now.eye, to: next.eye },
      radius: widened(max(now.radius, next.radius), variation.wider),
      peak: max(now.peak, next.peak),
    })
  }

  Weather { storm, variation, sweeps }
}

fn widened(radius: F64, wider: Percent) -> F64 { radius * F64(100 + wider) / 100.0 }

pub fn Weather.shape_at(self, minute: Minute) -> Shape {
  drawn = @storm.shape_at(minute + @variation.earlier)
  Shape { ..drawn, radius: widened(drawn.radius, @variation.wider) }
}

// The strongest wind anywhere on a line during one minute, in whole km/h.
pub fn Weather.wind_on(self, line: Line, minute: Int) -> Int {
  require -@variation.earlier <= minute <= clock.length

  sweep = @sweeps[minute + @variation.earlier]

  // In this form, rounding can't make a wider storm come out weaker.
  wind = sweep.peak - sweep.peak * line.gap_to(sweep.path) / sweep.radius
  wind.floor().to_int_clamped(0, storm.most_wind)
}

// The first minute in which the wind on a line reaches `limit`, or the drill's end if it never
// does. A route stays closed from then on, since nobody has yet checked it for damage.
pub fn Weather.closing_minute(self, line: Line, limit: Wind) -> Minute {
  // A route is never open in a wind that has reached its limit.
  claim every minute in 0..result { @wind_on(line, minute) < limit }

  // Nor is it closed before the wind has done so.
  claim result == clock.length
    or any minute in -@variation.earlier..result + 1 { @wind_on(line, minute) >= limit }

  for minute in -@variation.earlier..clock.length {
    if @wind_on(line, minute) >= limit { return max(minute, 0) }
  }

  clock.length
}
