// The wind that a storm brings to each part of the map, and the minute at which it closes a route.
import ./clock { Minute }
import ./geometry { Line }
import ./storm { Shape, Storm, Wind }

pub const most_earlier = 180
pub const most_wider = 100

pub type Lead = Int where 0 <= it <= most_earlier
pub type Percent = Int where 0 <= it <= most_wider

// How a storm differs from the one that was drawn. `earlier` is in minutes.
pub data Variation { earlier: Lead = 0, wider: Percent = 0 }

// How far a wind may be overstated, in km/h. The README promises 1, which leaves room for rounding.
const most_overstated = 0.9

// Without this, rounding could bring a wind of exactly 50 km/h down to 49.
const rounding_allowance = 0.000001

// The storm as it's drawn, at the start and the end of a minute or of part of one. It changes
// evenly in between, since keyframes are on whole minutes. `halvings` is how often it has to be
// halved for each part's ceiling to be near the real wind.
type Sweep { from: Shape, to: Shape, halvings: Size }

// An earlier storm has been blowing for a while when the drill starts, so the sweeps begin then.
pub type Weather {
  pub readonly storm: Storm,
  pub readonly variation: Variation,
  sweeps: List<Sweep>,
}
  claim @sweeps.size == @variation.earlier + clock.length + 1

pub fn Weather.new(take storm: Storm, variation: Variation) -> Weather {
  claim identical(result.storm, storm) and result.variation == variation

  var sweeps = List<Sweep>()
  for minute in 0..variation.earlier + clock.length + 1 {
    sweeps.push(Sweep(storm.shape_at(minute), storm.shape_at(minute + 1)))
  }

  Weather { storm, variation, sweeps }
}

fn widened(radius: F64, wider: Percent) -> F64 { radius * F64(100 + wider) / 100.0 }

pub fn Weather.shape_at(self, minute: Minute) -> Shape {
  drawn = @storm.shape_at(minute + @variation.earlier)
  Shape { ..drawn, radius: widened(drawn.radius, @variation.wider) }
}

// The strongest wind anywhere on a line at any moment of one minute, in whole km/h. It may be 1 too
// high, and is never too low.
pub fn Weather.wind_on(self, line: Line, minute: Int) -> Int {
  require -@variation.earlier <= minute <= clock.length

  (sweep, wider) = (@sweeps[minute + @variation.earlier], @variation.wider)

  // The ceiling is too high if the storm is changing quickly, so this counts down from it to the
  // first wind that passes the very test by which routes close. Working the wind out some other way
  // could round it differently, and show a route open in a wind that's at its limit.
  for wind in reverse 1..=sweep.ceiling_on(line, wider) {
    if sweep.may_bring(line, wider, wind) { return wind }
  }

  0
}

// This tests just one wind, so it's quicker than working out what the wind is.
fn Weather.is_at_limit(self, line: Line, minute: Int, limit: Wind) -> Bool {
  require -@variation.earlier <= minute <= clock.length
  claim result == (@wind_on(line, minute) >= limit)

  sweep = @sweeps[minute + @variation.earlier]
  proof may_bring_less(sweep, line, @variation.wider, @wind_on(line, minute), limit)
  sweep.may_bring(line, @variation.wider, limit)
}

fn Sweep.new(from: Shape, to: Shape) -> Sweep {
  // When the eye is nearest, the storm may be at its weakest and narrowest. The real wind is then
  // at most this far under the ceiling, and half as far in each half of the sweep.
  growth = (to.radius - from.radius).abs() / min(from.radius, to.radius)
  var slack = (to.peak - from.peak).abs() + max(from.peak, to.peak) * growth

  var halvings: Size = 0
  while slack > most_overstated { (slack, halvings) = (slack / 2.0, halvings + 1) }
  Sweep { from, to, halvings }
}

// Whether the ceiling comes to this wind in any of the sweep's smallest parts. A half is looked
// into only if its own ceiling is that high.
fn Sweep.may_bring(self, line: Line, wider: Percent, wind: Int) -> Bool {
  claim terminates
  decreases @halvings

  if @ceiling_on(line, wider) < wind { return false }
  if @halvings == 0 { return true }
  (first, second) = @halves()
  first.may_bring(line, wider, wind) or second.may_bring(line, wider, wind)
}

// A sweep that may bring a wind may bring each weaker one.
proof fn may_bring_less(sweep: Sweep, line: Line, wider: Percent, wind: Int, less: Int) {
  claim if less <= wind and sweep.may_bring(line, wider, wind) {
    sweep.may_bring(line, wider, less)
  }

  decreases sweep.halvings

  if sweep.halvings == 0 { return }
  may_bring_less(sweep.halves().0, line, wider, wind, less)
  may_bring_less(sweep.halves().1, line, wider, wind, less)
}

fn Sweep.halves(self) -> (Sweep, Sweep) {
  require @halvings > 0

  (middle, halvings) = (@from.part_way_to(@to, 0.5), @halvings - 1)
  (Sweep { from: @from, to: middle, halvings }, Sweep { from: middle, to: @to, halvings })
}

// The wind if the storm were at its nearest, widest and strongest all at once. Measuring from the
// eye's whole path means that a fast storm can't slip past a route.
fn Sweep.ceiling_on(self, line: Line, wider: Percent) -> Int {
  gap = line.gap_to(Line { from: @from.eye, to: @to.eye })
  (radius, peak) = (widened(max(@from.radius, @to.radius), wider), max(@from.peak, @to.peak))

  // In this form, rounding can't make a wider storm come out weaker.
  wind = peak - peak * gap / radius
  (wind + rounding_allowance).floor().to_int_clamped(0, storm.most_wind)
}

// The first minute in which the wind on a line reaches `limit`, or the drill's end if it never
// does. A route stays closed from then on, since nobody has yet checked it for damage.
pub fn Weather.closing_minute(self, line: Line, limit: Wind) -> Minute {
  // A route is never open in a wind that has reached its limit.
  claim every minute in 0..result { @wind_on(line, minute) < limit }

  // Nor is it closed before the wind has done so.
  claim result == clock.length
    or any minute in -@variation.earlier..result + 1 { @wind_on(line, minute) >= limit }

  for minute in -@variation.earlier..clock.length {
    if @is_at_limit(line, minute, limit) { return max(minute, 0) }
  }

  clock.length
}
