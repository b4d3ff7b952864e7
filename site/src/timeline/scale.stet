// Where minutes are along a track.
import ../rules/clock

pub fn percent(minute: Int) -> F64 { F64(clock.nearest(minute)) * 100.0 / F64(clock.length) }

// The minutes in a distance, on a track that's `width` wide.
pub fn minutes_in(distance: F64, width: F64) -> Int {
  (distance / max(width, 1.0) * F64(clock.length)).round()
    .to_int_clamped(-clock.length, clock.length)
}
