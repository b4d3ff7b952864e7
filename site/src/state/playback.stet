// The minute of the drill that's being shown.
import ../rules/clock { Minute }

const minutes_a_second = 20.0

// The example opens partway through, where there's a storm to see and a crossing has just closed.
pub var minute: Minute = 255
pub var is_playing = false

pub fn seek(to: Int) {
  pause()
  @minute = clock.nearest(to)
}

pub fn pause() { @is_playing = false }

pub fn toggle() {
  if not @is_playing and @minute == clock.length { @minute = 0 }
  @is_playing = not @is_playing
}

task play {
  run while @is_playing

  var exact = F64(@minute), last_frame = await Window.next_frame()
  while @minute < clock.length {
    now = await Window.next_frame()

    // A hidden tab gets no frames, so a long gap counts as a short one.
    exact += min(now - last_frame, 250.0) / 1000.0 * minutes_a_second
    last_frame = now
    @minute = exact.to_int_clamped(0, clock.length)
  }

  @is_playing = false
}
