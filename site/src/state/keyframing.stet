import ./document
import ./playback
import ./results
import ./selection

// Keyframes belong to the storm as it's drawn, so that's the one to show while they're edited.
pub fn open_at(minute: Int) {
  playback.seek(minute)
  results.show(:as_drawn)
  selection.select(:storm)
}

pub fn add_at(minute: Int) {
  open_at(minute)
  now = playback.minute
  document.change(open => open.storm.set(open.storm.keyframe_at(now)))
}
