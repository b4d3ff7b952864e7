// How the open drill goes under each storm, and which of them is being shown.
import ../rules/outlook { Trial }
import ./document
import ./playback

pub var trial = Trial.as_drawn

pub live outlooks = outlook.outlooks(document.current)
pub live shown = @outlooks[Int(@trial)]
pub live roll_now = @shown.rehearsal.roll_at(playback.minute)

// Those that have no departure at all come first.
pub live homes_by_urgency =
  document.village.neighborhoods().sorted_by(home => { @shown.last_minute_of(home.id) else -1 })

pub fn show(chosen: Trial) { @trial = chosen }
