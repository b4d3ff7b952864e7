// How the open drill goes under each storm, and which of them is being shown.
import ../rules/outlook { Trial }
import ./document
import ./playback

pub var trial = Trial.as_drawn

pub live outlooks = outlook.outlooks(document.current)
pub live shown = @outlooks[Int(@trial)]
pub live roll_now = @shown.rehearsal.roll_at(playback.minute)
pub live homes_by_urgency = @shown.by_urgency(document.village.neighborhoods())

pub fn show(chosen: Trial) { @trial = chosen }
