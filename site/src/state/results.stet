// How the open drill goes under each storm, and which of them is being shown.
import ../rules/outlook { Trial }
import ./document
import ./playback

pub var trial = Trial.as_drawn

pub live outlooks = outlook.outlooks(document.current)
pub live shown = @outlooks[Int(@trial)]
pub live as_drawn = outlook.as_drawn_in(@outlooks)
pub live departures = @shown.departures_by_urgency()
pub live roll_now = @shown.rehearsal.roll_at(playback.minute)

pub fn show(chosen: Trial) { @trial = chosen }
