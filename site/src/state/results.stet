// How the open drill goes under each storm, and which of them is being shown.
import ../rules/departure
import ../rules/outlook { Trial }
import ./document
import ./playback

pub var trial = Trial.as_drawn

pub live outlooks = outlook.outlooks(document.current)
pub live shown = @outlooks[Int(@trial)]
pub live roll_now = @shown.rehearsal.roll_at(playback.minute)
pub live planned = @outlooks[Int(Trial.as_drawn)].rehearsal.at_end
pub live homes_by_urgency = @shown.by_urgency(departure.origins(document.village, @planned))

pub fn show(chosen: Trial) { @trial = chosen }
