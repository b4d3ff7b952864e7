// The one thing that's picked out on the map or the timeline, and shown in the side panel.
import ../rules/drill { Drill }
import ../rules/village { Vehicle }
import ./document
import ./playback

// The storm is edited at the playhead, so its keyframes needn't be told apart here.
pub type Subject = place(Int) | route(Int) | trip(Int) | vehicle(Vehicle) | storm

var chosen: Subject? = none

// An undo, or another tab, can take away what was chosen.
pub live subject = if @chosen is some(it) and exists(document.current, it) {
  some(it)
} else {
  none
}

fn exists(open: Drill, thing: Subject) -> Bool {
  match thing {
    :place(id) => open.village.find_place(id) is not none
    :route(id) => open.village.find_route(id) is not none
    :trip(id) => open.find_trip(id) is not none
    :vehicle(_) | :storm => true
  }
}

pub fn select(thing: Subject) { @chosen = thing }

pub fn clear() { @chosen = none }

pub fn remove() {
  thing = @subject else return
  minute = playback.minute
  clear()
  document.change(open => match thing {
    :place(id) => open.remove_place(id)
    :route(id) => open.remove_route(id)
    :trip(id) => open.remove_trip(id)
    :storm => if open.storm.index_at(minute) is some(index) { open.storm.remove(index) }
    :vehicle(_) => {}
  })
}
