// The one thing that's picked out on the map or the timeline, and shown in the side panel.
import ../rules/drill { Drill }
import ./document

pub type Subject = trip(Int)

var chosen: Subject? = none

// An undo, or another tab, can take away what was chosen.
pub live subject = if @chosen is some(it) and exists(document.current, it) {
  some(it)
} else {
  none
}

fn exists(open: Drill, thing: Subject) -> Bool {
  match thing {
    :trip(id) => open.find_trip(id) is not none
  }
}

pub fn select(thing: Subject) { @chosen = thing }

pub fn clear() { @chosen = none }

pub fn remove() {
  thing = @subject else return
  clear()
  document.change(open => match thing {
    :trip(id) => open.remove_trip(id)
  })
}
