// Dragging things on the map and along the timeline. A drag is a preview until it's dropped, so one
// that's interrupted leaves the drill as it was.
import page
import extra/sortable/dragging
import ../rules/clock { Minute }
import ../rules/drill { Drill }
import ../rules/geometry { Point, map_width }
import ../rules/journey { Journey }
import ../rules/storm { nearest_radius }
import ../timeline/scale
import ./document
import ./entries
import ./keyframing
import ./playback
import ./results
import ./selection

// How far a place is kept from the map's edges, so that its labels can be read.
pub const place_margin = 40

pub type Handle =
  | place(id: Int)
  | eye(minute: Minute)
  | rim(minute: Minute)
  | keyframe(index: Size, minute: Minute)
  | trip(id: Int)

// How far a handle has moved, in the map's units and in minutes.
data Shift { across: F64 = 0.0, down: F64 = 0.0, minutes: Int = 0 }

live drag = dragging.drag<Handle>(
  on.lift: lift(value),
  on.follow: follow(),
  on.drop: drop(),
  on.cancel: cancel(),
)

var held: Handle? = none
var pressed_at = Point { x: 0.0, y: 0.0 }
var journeys_when_picked = List<Journey>()

pub live is_dragging = @held is not none

pub fn press(handle: Handle, event: PointerEvent) {
  // The map would otherwise take the press as the start of a pan.
  event.stop_propagation()
  entries.finish()
  if @drag.begin(handle, event.handle, on_handle: true) {
    @pressed_at = Point { x: event.client_x, y: event.client_y }
  }
}

// The arrow keys do what a short drag would.
pub fn nudge(handle: Handle, event: KeyEvent) {
  shift = match event.key {
    "ArrowLeft" => Shift { across: -10.0, minutes: -5 }
    "ArrowRight" => Shift { across: 10.0, minutes: 5 }
    "ArrowUp" => Shift { down: -10.0 }
    "ArrowDown" => Shift { down: 10.0 }
    else => return
  }

  event.prevent_default()
  event.stop_propagation()
  if @is_dragging { return }
  pick(handle)
  show_shifted(handle, shift)
  document.keep_preview()
}

pub fn pick(handle: Handle) {
  match handle {
    :place(id) => selection.select(:place(id))
    :trip(id) => {
      selection.select(:trip(id))
      @journeys_when_picked = results.shown.rehearsal.journeys
    }
    :eye(minute) | :rim(minute) | :keyframe(_, minute) => keyframing.open_at(minute)
  }
}

// Where a point of the window is on the map, however that's zoomed.
pub fn on_map(x: F64, y: F64) -> Point? {
  bounds = try page.rect("#map-bounds")
  zoom = F64(map_width) / bounds.width
  Point { x: (x - bounds.x) * zoom, y: (y - bounds.y) * zoom }
}

fn lift(handle: Handle) {
  @held = handle
  pick(handle)
  follow()
}

fn follow() {
  handle = @held else return
  from = on_map(@pressed_at.x, @pressed_at.y) else return
  to = on_map(@drag.pointer.x, @drag.pointer.y) else return
  ruler = page.rect("#ruler") else return
  minutes = scale.minutes_in(@drag.pointer.x - @pressed_at.x, ruler.width)
  show_shifted(handle, Shift { across: to.x - from.x, down: to.y - from.y, minutes })
}

fn drop() {
  @held = none
  document.keep_preview()
}

pub fn cancel() {
  if @held is none { return }
  @drag.stop()
  if @held is some(:keyframe(_, minute)) { playback.seek(minute) }
  @held = none
  document.drop_preview()
}

fn show_shifted(handle: Handle, shift: Shift) {
  document.preview(open => apply(edit open, handle, shift))
  if handle is :keyframe(index, _) and document.current.storm.keyframes.get(index) is some(moved) {
    playback.seek(moved.minute)
  }
}

// Another tab may have removed what's held, and then there's nothing to move.
fn apply(edit open: Drill, handle: Handle, shift: Shift) {
  match handle {
    :place(id) => if edit open.village.find_place(id) is some(place) {
      place.spot = shift.moved(place.spot.point()).spot(margin: place_margin)
    }
    :eye(minute) => open.storm.change_at(minute, it => it.eye = shift.moved(it.eye.point()).spot())
    :rim(minute) => {
      shape = open.storm.shape_at(minute)
      radius = shape.eye.distance_to(shift.moved(shape.toward_middle(shape.radius)))
      open.storm.change_at(minute, it => it.radius = nearest_radius(radius))
    }
    :keyframe(index, minute) => if index < open.storm.keyframes.size {
      open.storm.retime(index, minute + shift.minutes)
    }
    :trip(id) => open.shift_trip(id, shift.minutes, @journeys_when_picked)
  }
}

fn Shift.moved(self, point: Point) -> Point { Point { x: point.x + @across, y: point.y + @down } }
