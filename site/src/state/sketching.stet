// The map's tools, which add places and routes.
import widgets/toasts
import ../rules/geometry { Point, Spot, map_height, map_width }
import ../rules/village { Role, RouteKind }
import ./document
import ./gestures { place_margin }
import ./selection

pub table Tool | label: Str     | route: RouteKind? {
  select       | "Select"       | none
  neighborhood | "Neighborhood" | none
  shelter      | "Shelter"      | none
  road         | "Road"         | :road
  bridge       | "Bridge"       | :bridge
  crossing     | "Crossing"     | :crossing
}

const usual_capacity = 50

// A click that's this near a place is taken to mean that place, in the map's units.
const snap_distance = 30.0

pub var tool = Tool.select

// Where the pointer last was on the map, for the line that follows it.
pub var pointer: Point? = none

var anchor: Int? = none

// The place that the next route will start from. An undo may have taken it away.
pub live start = if @anchor is some(id) { document.village.find_place(id) } else { none }

pub live hint = match @tool {
  :select => none
  :neighborhood | :shelter => some("Click where the {@tool.name} is.")
  else => some(
    if @start is some(from) {
      "Click the place that the {@tool.name} from {from.name} leads to, or anywhere else for a bend."
    } else {
      "Click the place where the {@tool.name} starts."
    }
  )
}

pub fn choose(chosen: Tool) { (@tool, @anchor, @pointer) = (chosen, none, none) }

pub fn point_at(point: Point?) {
  if @tool.route is not none { @pointer = point }
}

// Uses the tool on a point of the map. Returns the id of the place that this adds, if any.
pub fn use_at(point: Point) -> ignorable Int? {
  spot = point.spot(margin: place_margin)
  near = document.village.places.first_where(
    it => it.spot.point().distance_to(spot.point()) < snap_distance
  )?.id
  match @tool {
    :select => selection.clear()
    :neighborhood | :shelter if near is not none => toasts.show("There's already a place there.")
    :neighborhood => return add_place(:neighborhood([]), spot)
    :shelter => return add_place(:shelter(usual_capacity), spot)
    else => if near is some(id) { use_on(id) } else { return bend_at(spot) }
  }

  none
}

// Does for the keyboard what a click on an empty part of the map does. The new place gets the
// focus, so that the arrow keys can move it.
pub fn use_at_free_spot() {
  near = (@start?.spot else Spot { x: map_width / 2, y: map_height / 2 }).point()
  if use_at(document.village.free_spot(near).point()) is some(id) { Window.focus("place-{id}") }
}

// Starts or ends a route at a place.
pub fn use_on(place: Int) {
  kind = @tool.route else return
  @pointer = none
  from = @start?.id else {
    @anchor = place
    return
  }

  if from == place { return }
  @anchor = none
  added = document.change(open => open.connect(kind, from, place))

  // There's no such route if another tab's change has stopped this one.
  if added is some(id) and document.village.find_route(id) is not none {
    selection.select(:route(id))
  } else {
    toasts.show("A {kind.name} already joins those two.")
  }
}

fn add_place(role: Role, spot: Spot) -> Int {
  id = document.change(open => open.add_place(role, spot))
  selection.select(:place(id))
  choose(:select)
  id
}

// Carries the route on to a new junction, from which it can go further.
fn bend_at(spot: Spot) -> Int? {
  (some(kind), some(from)) = (@tool.route, @start?.id) else return none
  @anchor = document.change(open => {
    bend = open.add_place(:junction, spot)
    _ = open.connect(kind, from, bend)
    bend
  })

  @anchor
}
