import icons { Icon }
import ../rules/departure { LastDeparture }
import ../rules/village { Place }
import ../state/document
import ../state/entries
import ../state/gestures { Handle }
import ../state/playback
import ../state/results
import ../state/selection
import ../state/sketching
import ../wording/departure_words

pub view Places() {
  for place in document.village.places { <PlaceMarker place={place}/> }
}

live is_joining = sketching.tool.route is not none

view PlaceMarker(place: Place) {
  live handle = Handle.place(place.id)
  live tagged = if has_tag(place) { results.shown.departure_of(place.id) } else { none }
  live warning = if @tagged is some(last) {
    departure_words.warning(document.village, last)
  } else {
    none
  }

  // A route starts at the press and can end at the release, so it can be dragged as well as
  // clicked.
  fn press(event: PointerEvent) {
    event.stop_propagation()
    if sketching.tool == :select { gestures.press(@handle, event) }
    if @is_joining {
      entries.finish()
      sketching.use_on(place.id)
    }
  }

  fn click() {
    if sketching.tool == :select {
      gestures.pick(@handle)
    } else if not @is_joining {
      sketching.use_at(place.spot.point())
    }
  }

  <g
    id="place-{place.id}"
    class="place"
    transform="translate({place.spot.x} {place.spot.y})"
    role="button"
    tabindex="0"
    aria-label={place.name}
    aria-describedby={if @warning is not none { "tag-mark-{place.id}" } else { none }}
    aria-pressed={selection.subject == :place(place.id)}
    on.pointerdown={press(event)}
    on.pointerup={if @is_joining and sketching.start is not none { sketching.use_on(place.id) }}
    on.click={click()}
    on.keydown.enter={if @is_joining { sketching.use_on(place.id) } else { click() }}
    on.keydown={gestures.nudge(@handle, event)}
  >
    <g class="marker">
      match place.role {
        :neighborhood(_) => <Neighborhood place={place}/>
        :shelter(_) | :waiting_shelter(_) => <Shelter place={place}/>
        :junction => {
          <circle class="junction" r="9"/>
          <text class="name minor" y="26">{place.name}</text>
        }
      }
      if @tagged is some(last) { <Deadline last={last} warning={@warning}/> }
    </g>
  </g>
}

view Neighborhood(place: Place) {
  at_home = results.roll_now.people_at_home(place.id)

  <rect
    class="neighborhood"
    class.emptied={at_home == 0}
    x="-31"
    y="-18"
    width="62"
    height="36"
    rx="18"
  />
  <Icon name={icons.house} x="-23" y="-10" width="20" height="20"/>
  <text class="count" x="12" y="5.5">{at_home}</text>
  <text class="name" y="37">{place.name}</text>
}

// Once everyone has left, the time no longer matters.
fn has_tag(place: Place) -> Bool {
  match place.role {
    :neighborhood(families) => results.roll_now.people_at_home(place.id) > 0 or families.is_empty()
    :waiting_shelter(_) => results.roll_now.people_waiting_at(place.id) > 0
    :shelter(_) | :junction => false
  }
}

type Urgency = calm | soon | missed

// The last departure is counted down for this many minutes.
const countdown_minutes = 30

fn countdown(last: LastDeparture, now: Int) -> (Urgency, Text) {
  minute = last.minute() else return (:missed, departure_words.headline(last))
  left = minute - now
  if left < 0 { return (:missed, "Too late") }
  if left == 0 { return (:soon, "Leave now") }
  if left <= countdown_minutes { return (:soon, "{left} min left") }
  (:calm, "Leave by {departure_words.headline(last)}")
}

view Deadline(last: LastDeparture, warning: Text?) {
  (urgency, words) = countdown(last, playback.minute)
  mark_width = if warning is none { 0 } else { 20 }

  <g class="deadline {urgency.name}" data-tip={warning}>
    <rect x={-54 - mark_width / 2} y="44" width={108 + mark_width} height="22" rx="11"/>
    if warning is some(label) {
      <g id="tag-mark-{last.origin.id}" class="mark" role="img" aria-label={label}>
        <Icon name={icons.triangle_alert} x="-58" y="46.5" width="16" height="16"/>
      </g>
    }
    <text x={mark_width / 2} y="59.5">{words}</text>
  </g>
}

view Shelter(place: Place) {
  (icon, people) = if place.is_for_waiting() {
    (icons.hourglass, results.roll_now.people_waiting_at(place.id))
  } else {
    (icons.shield_plus, results.roll_now.people_inside(place.id))
  }

  count = "{people}/{place.capacity()}"
  width = 42 + count.size * 9

  <rect
    class="shelter"
    class.waiting={place.is_for_waiting()}
    x={-width / 2}
    y="-18"
    width={width}
    height="36"
    rx="8"
  />
  <Icon name={icon} x={7 - width / 2} y="-10" width="20" height="20"/>
  <text class="count" x="11" y="5.5">{count}</text>
  <text class="name" y="37">{place.name}</text>
}
