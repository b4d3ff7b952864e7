// A track for each vehicle, with a block for each of its trips.
import icons { Icon }
import ../map/vehicles { icon_of }
import ../rules/clock { time_of_day }
import ../rules/village { Vehicle, people_in }
import ../state/document
import ../state/gestures
import ../state/planning
import ../state/playback
import ../state/results
import ../state/selection
import ../wording/trip_words
import ./blocks { Block }
import ./scale { percent }
import ./track { Track }

pub view TripTrack(vehicle: Vehicle) {
  live journeys = results.shown.rehearsal.journeys.filter(it => it.trip.vehicle == vehicle)

  <Track
    class={vehicle.name}
    aria-label="{vehicle.label}'s trips"
    on.place={planning.add_trip(vehicle, value)}
  >
    view head() {
      seats = Int(document.village.setup(vehicle).seats).with_noun("seat")
      <button
        class="plain track-label"
        aria-label="{vehicle.label}, {seats}"
        on.click={selection.select(:vehicle(vehicle))}
      >
        <Icon name={icon_of(vehicle)}/>
        {vehicle.label}
        <small>{seats}</small>
      </button>
      <button
        class="ghost icon small"
        aria-label="Add a trip for {vehicle.label}"
        data-tip="Add a trip at the playhead"
        on.click={planning.add_trip(vehicle, playback.minute)}
      >
        <Icon name={icons.plus}/>
      </button>
    }
    for block in blocks.lay_out(@journeys) key block.journey.trip.id { <TripBlock block={block}/> }
  </Track>
}

view TripBlock(block: Block) {
  made = block.journey
  trip = made.trip
  aboard = people_in(results.shown.rehearsal.passengers_of(trip.id))
  has_failed = made.outcome is not :completed
  home = document.village.place(trip.home).name
  title = trip_words.title(document.village, trip)

  <button
    class="plain trip"
    class.failed={has_failed}
    class.idle={not has_failed and not results.shown.rehearsal.brings_anyone(made)}
    style.left="{percent(block.from)}%"
    style.width="{percent(block.until - block.from)}%"
    aria-label="{title} at {time_of_day(trip.starts)}"
    aria-pressed={selection.subject == :trip(trip.id)}
    on.click={selection.select(:trip(trip.id))}
    on.pointerdown={gestures.press(:trip(trip.id), event)}
    on.keydown={gestures.nudge(:trip(trip.id), event)}
    data-tip="{title}. {trip_words.outcome(document.village, made, aboard)}"
  >
    <span class="carrying" style.left="{block.percent_empty()}%"></span>
    if has_failed { <Icon name={icons.triangle_alert}/> }
    <span class="home">
      <span class="name" data-shortest={blocks.shortest_form(home)}><span>{home}</span></span>
    </span>
    if made.sets_out is not none { <b>{aboard}</b> }
  </button>
}
