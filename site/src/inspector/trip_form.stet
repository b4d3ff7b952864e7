import ../rules/clock { time_of_day }
import ../rules/journey { Journey, boarding_minutes }
import ../rules/village { Vehicle, people_in }
import ../state/document
import ../state/planning { change_pick_up, change_trip }
import ../state/results
import ../wording/amounts { family_list }
import ../wording/trip_words
import ../wording/way_words
import ./fields { Panel, PlaceField, RemoveButton, TimeField }

pub view TripForm(id: Int) {
  made = results.shown.rehearsal.journey_of(id) else return
  (trip, village) = (made.trip, document.village)

  <Panel title="Trip">
    <div class="pair">
      <label>
        "Vehicle"
        <select value={trip.vehicle} on.change={change_trip(id, it => it.vehicle = value)}>
          for vehicle in Vehicle.all { <option value={vehicle.name}>{vehicle.label}</option> }
        </select>
      </label>
      <TimeField
        label="Starts at"
        minute={trip.starts}
        on.choose={change_trip(id, it => it.starts = value)}
      />
      <PlaceField
        label="Picks up in"
        places={village.places.filter(it => not village.destinations_from(it).is_empty())}
        chosen={trip.home}
        on.choose={change_pick_up(trip, value)}
      />
      <PlaceField
        label="Takes them to"
        places={village.destinations_from(village.place(trip.home))}
        chosen={trip.shelter}
        on.choose={change_trip(id, it => it.shelter = value)}
      />
      <label class="wait">
        "Wait before boarding, in minutes"
        <input
          inputmode="numeric"
          value={trip.waits}
          on.change={change_trip(id, it => it.waits = value)}
        />
      </label>
    </div>
    <Story made={made}/>
    <RemoveButton label="Remove this trip"/>
  </Panel>
}

// What happens on the trip, under the storm that's being shown.
view Story(made: Journey) {
  passengers = results.shown.rehearsal.passengers_of(made.trip.id)
  latecomers = results.shown.rehearsal.latecomers_to(made)
  home = document.village.place(made.trip.home).name

  <p
    id="outcome"
    class="alert"
    class.success={results.shown.rehearsal.brings_anyone(made)}
    class.danger={made.outcome is not :completed}
  >
    {trip_words.outcome(document.village, made, people_in(passengers))}
  </p>
  <ul id="story">
    if made.starts > made.trip.starts and made.outcome is not :no_vehicle {
      <li>"It waits until {time_of_day(made.starts)} for the trip before it."</li>
    }
    if trip_words.progress_to_pick_up(document.village, made) is some(words) { <li>{words}</li> }
    if made.sets_out is some(sets_out) {
      <li>
        "It boards for {boarding_minutes} minutes, and leaves {home} at {time_of_day(sets_out)}."
      </li>
      <li>
        "Its way out is {way_words.with_arrows(document.village, made.carrying.map(it => it.link))}."
      </li>
    }
    if not passengers.is_empty() { <li>"Aboard: {family_list(passengers)}."</li> }
    if not latecomers.is_empty() {
      <li>"These arrive during the boarding, and miss it: {family_list(latecomers)}."</li>
    }
  </ul>
}
