import ../rules/village { Place, people_starting_in }
import ../state/document
import ../state/results
import ../wording/amounts { people }
import ../wording/departure_words
import ./families { Families }
import ./fields { Panel, RemoveButton }

fn change_place(id: Int, make_change: fn(edit Place)) {
  document.change(open => if edit open.village.find_place(id) is some(place) {
    make_change(edit place)
  })
}

pub view PlaceForm(id: Int) {
  place = document.village.find_place(id) else return

  <Panel title={place.role.label()}>
    <label>
      "Name" <input value={place.name} on.change={change_place(id, it => it.name = copy value)}/>
    </label>
    match place.role {
      :neighborhood(families) => {
        <LastWay place={id}/>
        <Families home={id} families={families}/>
      }
      :shelter(capacity) | :waiting_shelter(capacity) => {
        <label>
          "People it holds"
          <input
            inputmode="numeric"
            value={capacity}
            on.change={change_place(id, it => it.set_capacity(value))}
          />
        </label>
        <label>
          <input
            type="checkbox"
            checked={place.is_for_waiting()}
            on.change={document.change(open => open.set_waiting(id, checked))}
          />
          "Only for waiting"
        </label>
        <Intake shelter={place}/>
        if place.is_for_waiting() { <LastWay place={id}/> }
      }
      :junction => <p class="muted">"Routes meet or bend here. Nobody waits at a junction."</p>
    }
    <RemoveButton label="Remove {place.name}"/>
  </Panel>
}

view Intake(shelter: Place) {
  at_end = results.shown.rehearsal.at_end

  <p id="intake" class="muted">
    if shelter.is_for_waiting() {
      brought = at_end.people(it => it.is_from(shelter.id))
      "The plan brings {people(brought)} here, and leaves {at_end.people_waiting_at(shelter.id)} waiting. Nobody is safe until a trip takes them on to an ordinary shelter."
    } else {
      starting = people_starting_in(document.village.already_sheltered(), shelter.id)
      if starting > 0 {
        "{starting.with_noun("person starts", "people start")} here. "
      }
      "The plan brings {people(at_end.people_inside(shelter.id) - starting)} here."
    }
  </p>
}

view LastWay(place: Int) {
  last = results.shown.departure_of(place) else return
  has_time = last.timing is :by(_)

  <div id="last-way" class="alert {if has_time { "primary" } else { "danger" }}">
    <div>
      if has_time {
        <p><strong>"The last load has to leave by {departure_words.headline(last)}."</strong></p>
      }
      <p>{departure_words.detail(document.village, last)}</p>
      if has_time {
        <small>{departure_words.last_load_caution(document.village)}</small>
      }
    </div>
  </div>
}
