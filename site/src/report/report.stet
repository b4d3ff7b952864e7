// What the drill shows under the chosen storm: each last departure, and who doesn't reach a
// shelter.
import ../rules/departure { LastDeparture }
import ../state/document
import ../state/results
import ../state/selection
import ../wording/departure_words
import ./stranded { StrandedList }

pub view Report() {
  <section id="departures">
    <h2>"Last moment to set out"</h2>
    if results.departures.is_empty() {
      <p class="muted">
        "Add a neighborhood and a shelter to the map, and join them with a route."
      </p>
    } else {
      <small class="muted">{departure_words.last_load_caution(document.village)}</small>
    }
    <ol>
      for last in results.departures key last.origin.id { <DepartureRow last={last}/> }
    </ol>
  </section>
  if document.village.population() > 0 {
    <section id="stranded">
      <h2>"Stranded"</h2>
      <StrandedList outlook={results.shown}/>
    </section>
  }
  <p class="tip">
    "Press play to watch the drill. Drag the storm's eye, a place or a trip to change it, or click one to edit it."
  </p>
}

view DepartureRow(last: LastDeparture) {
  <li>
    <button class="plain departure" on.click={selection.select(:place(last.origin.id))}>
      <strong>{last.origin.name}</strong>
      <b class.danger={last.timing is not :by(_)}>{departure_words.headline(last)}</b>
      <small>{departure_words.detail(document.village, last)}</small>
    </button>
  </li>
}
