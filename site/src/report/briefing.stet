// All of the drill's results on one sheet, to print and hand round.
import icons { Icon }
import widgets/dialog { Dialog }
import ../rules/outlook { Outlook, Trial }
import ../state/document
import ../state/results
import ../wording/departure_words
import ./sheet_table { Heading, SheetTable }
import ./sheets { Comparison, TripRow }
import ./stranded { StrandedList }

pub view Briefing(on.close) {
  <Dialog class="briefing" aria-label="Briefing" on.close={on.close()}>
    <header>
      <hgroup>
        <h2>{document.current.title}</h2>
        <p>"A rehearsal with an imaginary storm. It isn't a forecast."</p>
      </hgroup>
      <div class="row buttons">
        <button class="primary" on.click={Window.print()}>
          <Icon name={icons.printer}/>"Print"
        </button>
        <button on.click={on.close()}>"Close"</button>
      </div>
    </header>
    <ByStorm
      class="departures"
      title="Latest workable departures"
      subject={
        if document.village.waiting_shelters().is_empty() { "Neighborhood" } else { "Place" }
      }
      note="People"
      rows={sheets.departures(document.village, results.outlooks)}
    />
    <p class="muted caution">{departure_words.last_load_caution(document.village)}</p>
    if not document.village.already_sheltered().is_empty() { <AlreadySheltered/> }
    if document.village.population() > 0 { <StrandedByStorm/> }
    <Trips/>
    <WorseStorms/>
    <ByStorm
      title="When routes close"
      subject="Route"
      note="Limit"
      rows={sheets.closings(document.village, results.outlooks)}
    />
  </Dialog>
}

view ByStorm(title: Str, subject: Str, note: Str, rows: List<Comparison>, ...section) {
  live headings: List<Heading> = [("name", subject), ("note", note)]
    + Trial.all.map(trial => (Text(trial.name), trial.label(document.current.worse)))

  <section aria-label={title} ...>
    <h3>{title}</h3>
    <SheetTable
      label={title}
      headings={@headings}
      rows={rows}
      id={row => row.id}
      empty="There are none on the map yet."
    />
  </section>
}

const sheltered_headings: List<Heading> = [
  ("name", "Family"),
  ("size", "People"),
  ("home", "Neighborhood"),
  ("shelter", "Shelter"),
]

view AlreadySheltered() {
  <section aria-label="Already in shelter">
    <h3>"Already in shelter"</h3>
    <SheetTable
      label="Already in shelter"
      headings={sheltered_headings}
      rows={sheets.already_sheltered(document.village)}
      id={row => row.id}
    />
  </section>
}

view StrandedByStorm() {
  <section>
    <h3>"Stranded"</h3>
    <div class="storms">
      for outlook in results.outlooks {
        <div id="stranded-{outlook.trial.name}">
          <h4>{outlook.trial.label(document.current.worse)}</h4>
          <StrandedList outlook={outlook}/>
        </div>
      }
    </div>
  </section>
}

const trip_headings: List<Heading> = [
  ("vehicle", "Vehicle"),
  ("starts", "Starts"),
  ("home", "Picks up in"),
  ("sets_out", "Leaves"),
  ("shelter", "Shelter"),
  ("arrives", "Arrives"),
  ("outcome", "Aboard"),
]

view Trips() {
  <section aria-label="Trips">
    <h3>"Trips, with the storm as drawn"</h3>
    <SheetTable
      label="Trips"
      headings={trip_headings}
      rows={sheets.trips(document.village, results.as_drawn)}
      id={row => row.id}
      empty="No trips are planned yet."
    />
    <TurningsBack outlook={results.as_drawn}/>
  </section>
}

view WorseStorms() {
  <section aria-label="Detours">
    <h3>"Detours, and trips that fail"</h3>
    <p class="muted">
      "In a worse storm, some trips may fail, and a detour's ways take the place of those above. A way with no “via” is direct."
    </p>
    for outlook in results.outlooks {
      if outlook.trial != :as_drawn { <WorseStorm outlook={outlook}/> }
    }
  </section>
}

view WorseStorm(outlook: Outlook) {
  storm = outlook.trial.label(document.current.worse)

  <div class="worse">
    <h4>{storm}</h4>
    <div id="failures-{outlook.trial.name}" class="failures">
      <TripsIfAny
        title="Trips that fail"
        storm={storm}
        last_headings={[("outcome", "What happens")]}
        rows={sheets.failed_trips(document.village, outlook)}
        if_none="No trip fails."
      />
    </div>
    <div id="detours-{outlook.trial.name}" class="detours">
      <TripsIfAny
        title="Detours"
        storm={storm}
        last_headings={[("shelter", "Shelter"), ("arrives", "Arrives")]}
        rows={sheets.detours(document.village, results.as_drawn, outlook)}
        if_none="No detours."
      />
      <TurningsBack outlook={outlook}/>
    </div>
  </div>
}

// These say which trip it is. A worse storm may hold one up, so it goes by its planned start.
const first_headings: List<Heading> = [
  ("vehicle", "Vehicle"),
  ("planned_start", "Planned start"),
  ("home", "Picks up in"),
]

view TripsIfAny(
  title: Str,
  storm: Str,
  last_headings: List<Heading>,
  rows: List<TripRow>,
  if_none: Str,
) {
  if rows.is_empty() {
    <p>{if_none}</p>
  } else {
    <h5>{title}</h5>
    <SheetTable
      label="{title}: {storm}"
      headings={first_headings + last_headings}
      rows={rows}
      id={row => row.id}
    />
  }
}

view TurningsBack(outlook: Outlook) {
  for i, note in sheets.turnings_back(document.village, outlook) key i {
    <p class="note">{note}</p>
  }
}
