// All of the drill's results on one sheet, to print and hand round.
import icons { Icon }
import extra/data_table { Column, column }
import widgets/dialog { Dialog }
import ../rules/outlook { Outlook, Trial }
import ../state/document
import ../state/results
import ../wording/departure_words
import ./sheets { Comparison }
import ./stranded { StrandedList }

pub view Briefing(on.close) {
  <Dialog class="briefing" aria-label="Briefing" on.close={on.close()}>
    <header>
      <hgroup>
        <h2>{document.current.title}</h2>
        <p>"A rehearsal with an imaginary storm. It isn't a forecast."</p>
      </hgroup>
      <div class="row buttons">
        <button class="primary" on.click={Window.print()}>
          <Icon name={icons.printer}/>"Print"
        </button>
        <button on.click={on.close()}>"Close"</button>
      </div>
    </header>
    <ByStorm
      class="departures"
      title="Latest workable departures"
      subject={
        if document.village.waiting_shelters().is_empty() { "Neighborhood" } else { "Place" }
      }
      note="People"
      rows={sheets.departures(document.village, results.outlooks)}
    />
    <p class="muted caution">{departure_words.last_load_caution(document.village)}</p>
    if not document.village.already_sheltered().is_empty() { <AlreadySheltered/> }
    if document.village.population() > 0 { <StrandedByStorm/> }
    <Errands/>
    <WorseStorms/>
    <ByStorm
      title="When routes close"
      subject="Route"
      note="Limit"
      rows={sheets.closings(document.village, results.outlooks)}
    />
  </Dialog>
}

// The rows are already in the order that matters, so the tables aren't for sorting.
fn plain_column(field: Str, label: Str) -> Column { column(field, label, sortable: false) }

view ByStorm(title: Str, subject: Str, note: Str, rows: List<Comparison>, ...section) {
  live columns = [plain_column("name", subject), plain_column("note", note)]
    + Trial.all.map(trial => plain_column(trial.name, trial.label(document.current.worse)))
  live table = data_table.table(rows, row => row.id, @columns, is_paged: false)

  <section aria-label={title} ...>
    <h3>{title}</h3>
    <data_table.Table table={@table} label={title} empty="There are none on the map yet."/>
  </section>
}

view AlreadySheltered() {
  live rows = sheets.already_sheltered(document.village)
  live columns = [
    plain_column("name", "Family"),
    plain_column("size", "People"),
    plain_column("home", "Neighborhood"),
    plain_column("shelter", "Shelter"),
  ]
  live table = data_table.table(@rows, row => row.id, @columns, is_paged: false)

  <section aria-label="Already in shelter">
    <h3>"Already in shelter"</h3>
    <data_table.Table table={@table} label="Already in shelter"/>
  </section>
}

view StrandedByStorm() {
  <section>
    <h3>"Stranded"</h3>
    <div class="storms">
      for outlook in results.outlooks {
        <div id="stranded-{outlook.trial.name}">
          <h4>{outlook.trial.label(document.current.worse)}</h4>
          <StrandedList outlook={outlook}/>
        </div>
      }
    </div>
  </section>
}

view Errands() {
  live rows = sheets.errands(document.village, results.as_drawn)
  live columns = [
    plain_column("vehicle", "Vehicle"),
    plain_column("starts", "Starts"),
    plain_column("home", "Picks up in"),
    plain_column("sets_out", "Leaves"),
    plain_column("shelter", "Shelter"),
    plain_column("arrives", "Arrives"),
    plain_column("aboard", "Aboard"),
  ]
  live table = data_table.table(@rows, row => row.id, @columns, is_paged: false)

  <section aria-label="Trips">
    <h3>"Trips, with the storm as drawn"</h3>
    <data_table.Table table={@table} label="Trips" empty="No trips are planned yet."/>
    <TurningsBack outlook={results.as_drawn}/>
  </section>
}

view WorseStorms() {
  <section aria-label="Detours">
    <h3>"Detours, and trips that fail"</h3>
    <p class="muted">
      "In a worse storm, some trips may fail, and a detour's ways take the place of those above. A way with no “via” is direct."
    </p>
    for outlook in results.outlooks {
      if outlook.trial == :as_drawn { continue }
      <div class="worse">
        <h4>{outlook.trial.label(document.current.worse)}</h4>
        <FailuresUnder outlook={outlook}/>
        <DetoursUnder outlook={outlook}/>
      </div>
    }
  </section>
}

view FailuresUnder(outlook: Outlook) {
  live storm = outlook.trial.label(document.current.worse)
  live rows = sheets.failed_trips(document.village, outlook)
  live columns = [
    plain_column("vehicle", "Vehicle"),
    plain_column("starts", "Planned start"),
    plain_column("home", "Picks up in"),
    plain_column("outcome", "What happens"),
  ]
  live table = data_table.table(@rows, row => row.id, @columns, is_paged: false)

  <div id="failures-{outlook.trial.name}" class="failures">
    if @rows.is_empty() {
      <p>"No trip fails."</p>
    } else {
      <h5>"Trips that fail"</h5>
      <data_table.Table table={@table} label="Trips that fail: {@storm}"/>
    }
  </div>
}

view DetoursUnder(outlook: Outlook) {
  live storm = outlook.trial.label(document.current.worse)
  live rows = sheets.detours(document.village, results.as_drawn, outlook)
  live columns = [
    plain_column("vehicle", "Vehicle"),
    plain_column("starts", "Planned start"),
    plain_column("home", "Picks up in"),
    plain_column("shelter", "Shelter"),
    plain_column("arrives", "Arrives"),
  ]
  live table = data_table.table(@rows, row => row.id, @columns, is_paged: false)

  <div id="detours-{outlook.trial.name}" class="detours">
    if @rows.is_empty() {
      <p>"No detours."</p>
    } else {
      <h5>"Detours"</h5>
      <data_table.Table table={@table} label="Detours: {@storm}"/>
    }
    <TurningsBack outlook={outlook}/>
  </div>
}

view TurningsBack(outlook: Outlook) {
  for i, note in sheets.turnings_back(document.village, outlook) key i {
    <p class="note">{note}</p>
  }
}
