// The four storms that the plan is tried against. Choosing one shows it on the whole page.
import ../state/document
import ../state/results
import ../wording

pub view Trials() {
  <section>
    <h2>"Try the plan against four storms"</h2>
    <div class="trials">
      for outlook in results.outlooks {
        (stranded, population) = (outlook.people_stranded(), document.village.population())
        <button
          class="plain trial"
          id="trial-{outlook.trial.name}"
          aria-pressed={outlook.trial == results.trial}
          on.click={results.show(outlook.trial)}
        >
          <small>{outlook.trial.label(document.current.worse)}</small>
          <strong class.danger={stranded > 0} class.success={stranded == 0 and population > 0}>
            {wording.verdict(stranded, population)}
          </strong>
        </button>
      }
    </div>
  </section>
}
