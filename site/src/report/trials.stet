// The four storms that the plan is tried against. Choosing one shows it on the whole page.
import ../inspector/fields { Slider }
import ../rules/clock
import ../rules/weather
import ../state/document
import ../state/results
import ../wording/stranded_words

pub view Trials() {
  <section>
    <h2>"Try the plan against four storms"</h2>
    <div class="trials">
      for outlook in results.outlooks {
        (stranded, population) = (outlook.people_stranded(), document.village.population())
        <button
          class="plain trial"
          id="trial-{outlook.trial.name}"
          aria-pressed={outlook.trial == results.trial}
          on.click={results.show(outlook.trial)}
        >
          <small>{outlook.trial.label(document.current.worse)}</small>
          <strong class.danger={stranded > 0} class.success={stranded == 0 and population > 0}>
            {stranded_words.verdict(stranded, population)}
          </strong>
        </button>
      }
    </div>
    <Margins/>
  </section>
}

view Margins() {
  worse = document.current.worse

  <details>
    <summary>"How much worse?"</summary>
    <div class="margins">
      <Slider
        label="Earlier by"
        reading={clock.duration(worse.earlier)}
        amount={worse.earlier}
        least={5}
        most={weather.most_earlier}
        step={5}
        on.slide={document.preview(open => open.worse.earlier = value)}
      />
      <Slider
        label="Wider by"
        reading="{worse.wider}%"
        amount={worse.wider}
        least={5}
        most={weather.most_wider}
        step={5}
        on.slide={document.preview(open => open.worse.wider = value)}
      />
    </div>
  </details>
}
