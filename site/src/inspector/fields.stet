// The parts that the side panel's forms share.
import icons { Icon }
import widgets/toasts
import ../range { Range }
import ../rules/clock { Minute, time_of_day }
import ../rules/village { Place }
import ../state/document
import ../state/selection

pub view Panel(title: Str, children: view()) {
  <section id="inspector" aria-label={title}>
    <header>
      <h2>{title}</h2>
      <button class="small" on.click={selection.clear()}><Icon name={icons.check}/>"Done"</button>
    </header>
    children()
  </section>
}

pub view RemoveButton(label: Str) {
  <button class="ghost small remove" on.click={selection.remove()}>
    <Icon name={icons.trash_2}/>{label}
  </button>
}

// A browser's own time field reports each half-typed time as a change, so this one is plain text.
pub view TimeField(label: Str, minute: Minute, on.choose: Minute) {
  fn choose(text: Str) {
    chosen = clock.parse(text.trim()) else {
      toasts.show(
        "Give a time from {time_of_day(0)} to {time_of_day(clock.length)}.",
        kind: :warning,
      )
      return
    }

    on.choose(chosen)
  }

  <label>{label} <input value={time_of_day(minute)} on.change={choose(value)}/></label>
}

pub view PlaceField(label: Str, places: [Place], chosen: Int, on.choose: Int) {
  <label>
    {label}
    <select value={chosen} on.change={on.choose(value)}>
      for place in places { <option value={place.id}>{place.name}</option> }
    </select>
  </label>
}

// `on.slide` should preview its change, which is kept as one step when the slider is let go.
pub view Slider(
  label: Str,
  reading: Str,
  amount: Int,
  least: Int,
  most: Int,
  step: Int = 1,
  on.slide: Int,
) {
  <label class="slider">
    <span>{label} <b>{reading}</b></span>
    <Range
      aria-label={label}
      aria-valuetext={reading}
      min={least}
      max={most}
      step={step}
      amount={amount}
      on.slide={on.slide(value)}
      on.release={document.keep_preview()}
      on.cancel={document.drop_preview()}
    />
  </label>
}
