// A flag at each last departure.
import icons { Icon }
import ../rules/clock { time_of_day }
import ../state/document
import ../state/playback
import ../state/results
import ../wording/departure_words
import ./flags { Deadline, Flag }
import ./scale { percent }
import ./track { Track }

live deadlines = results.departures.filter_map(last => {
  warning = departure_words.warning(document.village, last)
  some(Deadline {
    home: last.origin.id,
    name: last.origin.name,
    minute: try last.minute(),
    warning,
  })
})

pub view DeadlineTrack() {
  // A waiting shelter's time tends to fall among those of the places that it serves.
  rows: Size = if document.village.waiting_shelters().is_empty() { 2 } else { 3 }

  <Track class="deadlines" style.--rows={rows} aria-label="Last departures">
    view head() {
      <span class="track-label"><Icon name={icons.flag}/>"Last departures"</span>
    }
    for i, flag in flags.lay_out(@deadlines, rows) key i { <FlagButton flag={flag}/> }
  </Track>
}

view FlagButton(flag: Flag) {
  deadline = flag.deadline

  <button
    class="plain flag"
    style.--row={flag.row}
    class.bare={flag.row is none}
    class.early={flag.flies_right}
    style.left="{percent(deadline.minute)}%"
    style.max-width="{percent(flag.reach)}%"
    aria-label={deadline.label()}
    aria-describedby={if deadline.warning is not none { "flag-mark-{deadline.home}" } else { none }}
    data-tip={tip_for(flag)}
    on.click={playback.seek(deadline.minute)}
  >
    if deadline.warning is some(warning) {
      <span id="flag-mark-{deadline.home}" class="mark" role="img" aria-label={warning}>
        <Icon name={icons.triangle_alert}/>
      </span>
    }
    if flag.row is not none {
      <span class="name">{deadline.name}</span>
      <span class="time">" {time_of_day(deadline.minute)}"</span>
    }
  </button>
}

// A bare pole shows no label, so its tip has that too.
fn tip_for(flag: Flag) -> Text? {
  if flag.row is not none { return flag.deadline.warning }
  warning = flag.deadline.warning else return flag.deadline.label()
  "{flag.deadline.label()}. {warning}"
}
