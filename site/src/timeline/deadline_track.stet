// A flag at each neighborhood's last departure.
import icons { Icon }
import ../rules/clock { time_of_day }
import ../state/playback
import ../state/results
import ./flags
import ./scale { percent }
import ./track { Track }

live departures = results.homes_by_urgency.filter_map(home => {
  minute = try results.shown.last_minute_of(home.id)
  some(("{home.name} {time_of_day(minute)}", minute))
})

pub view DeadlineTrack() {
  <Track class="deadlines" aria-label="Last departures">
    view head() {
      <span class="track-label"><Icon name={icons.flag}/>"Last departures"</span>
    }
    for i, flag in flags.lay_out(@departures) key i {
      <button
        class="plain flag"
        class.lower={flag.row == 1}
        class.bare={flag.row is none}
        class.early={flag.flies_right}
        style.left="{percent(flag.minute)}%"
        aria-label={flag.label}
        data-tip={if flag.row is none { some(flag.label) } else { none }}
        on.click={playback.seek(flag.minute)}
      >
        if flag.row is not none { {flag.label} }
      </button>
    }
  </Track>
}
