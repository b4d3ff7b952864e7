// A flag at each neighborhood's last departure.
import icons { Icon }
import ../rules/clock { time_of_day }
import ../state/playback
import ../state/results
import ./scale { percent }
import ./track { Track }

// A flag flies to the left of its pole, unless it's so early that there's no room there.
const room_for_flag = 80

pub view DeadlineTrack() {
  <Track class="deadlines" aria-label="Last departures">
    view head() {
      <span class="track-label"><Icon name={icons.flag}/>"Last departures"</span>
    }
    for i, home in results.homes_by_urgency {
      minute = results.shown.last_minute_of(home.id) else continue
      <button
        class="plain flag"
        class.lower={i % 2 == 1}
        class.early={minute < room_for_flag}
        style.left="{percent(minute)}%"
        on.click={playback.seek(minute)}
      >
        "{home.name} {time_of_day(minute)}"
      </button>
    }
  </Track>
}
