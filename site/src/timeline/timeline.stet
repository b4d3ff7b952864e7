// The clock, and the tracks under it.
import browser
import icons { Icon }
import ../range { Range }
import ../rules/clock
import ../rules/village { Vehicle }
import ../state/attention
import ../state/entries
import ../state/playback
import ./deadline_track { DeadlineTrack }
import ./scale { percent }
import ./storm_track { StormTrack }
import ./trip_tracks { TripTrack }

pub view Timeline() {
  <section class="timeline" aria-label="Timeline" on.mount={attention.watch(element, :timeline)}>
    <Transport/>
    <Ruler/>
    <StormTrack/>
    for vehicle in Vehicle.all { <TripTrack vehicle={vehicle}/> }
    <DeadlineTrack/>
    <div class="playhead-lane">
      <div class="playhead" style.left="{percent(playback.minute)}%"></div>
    </div>
  </section>
}

view Transport() {
  <div class="transport">
    <button
      class="primary icon"
      aria-label={if playback.is_playing { "Pause" } else { "Play" }}
      on.click={playback.toggle()}
    >
      <Icon name={if playback.is_playing { icons.pause } else { icons.play }}/>
    </button>
    <strong id="clock">{clock.time_of_day(playback.minute)}</strong>
  </div>
}

view Ruler() {
  <div id="ruler">
    for hour in 0..=clock.length / 60 {
      <span style.left="{percent(hour * 60)}%">{clock.time_of_day(hour * 60)}</span>
    }
    <Range
      aria-label="Time"
      aria-valuetext={clock.time_of_day(playback.minute)}
      min="0"
      max={clock.length}
      amount={playback.minute}
      on.press={entries.finish()}
      on.slide={playback.seek(value)}
      on.cancel={playback.seek(value)}
    />
  </div>
}
