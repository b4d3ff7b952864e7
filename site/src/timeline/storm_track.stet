// The storm's keyframes, over a band that shows its size and a mark for each route that it closes.
import icons { Icon }
import ../rules/clock { Minute, time_of_day }
import ../rules/storm { Storm }
import ../state/document
import ../state/gestures
import ../state/keyframing
import ../state/playback
import ../state/results
import ./scale { percent }
import ./track { Track }

pub view StormTrack() {
  <Track class="storm" aria-label="The storm's keyframes" on.place={keyframing.add_at(value)}>
    view head() {
      <button class="plain track-label" on.click={keyframing.open_at(playback.minute)}>
        <Icon name={icons.wind}/>"Storm"
      </button>
      <button
        class="ghost icon small"
        aria-label="Add a keyframe"
        data-tip="Add a keyframe at the playhead"
        on.click={keyframing.add_at(playback.minute)}
      >
        <Icon name={icons.plus}/>
      </button>
    }
    <svg
      viewBox="0 -{storm.most_radius} {clock.length} {2 * storm.most_radius}"
      preserveAspectRatio="none"
      aria-hidden="true"
    >
      <polygon points={band(document.current.storm)}/>
    </svg>
    for route in document.village.routes {
      closes = results.shown.network.closing_of(route.id) else continue
      <span
        class="closure"
        style.left="{percent(closes)}%"
        data-tip="{document.village.name_of(route)} closes at {time_of_day(closes)}"
      ></span>
    }
    for i, keyframe in document.current.storm.keyframes key i {
      <Diamond index={i} minute={keyframe.minute}/>
    }
  </Track>
}

fn band(drawn: Storm) -> Text {
  corners = [drawn.keyframe_at(0)] + drawn.keyframes + [drawn.keyframe_at(clock.length)]
  top = corners.map(it => "{it.minute},-{it.radius}")
  bottom = corners.reversed().map(it => "{it.minute},{it.radius}")
  (top + bottom).join(" ")
}

view Diamond(index: Size, minute: Minute) {
  <button
    class="plain keyframe"
    style.left="{percent(minute)}%"
    aria-label="Keyframe at {time_of_day(minute)}"
    aria-pressed={minute == playback.minute}
    on.click={keyframing.open_at(minute)}
    on.pointerdown={gestures.press(:keyframe(index, minute), event)}
    on.keydown={gestures.nudge(:keyframe(index, minute), event)}
  ></button>
}
