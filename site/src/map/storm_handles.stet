// The storm's track on the map, and the handles that move and resize it.
import icons { Icon }
import ../drawing/contours { pair }
import ../rules/clock { time_of_day }
import ../rules/geometry { Point }
import ../state/document
import ../state/gestures { Handle }
import ../state/playback
import ../state/selection
import ./typhoon

live is_selected = selection.subject == :storm

pub view StormPath() {
  keyframes = document.current.storm.keyframes

  <polyline class="path" points={keyframes.map(it => pair(it.eye.point())).join(" ")}/>
  for i, keyframe in keyframes key i {
    time = time_of_day(keyframe.minute)
    <Grip handle={:eye(keyframe.minute)} at={keyframe.eye.point()} label="The eye at {time}">
      <rect class="waypoint" x="-6" y="-6" width="12" height="12" transform="rotate(45)"/>
      if @is_selected { <text y="-16">{time}</text> }
    </Grip>
  }
}

pub view StormHandles() {
  shape = typhoon.shape

  if @is_selected {
    <circle class="path" cx={shape.eye.x} cy={shape.eye.y} r={shape.radius}/>
    <Grip
      handle={:rim(playback.minute)}
      at={shape.toward_middle(shape.radius)}
      label="The storm's edge"
    >
      <circle class="knob" r="13"/>
      <Icon name={icons.move_diagonal_2} x="-8" y="-8" width="16" height="16"/>
    </Grip>
  }
  <Grip handle={:eye(playback.minute)} at={shape.eye} label="The storm's eye">
    <circle class="knob" r="15"/>
    <Icon name={icons.move} x="-10" y="-10" width="20" height="20"/>
  </Grip>
}

view Grip(handle: Handle, at: Point, label: Str, children: view()) {
  <g
    class="grip"
    transform="translate({at.x} {at.y})"
    role="button"
    tabindex="0"
    aria-label={label}
    on.pointerdown={gestures.press(handle, event)}
    on.click={gestures.pick(handle)}
    on.keydown.enter={gestures.pick(handle)}
    on.keydown={gestures.nudge(handle, event)}
  >
    <circle class="reach" r="18"/>
    children()
  </g>
}
