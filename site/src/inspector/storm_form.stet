// The storm at the playhead. Changing it there sets a keyframe.
import widgets/toasts
import ../rules/clock { Minute, time_of_day }
import ../rules/geometry { map_height, map_width }
import ../rules/storm { Keyframe }
import ../state/document
import ../state/playback
import ../wording/amounts { km }
import ./fields { Panel, RemoveButton, Slider, TimeField }

fn preview_keyframe(make_change: fn(edit Keyframe)) {
  playback.pause()
  minute = playback.minute
  document.preview(open => open.storm.change_at(minute, make_change))
}

fn move_keyframe(index: Size, to: Minute) {
  document.change(open => open.storm.retime(index, to))

  // Another tab may have just removed it.
  reached = document.current.storm.keyframes.get(index)?.minute else return
  playback.seek(reached)
  if reached != to { toasts.show("A keyframe can't pass the one beside it.") }
}

pub view StormForm() {
  drawn = document.current.storm
  now = drawn.keyframe_at(playback.minute)

  <Panel title="The storm at {time_of_day(playback.minute)}">
    <Slider
      label="Radius"
      reading={km(now.radius)}
      amount={now.radius}
      least={storm.least_radius}
      most={storm.most_radius}
      on.slide={preview_keyframe(it => it.radius = value)}
    />
    <Slider
      label="Wind at the eye"
      reading="{now.peak} km/h"
      amount={now.peak}
      least={storm.least_wind}
      most={storm.most_wind}
      on.slide={preview_keyframe(it => it.peak = value)}
    />
    <div class="pair">
      <Slider
        label="East"
        reading={km(now.eye.x)}
        amount={now.eye.x}
        least={0}
        most={map_width}
        on.slide={preview_keyframe(it => it.eye.x = value)}
      />
      <Slider
        label="South"
        reading={km(now.eye.y)}
        amount={now.eye.y}
        least={0}
        most={map_height}
        on.slide={preview_keyframe(it => it.eye.y = value)}
      />
    </div>
    if drawn.index_at(playback.minute) is some(index) {
      <TimeField
        label="Keyframe at"
        minute={playback.minute}
        on.choose={move_keyframe(index, value)}
      />
      if drawn.keyframes.size > 1 { <RemoveButton label="Remove this keyframe"/> }
    } else {
      <p class="muted">"There's no keyframe here. Changing the storm will add one."</p>
    }
  </Panel>
}
