import ../state/playback
import ./scale

// One row of the timeline. A click on an empty part of its lane moves the playhead there, and a
// double click sends that minute to `on.place`.
pub view Track(head: view(), children: view(), on.place: Int, ...div) {
  <div class="track" role="group" ...>
    <div class="head">head()</div>
    <div
      class="lane"
      role="presentation"
      on.dblclick={if event.target_is_self { on.place(scale.minutes_in(event.x, event.width)) }}
      on.click={if event.target_is_self { playback.seek(scale.minutes_in(event.x, event.width)) }}
    >
      children()
    </div>
  </div>
}
