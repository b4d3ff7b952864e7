// The keyboard's shortcuts.
import widgets/shortcuts { Command }
import ./attention
import ./document
import ./gestures
import ./playback
import ./selection
import ./sketching

pub type Order = play | back | forward | undo | redo | remove | escape

pub live all = [
  Command { id: Order.play, label: "Play or pause", keys: "p" },
  Command { id: Order.back, label: "Go back five minutes", keys: "," },
  Command { id: Order.forward, label: "Go on five minutes", keys: "." },
  Command { id: Order.undo, label: "Undo", keys: "mod+z" },
  Command { id: Order.redo, label: "Redo", keys: "mod+shift+z" },
  Command { id: Order.remove, label: "Remove what's selected", keys: "delete" },
  Command { id: Order.escape, label: "Cancel a drag, stop drawing or deselect", keys: "escape" },
]

// A Mac's delete key sends this one.
const backspace = Command { id: Order.remove, label: "Remove", keys: "backspace" }

var listener = shortcuts.Listener()

pub fn press(event: KeyEvent) {
  order = @listener.press(event, @all[..] + [backspace]) else return

  // Any other change in the middle of a drag would pull the drill from under it.
  if gestures.is_dragging {
    if order == :escape { gestures.cancel() }
    return
  }

  match order {
    :play => playback.toggle()
    :back => playback.seek(playback.minute - 5)
    :forward => playback.seek(playback.minute + 5)
    :undo => document.step_back()
    :redo => document.step_forward()
    :remove => if attention.area != :side_panel { selection.remove() }
    :escape => {
      document.drop_preview()
      if sketching.tool == :select { selection.clear() } else { sketching.choose(:select) }
    }
  }
}
