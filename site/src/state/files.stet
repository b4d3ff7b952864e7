// Starting over, and passing a drill around as a file.
import browser
import json
import widgets/dialog
import widgets/toasts
import ../rules/drill { Drill }
import ../rules/example
import ./damaged
import ./document
import ./playback
import ./results
import ./selection
import ./sketching

// A large village comes to a few tens of kilobytes.
const most_bytes = 1_000_000

pub fn download() {
  Files.download(File([json.encode(document.current)], "{document.current.title}.json"))
}

pub fn download_damaged() {
  text = damaged.newest() else {
    toasts.show("This browser no longer has the damaged drill.", kind: :error)
    return
  }

  Files.download(File([text], "Damaged drill.json"))
}

pub action start_blank() {
  skip if running

  if await switch_to(drill.blank()) { sketching.choose(:neighborhood) }
}

pub action load_example() {
  skip if running

  _ = await switch_to(example.san_isidro())
}

pub action open(file: File) {
  queue if running

  text = if Files.size(file) <= most_bytes { await Files.read_text(file) } else { none }
  opened = drill.from_text(text else "") else {
    toasts.show("That file isn't a drill that this page can read.", kind: :error)
    return
  }

  _ = await switch_to(opened)
}

// The browser keeps only one drill, so this asks before it replaces anyone's own work.
fn switch_to(next: Drill) -> Bool {
  is_own_work = not [next, drill.blank(), example.san_isidro()].has(document.current)
  if is_own_work {
    question = "Replace “{document.current.title}”?"
    detail = "This browser keeps one drill at a time. To keep this one, save it to a file first."
    if not await dialog.confirm(question, detail: detail, accept: "Replace", is_destructive: true) {
      return false
    }
  }

  document.replace_with(next)
  selection.clear()
  sketching.choose(:select)
  results.show(:as_drawn)
  playback.seek(0)
  true
}
