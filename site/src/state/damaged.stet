// Saved drills that couldn't be read. Such a text stays under the drill's own key until the next
// save. The slot then puts it aside, under "drill.unread", "drill.unread.2" and so on.
import ../rules/drill

pub const drill_key = "drill"
const aside_key = "drill.unread"

// The newest, if the browser still has any.
pub fn newest() -> Text? {
  if unread_text() is some(text) { return text }
  Storage.get(:local, (try last_aside()).1)
}

// The slot doesn't put the same text aside twice, which would leave an older one looking newer.
pub fn keep_in_order() {
  (number, key) = last_aside() else return
  text = unread_text() else return
  if Storage.get(:local, key) == text { return }

  // If there's no room, the save that follows reports that.
  _ = Storage.set(:local, "{aside_key}.{number + 1}", text)
}

fn unread_text() -> Text? {
  text = try Storage.get(:local, drill_key)
  if drill.from_text(text) is none { text } else { none }
}

// The number and the key of the last text that was put aside.
fn last_aside() -> (Int, Text)? {
  numbered = Storage.keys(:local).filter_map(key => {
    number = if key == aside_key { 1 } else { try (try key.strip_prefix("{aside_key}.")).to_int() }
    some((number, Text(key)))
  })

  numbered.max()
}
