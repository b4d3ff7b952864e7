import browser

// A field that's removed while it has the focus never reports what was typed in it. A mouse takes
// the focus away as it presses, but a finger doesn't, so a press that may change the side panel
// starts with this.
pub fn finish() {
  if document.active_element?.as<HTMLInputElement>() is some(field) { field.blur() }
}
