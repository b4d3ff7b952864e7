// The drill that's open, which is saved in the browser at each change.
import storage
import ../rules/drill
import ../rules/example

live store = storage.slot("drill", example.san_isidro(), from_text: drill.from_text)

pub live current = @store.value
pub live village = @current.village
