// The drill that's open, which is saved in the browser at each change.
import storage
import extra/undo
import widgets/toasts
import ../rules/drill { Drill }
import ../rules/example
import ../rules/side_effects { SideEffect }
import ../wording/edit_words
import ./damaged

live store = storage.slot(
  damaged.drill_key,
  example.san_isidro(),
  from_text: drill.from_text,
  shows_notice: false,
  on.outside_change: forget_history(),
)

// A drill, with the side effects of the edit that made it, which Redo may have to tell of again.
data Version { drill: Drill, effects: List<SideEffect> }

var history = undo.History<Version>.new(max_steps: 200)
var latest_effects = List<SideEffect>()

// How the drill would be if the drag that's under way ended now. A whole drag is one step to undo.
var draft: Drill? = none

pub live current = @draft else @store.value
pub live village = @current.village
pub live is_unreadable = @store.is_unreadable
pub live has_save_failed = @store.has_failed
pub live can_undo = @history.can_undo()
pub live can_redo = @history.can_redo()

// Returns what `make_change` does, such as the id of something new. If the change is then refused,
// the drill may have nothing with that id.
pub fn change<R: Owned>(make_change: fn(edit Drill) -> R) -> R {
  var changed = copy @store.value
  outcome = make_change(edit changed)
  show_draft(changed)
  keep_preview()
  outcome
}

// Shows a change to the saved drill, in place of any other that's being shown, without saving it.
pub fn preview(make_change: fn(edit Drill)) {
  var changed = copy @store.value
  make_change(edit changed)
  show_draft(changed)
}

// Choosing a shelter, a larger family or a smaller shelter could each overfill one from the start.
fn show_draft(take changed: Drill) {
  if changed.village.overfilled_shelter() is some(shelter) {
    drop_preview()
    toasts.show(edit_words.overfilling(changed.village, shelter), kind: :warning)
    return
  }

  @draft = changed
}

// Every edit ends here, so this is the one place that tells of an edit's side effects.
pub fn keep_preview() {
  changed = replace(edit @draft, none) else return
  effects = side_effects.of_edit(@store.value, changed)
  if save_as_step(Version { drill: changed, effects }) { tell_of(effects) }
}

fn tell_of(effects: [SideEffect]) {
  for effect in effects { toasts.show(edit_words.side_effect(effect), kind: :warning) }
}

// Another drill's places have nothing to do with this one's, so there's nothing to say of them.
pub fn replace_with(other: Drill) {
  drop_preview()
  _ = save_as_step(Version { drill: other, effects: [] })
}

pub fn drop_preview() { @draft = none }

pub fn step_back() {
  drop_preview()
  var version = saved_version()
  if @history.undo(edit version) { _ = save(version) }
}

pub fn step_forward() {
  drop_preview()
  var version = saved_version()
  if @history.redo(edit version) and save(version) {
    tell_of(version.effects.filter(it => it is :place_removed(_, _, _, _)))
  }
}

fn saved_version() -> Version { Version { drill: @store.value, effects: @latest_effects } }

fn save_as_step(next: Version) -> Bool {
  if next.drill == @store.value { return false }
  @history.record(saved_version())
  save(next)
}

// Another tab may have saved something that this one hasn't heard of yet. That's left alone, and
// this returns false.
fn save(next: Version) -> Bool {
  damaged.keep_in_order()
  known = copy @store.value
  is_saved = @store.change(newest => {
    if newest != known { return false }
    newest = copy next.drill
    true
  })

  if is_saved {
    @latest_effects = copy next.effects
    return true
  }

  forget_history()
  toasts.show("Another tab has just changed the drill, so this change wasn't made.", kind: :warning)
  false
}

// Once another tab has changed the drill, an undo here would erase its work.
fn forget_history() {
  drop_preview()
  @history.clear()
  @latest_effects.clear()
}
