// Whether someone is working in the side panel, or on the map and the timeline. The focus alone
// can't say, since a finger doesn't move it and a button that removes its own row loses it.
import browser

pub type Area = map | timeline | side_panel

// The last one to be pressed or tabbed into.
pub var area = Area.map

// It listens on the way down, since whatever can be dragged stops a press from bubbling.
pub fn watch(element: HTMLElement, entered: Area) {
  element.on_pointerdown(_ => @area = entered, capture: true)
  element.on_focusin(_ => @area = entered)
}
