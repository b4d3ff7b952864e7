// A slider that a finger can scroll the page from. The browser moves a slider as soon as it's
// touched, and only then finds that the finger is scrolling. `on.cancel` is then sent the amount
// from before the touch, and the rest of that touch is ignored.
pub view Range(amount: Int, on.press, on.slide: Int, on.release, on.cancel: Int, ...input) {
  var amount_when_pressed: Int? = none
  var is_touched = false

  // While the page scrolls, a finger is a touch but not a pointer, even one that has only just
  // landed.
  live is_scrolling = @is_touched and @amount_when_pressed is none

  <input
    type="range"
    value={amount}
    on.pointerdown={
      @amount_when_pressed = amount
      on.press()
    }
    on.input={if not @is_scrolling { on.slide(value) }}
    on.change={on.release()}
    on.pointerup={
      @amount_when_pressed = none
      on.release()
    }
    on.pointercancel={if replace(edit @amount_when_pressed, none) is some(was) { on.cancel(was) }}
    on.touchstart={@is_touched = true}
    on.touchend={@is_touched = false}
    on.touchcancel={@is_touched = false}
    ...
  />
}
