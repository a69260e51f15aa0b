// A slider that isn't set by a finger that's only scrolling the page.
//
// A browser moves a slider as soon as a finger lands on it, and finds out later that the finger is
// scrolling. So the value is held back until the finger lifts, or has slid along the slider. Once a
// browser scrolls, it sends that finger's touch events but no more of its pointer events, so
// neither of those is ever heard.
import browser

// By the time that a finger has moved this many pixels, a browser has decided whether to scroll.
const least_slide = 16.0

// `x` and `y` are where it landed, and `value` is what it would set.
data Finger { x: F64, y: F64, value: Int? = none }

pub view Slider(at: Int, on.set: Int, ...input) {
  // A finger that's on the slider, and may be scrolling.
  var unsure: Finger? = none

  fn land(event: Event?) {
    touch = event?.as<TouchEvent>()?.changed_touches.first() else return
    @unsure = Finger { x: touch.client_x, y: touch.client_y }
  }

  fn follow(event: PointerEvent) {
    finger = @unsure else return
    (along, across) = ((event.client_x - finger.x).abs(), (event.client_y - finger.y).abs())
    if along >= least_slide and along > across { trust() }
  }

  fn trust() {
    if @unsure.take()?.value is some(chosen) { on.set(chosen) }
  }

  <input
    type="range"
    value={at}
    on.input={if edit @unsure is some(finger) { finger.value = value } else { on.set(value) }}
    on.touchstart={land(browser.event_of(event.handle))}
    on.pointermove={follow(event)}
    on.pointerup={trust()}
    on.touchend={@unsure = none}
    on.touchcancel={@unsure = none}
    ...
  />
}
