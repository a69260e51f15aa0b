// Towing with a mouse or a finger. A press takes the handle, and a drag changes the pull.
//
// This hears the pointer on the picture. slider.stet hears it on a slider, and extra/sortable on a
// bag. Anywhere else, a finger scrolls the page.
import ./game
import ./sound

// The pointer moves this many pixels for each step of the pace or of the handle's height.
const pixels_a_step = 4.0

// `x` and `y` are where the pointer was at its last whole step. `took_handle` is false if the bin
// was already being towed, in which case it carries on after the drag.
data Drag { x: F64, y: F64, took_handle: Bool }

// A waking tap wakes the sound as it lifts, and does nothing else.
type Gesture = waking_tap | drag(Drag)

// The picture follows one pointer at a time.
data Press { pointer: Int, gesture: Gesture }

var pressed: Press? = none
var has_tapped = false

pub live is_pressed = @pressed is not none

live needs_tap = sound.is_on and sound.awaits_tap and not @has_tapped and game.is_at_gate

// The tap is asked for in the invitation's place, until the finger lifts, and then never again.
pub live asks_for_tap = @needs_tap or @pressed?.gesture == :waking_tap

pub fn press(event: PointerEvent) {
  if event.button != 0 or @is_pressed { return }
  if @needs_tap and (event.touch or event.pen) {
    @pressed = Press { pointer: event.id, gesture: :waking_tap }
    @has_tapped = true
  } else {
    drag = Drag { x: event.x, y: event.y, took_handle: not game.is_held }
    @pressed = Press { pointer: event.id, gesture: :drag(drag) }
    game.take_handle()
  }
}

pub fn move(event: PointerEvent) {
  some(Press { pointer, gesture: :drag(from) }) = @pressed else return
  if pointer != event.id { return }
  right = ((event.x - from.x) / pixels_a_step).to_int_clamped(-999, 999)
  up = ((from.y - event.y) / pixels_a_step).to_int_clamped(-999, 999)
  to = Drag { ..from, x: from.x + F64(right) * pixels_a_step, y: from.y - F64(up) * pixels_a_step }
  @pressed = Press { pointer, gesture: :drag(to) }
  game.set_pull(game.pull.changed(pace: right, handle: up))
}

pub fn release(event: PointerEvent) {
  if @pressed?.pointer != event.id { return }
  end_press()

  // A browser may count a finger or a pen as leave to make sound only once it lifts.
  sound.wake()
}

// The browser's menu would take the pointer, and its release would never be reported.
pub fn hold_back_menu(event: PointerEvent) {
  if @is_pressed { event.prevent_default() }
}

fn end_press() {
  if @pressed?.gesture is some(:drag(drag)) and drag.took_handle { game.let_go() }
  @pressed = none
}

// A button that's released while another window has the focus may never be reported.
task end_press_on_blur {
  loop {
    await Window.wait_for(["blur"])
    end_press()
  }
}
