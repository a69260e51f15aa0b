// Towing with a mouse or a finger. A press takes the handle, and a drag changes the pull.
import ./game
import ./sound

// The pointer moves this many pixels for each step of the pace or of the handle's height.
const pixels_a_step = 4.0

// `x` and `y` are where the pointer was at its last whole step. `took_handle` is false if the bin
// was already being towed, in which case it carries on after the drag. A touch that `only_wakes`
// the sound does that as it lifts, and nothing else.
data Drag { pointer: Int, x: F64, y: F64, took_handle: Bool, only_wakes: Bool }

var drag: Drag? = none
var has_tapped = false

pub live is_dragging = @drag is not none

// The tap is asked for in the invitation's place, until the finger lifts, and then never again.
pub live asks_for_tap = @drag?.only_wakes == true
  or (sound.is_on and sound.awaits_tap and not @has_tapped and game.is_at_gate)

pub fn press(event: PointerEvent) {
  if event.button != 0 or @drag is not none { return }
  only_wakes = @asks_for_tap and (event.touch or event.pen)
  took_handle = not only_wakes and not game.is_held
  @drag = Drag { pointer: event.id, x: event.x, y: event.y, took_handle, only_wakes }
  if only_wakes { @has_tapped = true } else { game.take_handle() }
}

pub fn move(event: PointerEvent) {
  from = @drag else return
  if from.pointer != event.id or from.only_wakes { return }
  right = ((event.x - from.x) / pixels_a_step).to_int_clamped(-999, 999)
  up = ((from.y - event.y) / pixels_a_step).to_int_clamped(-999, 999)
  @drag = Drag {
    ..from,
    x: from.x + F64(right) * pixels_a_step,
    y: from.y - F64(up) * pixels_a_step,
  }

  game.set_pull(game.pull.changed(pace: right, handle: up))
}

pub fn release(event: PointerEvent) {
  if @drag?.pointer != event.id { return }
  end_drag()

  // A browser may count a finger or a pen as leave to make sound only once it lifts.
  sound.wake()
}

// The browser's menu would take the pointer, and its release would never be reported.
pub fn hold_back_menu(event: PointerEvent) {
  if @is_dragging { event.prevent_default() }
}

fn end_drag() {
  if @drag?.took_handle == true { game.let_go() }
  @drag = none
}

// A button that's released while another window has the focus may never be reported.
task end_drag_on_blur {
  loop {
    await Window.wait_for(["blur"])
    end_drag()
  }
}
