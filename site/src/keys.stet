// Towing from the keyboard.
import browser
import widgets/shortcuts { Command }
import ./game

type Order = grip | faster | slower | raise | lower

const commands: List<Command<Order>> = [
  Command { id: :grip, label: "Take the handle, or let go", keys: "space" },
  Command { id: :faster, label: "Speed up", keys: "right" },
  Command { id: :slower, label: "Slow down", keys: "left" },
  Command { id: :raise, label: "Raise the handle", keys: "up" },
  Command { id: :lower, label: "Lower the handle", keys: "down" },
]

var listener = shortcuts.Listener()

pub fn press(event: KeyEvent) {
  order = @listener.press(event, commands) else return
  match order {
    :grip => if not event.repeat { game.take_or_let_go() }
    :faster => game.set_pull(game.pull.changed(pace: 5))
    :slower => game.set_pull(game.pull.changed(pace: -5))
    :raise => game.set_pull(game.pull.changed(handle: 5))
    :lower => game.set_pull(game.pull.changed(handle: -5))
  }
}

// This is true from a pointer's press on a button until Tab next moves the focus.
var was_clicked = false

// These listen ahead of the controls, which keep some events to themselves. When Tab comes in from
// the browser's own bar, the page hears only its release.
pub fn watch_for_clicks() {
  document.on_pointerdown(event => note_click(event.target), capture: true)
  document.on_keydown(event => note_tab(event), capture: true)
  document.on_keyup(event => note_tab(event), capture: true)
}

fn note_click(target: EventTarget?) {
  if target?.as<Element>()?.closest("button") is not none { @was_clicked = true }
}

// With Ctrl, it goes from one of the browser's tabs to another.
fn note_tab(event: KeyboardEvent) {
  if event.key == "Tab" and not event.ctrl_key { @was_clicked = false }
}

// A button that was reached by Tab keeps Space for itself, and a slider keeps the arrows. The
// button isn't given repeats, which may come from a Space that has just dropped a bag.
pub fn keep_for_button(event: KeyEvent) {
  if event.key == " " and not @was_clicked and not event.repeat { event.stop_propagation() }
}

// When a button is removed, its panel is left with the focus, and has no use for Space.
pub fn keep_for_buttons_inside(event: KeyEvent) {
  if not event.target_is_self { keep_for_button(event) }
}

pub fn keep_for_slider(event: KeyEvent) {
  if event.key != " " { event.stop_propagation() }
}

// A slider has the arrows only while it has the focus. Tab still goes on from where it was.
pub fn take_arrows_from_slider() {
  if document.active_element?.as<HTMLInputElement>() is some(slider) { slider.blur() }
}
