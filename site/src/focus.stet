// Which kind of control has the focus, and how it came by it.
import browser

pub type Focus = slider | tabbed_button | clicked_button | elsewhere

// This is true from a pointer's press on a button until Tab next moves the focus.
var was_clicked = false

// These listen ahead of the controls, which keep some events to themselves. When Tab comes in from
// the browser's own bar, the page hears only its release.
pub fn watch() {
  document.on_pointerdown(event => note_click(event.target), capture: true)
  document.on_keydown(event => note_tab(event), capture: true)
  document.on_keyup(event => note_tab(event), capture: true)
}

fn note_click(target: EventTarget?) {
  if is_in_button(target) { @was_clicked = true }
}

// With Ctrl, it goes from one of the browser's tabs to another.
fn note_tab(event: KeyboardEvent) {
  if event.key == "Tab" and not event.ctrl_key { @was_clicked = false }
}

fn is_in_button(target: EventTarget?) -> Bool {
  target?.as<Element>()?.closest("button") is not none
}

// Where the focus was as this key went down. The page's only inputs are its sliders.
pub fn at(key: KeyEvent) -> Focus {
  target = browser.event_of(key.handle)?.target
  if target?.as<HTMLInputElement>() is not none { return :slider }
  if not is_in_button(target) { return :elsewhere }
  if @was_clicked { :clicked_button } else { :tabbed_button }
}

// Tab still goes on from where the slider is.
pub fn leave_slider() {
  if document.active_element?.as<HTMLInputElement>() is some(slider) { slider.blur() }
}
