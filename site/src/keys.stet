// Towing from the keyboard.
import widgets/shortcuts { Command }
import ./game

type Order = grip | faster | slower | raise | lower

const commands: List<Command<Order>> = [
  Command { id: :grip, label: "Take the handle, or let go", keys: "space" },
  Command { id: :faster, label: "Speed up", keys: "right" },
  Command { id: :slower, label: "Slow down", keys: "left" },
  Command { id: :raise, label: "Raise the handle", keys: "up" },
  Command { id: :lower, label: "Lower the handle", keys: "down" },
]

var listener = shortcuts.Listener()

pub fn press(event: KeyEvent) {
  order = @listener.press(event, commands) else return
  match order {
    :grip => if not event.repeat { game.take_or_let_go() }
    :faster => game.set_pull(game.pull.changed(pace: 5))
    :slower => game.set_pull(game.pull.changed(pace: -5))
    :raise => game.set_pull(game.pull.changed(handle: 5))
    :lower => game.set_pull(game.pull.changed(handle: -5))
  }
}

// A button that has the focus keeps Space for itself, and a slider keeps the arrows.
pub fn keep_for_button(event: KeyEvent) {
  if event.key == " " { event.stop_propagation() }
}

// When a button is removed, its panel is left with the focus, and has no use for Space.
pub fn keep_for_buttons_inside(event: KeyEvent) {
  if not event.target_is_self { keep_for_button(event) }
}

pub fn keep_for_slider(event: KeyEvent) {
  if event.key != " " { event.stop_propagation() }
}
