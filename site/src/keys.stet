// Who gets a key. It goes to the first of these that has a use for it:
//
// 1. A lifted bag. Space drops it, wherever the focus is. extra/sortable sees to its other keys.
// 2. The control that has the focus, as `is_for_control` says.
// 3. The tow, by `commands`.
//
// Taking the handle takes the focus from a slider, so that the arrows go to the tow again.
import browser
import widgets/shortcuts { Command }
import ./focus { Focus }
import ./game

// Keeps Space from the rest of the page while a bag is lifted, and drops the bag.
pub helper space_drops_bag(is_lifted: Bool, is_dragged: Bool, on.drop_dragged) {
  task listen {
    // This comes ahead of the controls, and lasts as long as the task does.
    document.on_keydown(event => hear(event), capture: true)
    await until false
  }

  fn hear(event: KeyboardEvent) {
    if not is_lifted or event.key != " " { return }
    event.stop_propagation()

    // If the bag isn't being dragged, its grip has the focus, so Space presses that and drops it.
    if not is_dragged { return }
    event.prevent_default()
    on.drop_dragged()
  }
}

// A button isn't given repeats, which may come from a Space that has just dropped a bag.
table is_for_control(focused: Focus, is_space: Bool, is_repeat: Bool) -> Bool {
  :slider        | false | _     => true
  :tabbed_button | true  | false => true
  _              | _     | _     => false
}

type Order = grip | faster | slower | raise | lower

const commands: List<Command<Order>> = [
  Command { id: :grip, label: "Take the handle, or let go", keys: "space" },
  Command { id: :faster, label: "Speed up", keys: "right" },
  Command { id: :slower, label: "Slow down", keys: "left" },
  Command { id: :raise, label: "Raise the handle", keys: "up" },
  Command { id: :lower, label: "Lower the handle", keys: "down" },
]

var listener = shortcuts.Listener()

// Hears each key that a lifted bag hasn't taken.
pub fn press(event: KeyEvent) {
  if is_for_control(focus.at(event), event.key == " ", event.repeat) { return }
  order = @listener.press(event, commands) else return
  match order {
    :grip => if not event.repeat { game.take_or_let_go() }
    :faster => game.set_pull(game.pull.changed(pace: 5))
    :slower => game.set_pull(game.pull.changed(pace: -5))
    :raise => game.set_pull(game.pull.changed(handle: 5))
    :lower => game.set_pull(game.pull.changed(handle: -5))
  }
}
