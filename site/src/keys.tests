import test_tabs { BrowserTab, css, wait }
import ./helpers {
  count_lifted_bags, lift_by_keys, make_the_first_trip, open_on_a_laptop, open_page, set_pull,
  take_out_top_bag, text_of, top_bag_button,
}

with test_tabs

test "Space takes the handle and lets go, and the arrows change the pull" {
  tab = open_page()
  tab.key_down("space")
  tab.key_repeat("space")
  tab.key_up("space")
  expect tab.is_visible("Let go")
  for key in ["right", "right", "left", "down", "down", "down", "up"] { tab.press(key) }
  expect text_of(tab, "#pace, #height") == "7.0 km/h | 95 cm"
  tab.press("space")
  expect tab.is_visible("Take the handle")
}

test "the arrows stop at the pull's limits, and don't move the bin" {
  tab = open_on_a_laptop()
  for _ in 0..8 { tab.press("left") }
  tab.press("up")
  expect text_of(tab, "#pace, #height") == "3.0 km/h | 105 cm"
  tab.press("right")
  expect text_of(tab, "#pace") == "3.5 km/h"
  for _ in 0..10 { tab.press("down") }
  expect text_of(tab, "#height") == "60 cm"
  tab.press("up")
  wait(1s)
  expect text_of(tab, "#time, #height") == "0.0 s | 65 cm" and tab.is_disabled("Moment")
}

test "after Space takes the handle from Pace, Tab goes on to Handle height" {
  tab = open_on_a_laptop()
  for _ in 0..2 { tab.press("tab") }
  expect tab.is_focused("Pace")
  for key in ["space", "tab"] { tab.press(key) }
  expect tab.is_focused("Handle height")
  tab.press("left")
  expect text_of(tab, ".take, #pace, #height") == "Let go | 6.5 km/h | 104 cm"
}

test "a control that has the focus keeps its own keys, and each acts once" {
  tab = open_page()
  tab.press_in("Handle height", "left")
  expect text_of(tab, "#pace, #height") == "6.5 km/h | 104 cm"
  tab.press_in("Slow motion", "space")
  expect tab.attribute("Slow motion", "aria-pressed") == "true"
  tab.press_in("Take the handle", "space")
  expect tab.is_visible("Let go")
  tab.press("down")
  expect text_of(tab, "#height") == "99 cm"
}

test "Space and the arrows still tow after a bag is taken out" {
  tab = open_page()
  take_out_top_bag(tab)
  tab.press("down")
  tab.press("space")
  expect text_of(tab, ".take, #height") == "Let go | 100 cm"
}

test "after a bag is taken out, Tab goes on from the packing, and not from the top of the page" {
  tab = open_page()
  take_out_top_bag(tab)
  tab.press("tab")
  expect tab.is_focused(css(".bin li:first-child > button"))
}

test "Space tows after a click on Start over, and lets go after a click on Slow motion" {
  tab = open_page()
  tab.press("space")
  wait(3s)
  tab.click("Start over")
  tab.press("space")
  wait(1s)
  expect text_of(tab, "#time, .take") == "1.0 s | Let go"
  tab.click("Slow motion")
  tab.press("space")
  expect tab.is_visible("Take the handle")
    and tab.attribute("Slow motion", "aria-pressed") == "true"
}

// Only a slider may keep the arrows, and only a button may keep Space. This undoes what it does.
fn expect_keys_to_reach_the_bin(tab: BrowserTab) {
  if tab.count(css("input:focus")) == 0 {
    for key in ["down", "right"] { tab.press(key) }
    expect text_of(tab, "#pace, #height") == "7.0 km/h | 100 cm"
    for key in ["up", "left"] { tab.press(key) }
  }

  if tab.count(css("button:focus")) == 0 {
    tab.press("space")
    expect tab.is_visible("Let go")
    tab.press("space")
  }
}

test "wherever packing or Tab leaves the focus, a key that no control needs reaches the bin" {
  set_time_limit(120s)
  tab = open_page()
  take_out = css(top_bag_button)
  for target in [take_out, take_out, "Add heavy", "Add light", css("#dares-title"), take_out] {
    tab.click(target)
    expect_keys_to_reach_the_bin(tab)
  }

  tab.drag(css(".bin li:nth-child(2)"), css(".bin li:first-child"))
  expect_keys_to_reach_the_bin(tab)

  tab.focus("Take the handle")
  for _ in 1..tab.count(css("main input:enabled, main button:not(.replay)")) {
    tab.press("tab")
    expect_keys_to_reach_the_bin(tab)
  }

  expect tab.is_focused("Add light")
}

// These are all of the page's buttons, once the bin is down to two bags. Replay is dead until the
// bin has moved, and has its own test.
const buttons: List<Text> = [
  ".take", ".tools > :nth-child(1)", ".tools > :nth-child(2)", ".tools > :nth-child(3)",
  ".bin li:first-child > button", top_bag_button,
  ".bin li:last-child > button", ".bin li:last-child .bag button",
  ".add > :first-child", ".add > :last-child",
]

fn open_with_two_bags() -> BrowserTab {
  tab = open_page()
  for _ in 0..2 { take_out_top_bag(tab) }
  expect tab.count(css("button:not(.replay)")) == buttons.size
  tab
}

// All that a button can change, apart from who has the handle.
fn settings(tab: BrowserTab) -> (Text, Text?, Text?) {
  (
    text_of(tab, ".bag span, #weight, #pace, #height"),
    tab.attribute("Slow motion", "aria-pressed"),
    tab.attribute("Sound", "aria-pressed"),
  )
}

fn expect_space_only_to_take_and_let_go(tab: BrowserTab) {
  before = settings(tab)
  for _ in 0..2 {
    was_held = tab.is_visible("Let go")
    tab.key_down("space")
    tab.key_repeat("space")
    tab.key_up("space")
    wait(200ms)
    expect tab.is_visible("Let go") != was_held
    expect settings(tab) == before and count_lifted_bags(tab) == 0
  }
}

test "after any button is clicked or tapped, Space takes the handle or lets go, and that's all" {
  set_time_limit(120s)
  tab = open_with_two_bags()
  selector = each(buttons)
  button = css(selector)
  if each(true, false) { tab.tap(button) } else { tab.click(button) }

  // A grip has lifted its bag, which has to be dropped first.
  if selector.ends_with("child > button") { tab.press("space") }
  expect_space_only_to_take_and_let_go(tab)
}

test "Space tows after a bag is dragged by its grip, which is a button too" {
  tab = open_with_two_bags()
  tab.drag(css(".bin li:last-child > button"), css(".bin li:first-child"))
  expect text_of(tab, ".bag span") == "Heavy bag | Light bag"
  expect_space_only_to_take_and_let_go(tab)
}

test "any button that's reached by Tab keeps Space, even after a click" {
  set_time_limit(120s)
  tab = open_with_two_bags()
  button = each(buttons[1..])
  tab.click("Slow motion")
  tab.press("shift+tab")
  while not tab.is_focused(css(button)) { tab.press("tab") }
  before = settings(tab)
  tab.press("space")
  expect tab.is_visible("Take the handle")

  // Start over has nothing to undo at the gate, and a grip lifts its bag.
  has_acted = settings(tab) != before or count_lifted_bags(tab) == 1
  expect has_acted == (button != ".tools > :nth-child(3)")
}

test "Slow motion keeps Space when Tab comes back to it after a click" {
  tab = open_page()
  tab.click("Slow motion")
  for key in ["shift+tab", "tab", "space"] { tab.press(key) }
  expect tab.is_visible("Take the handle")
    and tab.attribute("Slow motion", "aria-pressed") == "false"
}

test "a button keeps Space when Tab comes to it from the browser's own bar" {
  // The key goes down before the click, so that only its release comes after.
  tab = open_page()
  tab.key_down("tab")
  tab.click("Start over")
  tab.focus("Slow motion")
  tab.key_up("tab")
  tab.press("space")
  expect tab.is_visible("Take the handle")
    and tab.attribute("Slow motion", "aria-pressed") == "true"
}

test "a touch on the picture doesn't take Space from a button that was reached by Tab" {
  tab = open_page()
  while not tab.is_focused("Slow motion") { tab.press("tab") }
  tab.finger_down(css("#scene"), 200.0, 200.0)
  tab.press("space")
  expect tab.is_visible("Let go") and tab.attribute("Slow motion", "aria-pressed") == "true"
}

test "the keys that pack the bin don't tow it too" {
  tab = open_page()
  tab.focus(css(".bin li:first-child > button"))
  for key in ["space", "down", "space"] { tab.press(key) }
  tab.press_in(css(".bin li:last-child .bag button"), "space")
  tab.press_in("Add light", "space")
  expect text_of(tab, ".bag span") == "Light bag | Heavy bag | Light bag | Light bag"
  expect text_of(tab, ".take, #height") == "Take the handle | 105 cm"
}

test "Replay keeps Space when it's reached by Tab, but not after a click or a tap" {
  tab = open_page()
  tab.press("space")
  wait(1s)
  if each(true, false) { tab.tap("Replay") } else { tab.click("Replay") }
  wait(500ms)
  expect_space_only_to_take_and_let_go(tab)

  for key in ["shift+tab", "tab", "space"] { tab.press(key) }
  expect tab.is_visible("Take the handle") and tab.attribute("Replay", "aria-pressed") == "true"
}

test "after going back and towing on, Down lowers the handle, until Moment is clicked again" {
  set_time_limit(120s)
  tab = make_the_first_trip()
  tab.resize(1280, 800)
  tab.click("Moment")
  expect text_of(tab, "#moment") == "6.5 s"
  tab.press("left")
  expect text_of(tab, "#moment") == "6.4 s"
  for key in ["space", "down"] { tab.press(key) }
  wait(1s)
  expect text_of(tab, ".mark b, #time, .take, #height") == "Practice | 7.4 s | Let go | 100 cm"

  tab.click("Moment")
  expect text_of(tab, ".mark b") == "Frozen at 3.7 s | Practice"
  tab.press("left")
  expect text_of(tab, ".mark b") == "Frozen at 3.6 s | Practice"
}

test "Pace has the arrows after a click or Tab, until Space takes the handle" {
  tab = open_on_a_laptop()
  tab.click("Pace")
  if each(true, false) {
    for key in ["shift+tab", "tab"] { tab.press(key) }
  }

  expect text_of(tab, "#pace") == "7.5 km/h"
  for key in ["right", "space", "down"] { tab.press(key) }
  expect text_of(tab, ".take, #pace, #height") == "Let go | 7.6 km/h | 100 cm"
}

type Taking = space | clicked_button | tapped_button | mouse | finger | finger_while_held

fn take_handle_after_clicking(tab: BrowserTab, slider: Str, way: Taking) {
  if way == :finger_while_held { tab.click("Take the handle") }
  tab.click(slider)
  match way {
    :space => tab.press("space")
    :clicked_button => tab.click("Take the handle")
    :tapped_button => tab.tap("Take the handle")
    :mouse => {
      tab.point_at(css("#scene"), 200.0, 200.0)
      tab.pointer_down()
    }
    :finger | :finger_while_held => tab.finger_down(css("#scene"), 200.0, 200.0)
  }

  expect tab.is_visible("Let go")
}

fn sliders(tab: BrowserTab) -> List<Int> {
  ["Pace", "Handle height", "Moment"].map(
    slider => tab.value(slider).to_int() else panic("a slider has a number")
  )
}

fn expect_arrows_to_work_the_pull(tab: BrowserTab) {
  (before, button) = (sliders(tab), text_of(tab, ".take"))
  for (key, pace, handle) in [("down", 0, -5), ("right", 5, -5), ("up", 5, 0), ("left", 0, 0)] {
    tab.press(key)
    expect sliders(tab) == [before[0] + pace, before[1] + handle, before[2]]
  }

  expect text_of(tab, ".take") == button
}

test "however the handle is taken, the arrows work the pull until a slider is chosen again" {
  set_time_limit(120s)
  (index, slider) = each((0, "Pace"), (1, "Handle height"), (2, "Moment"))
  way = each(Taking.all)
  tab = open_page()
  set_pull(tab, 65, 80)
  for _ in 0..2 {
    tab.press("space")
    wait(600ms)
  }

  take_handle_after_clicking(tab, slider, way)
  expect_arrows_to_work_the_pull(tab)
  wait(200ms)
  if way == :mouse { tab.pointer_up() }
  if way is :finger | :finger_while_held { tab.finger_up() }
  if tab.is_visible("Let go") { tab.press("space") }
  expect_arrows_to_work_the_pull(tab)

  if way == :space {
    tab.press("tab")
    while not tab.is_focused(slider) { tab.press("shift+tab") }
  } else {
    tab.click(slider)
  }

  var expected = sliders(tab)
  expected[index] -= 1
  tab.press("left")
  expect sliders(tab) == expected
}

test "Space drops a bag that was lifted by a click, or Escape puts it back, and then Space tows" {
  tab = open_on_a_laptop()
  tab.click(css(".bin li:nth-child(2) > button"))
  (key, bags, centered) = each(
    ("space", "Heavy bag | Light bag | Light bag | Heavy bag", 45),
    ("escape", "Light bag | Heavy bag | Light bag | Heavy bag", 40),
  )

  tab.press("up")
  tab.press(key)
  wait(1s)
  packed = "{bags} | 30 kg with the bin, centered {centered} cm up."
  expect text_of(tab, "#time, .take, .bag span, #weight") == "0.0 s | Take the handle | {packed}"
  tab.press("space")
  wait(1s)
  expect text_of(tab, "#time, .take, .bag span, #weight") == "1.0 s | Let go | {packed}"
}

type Lift = keys | click | tap | mouse_on_grip | mouse_on_row | finger_on_grip | finger_on_row

// Lifts the top bag, and holds it over the second bag's place.
fn lift_and_move_down(tab: BrowserTab, way: Lift) {
  (grip, list) = (css(".bin li:first-child > button"), css(".bin ul"))
  start = if way is :mouse_on_grip | :finger_on_grip {
    grip
  } else {
    css(".bin li:first-child .bag")
  }

  match way {
    :keys => lift_by_keys(tab, 1)
    :click => tab.click(grip)
    :tap => tab.tap(grip)
    :mouse_on_grip | :mouse_on_row => {
      tab.point_at(start, 10.0, 12.0)
      tab.pointer_down()
      tab.point_at(list, 40.0, 70.0)
    }
    :finger_on_grip | :finger_on_row => {
      tab.finger_down(start, 10.0, 12.0)
      wait(1s)
      tab.finger_move(list, 40.0, 70.0)
    }
  }

  if way is :keys | :click | :tap { tab.press("down") }
  wait(500ms)
  expect count_lifted_bags(tab) == 1
}

// A drag may leave the focus where it was, which could be on a button that keeps Space.
test "however a bag was lifted, and wherever the focus was, Space drops it and does nothing else" {
  set_time_limit(120s)
  (way, focused) = (each(Lift.all), each("Take the handle", "Pace"))
  tab = open_page()
  tab.focus(focused)
  lift_and_move_down(tab, way)
  tab.key_down("space")
  tab.key_repeat("space")
  tab.key_up("space")
  expect count_lifted_bags(tab) == 0

  if way is :mouse_on_grip | :mouse_on_row { tab.pointer_up() }
  if way is :finger_on_grip | :finger_on_row { tab.finger_up() }
  wait(1s)
  expect text_of(tab, "#time, .take, .bag span")
    == "0.0 s | Take the handle | Heavy bag | Light bag | Light bag | Heavy bag"
  expect count_lifted_bags(tab) == 0
}

test "however a bag was lifted, taking the handle by the button or the picture puts it back" {
  set_time_limit(120s)
  (way, target) = (each(Lift.all), each(css(".take"), css("#scene")))
  tab = open_page()
  lift_and_move_down(tab, way)
  if way is :mouse_on_grip | :mouse_on_row {
    tab.finger_down(target, 80.0, 20.0)
    if target == css(".take") { tab.finger_up() }
  } else {
    tab.point_at(target, 80.0, 20.0)
    tab.pointer_down()
    if target == css(".take") { tab.pointer_up() }
  }

  wait(500ms)
  expect text_of(tab, ".take, .bag span")
    == "Let go | Light bag | Heavy bag | Light bag | Heavy bag"
  expect count_lifted_bags(tab) == 0
}

test "a Space that's held down on a button that was reached by Tab presses it once" {
  tab = open_page()
  tab.focus("Slow motion")
  tab.key_down("space")
  for _ in 0..3 { tab.key_repeat("space") }
  tab.key_up("space")
  expect tab.is_visible("Take the handle")
    and tab.attribute("Slow motion", "aria-pressed") == "true"
}
