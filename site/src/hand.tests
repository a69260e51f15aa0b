import test_tabs { BrowserTab, css, wait }
import ./helpers { open_page, take_out_top_bag, text_of }

with test_tabs

test "a press tows, a drag right and down speeds up and lowers the handle, and a release lets go" {
  tab = open_page()
  tab.point_at(css("#scene"), 200.0, 200.0)
  tab.pointer_down()
  expect tab.is_visible("Let go") and text_of(tab, "#pace, #height") == "6.5 km/h | 105 cm"
  tab.point_at(css("#scene"), 260.0, 300.0)
  expect text_of(tab, "#pace, #height") == "8.0 km/h | 80 cm"
  tab.pointer_up()
  tab.point_at(css("#scene"), 100.0, 100.0)
  expect tab.is_visible("Take the handle") and text_of(tab, "#pace, #height") == "8.0 km/h | 80 cm"
}

test "a drag that goes past a limit takes effect as soon as it turns back" {
  tab = open_page()
  tab.point_at(css("#scene"), 200.0, 300.0)
  tab.pointer_down()
  tab.point_at(css("#scene"), 200.0, 100.0)
  tab.point_at(css("#scene"), 200.0, 120.0)
  expect text_of(tab, "#height") == "100 cm"
}

test "a drag doesn't let go of a handle that the button took" {
  tab = open_page()
  tab.click("Take the handle")
  tab.click(css("#scene"))
  expect tab.is_visible("Let go")
}

test "a second finger changes nothing, and a touch that's canceled lets go" {
  tab = open_page()
  tab.finger_down(css("#scene"), 200.0, 200.0)
  tab.finger_down(css("#scene"), 300.0, 200.0, finger: 2)
  tab.finger_move(css("#scene"), 400.0, 300.0, finger: 2)
  tab.finger_up(finger: 2)
  expect tab.is_visible("Let go") and text_of(tab, "#pace, #height") == "6.5 km/h | 105 cm"
  tab.cancel_touch()
  expect tab.is_visible("Take the handle")
}

test "a fall ends the trip even if the pointer stays down" {
  tab = open_page()
  tab.point_at(css("#scene"), 200.0, 200.0)
  tab.pointer_down()
  wait(16s)
  tab.point_at(css("#scene"), 220.0, 200.0)
  tab.pointer_up()
  expect tab.is_visible("Over it goes") and tab.is_visible("Tow again")

  // Only the main button starts the next trip.
  tab.point_at(css("#scene"), 300.0, 330.0)
  tab.right_click(css("#scene"))
  expect tab.is_visible("Tow again")
  tab.click(css("#scene"))
  expect tab.is_visible("Take the handle")
}

// Hiding a tab takes the focus from its window.
test "a drag ends when the window loses the focus, each time that it does" {
  tab = open_page()
  for _ in 0..2 {
    tab.point_at(css("#scene"), 200.0, 200.0)
    tab.pointer_down()
    expect tab.is_visible("Let go") and tab.count(css(".gripped")) == 1
    tab.hide()
    tab.show()
    tab.point_at(css("#scene"), 260.0, 300.0)
    expect tab.is_visible("Take the handle") and tab.count(css(".gripped")) == 0
    expect text_of(tab, "#pace, #height") == "6.5 km/h | 105 cm"
    tab.pointer_up()
  }
}

const invitation = "Press and hold the picture to tow"

// Chromium holds the sound back here until the first tap or key, as it does on a phone.
fn open_on_a_touch_screen() -> BrowserTab {
  tab = open_page(has_touch_screen: true)
  expect text_of(tab, ".invitation") == "Tap to begin"
  tab
}

test "on a touch screen the first touch only wakes the sound, and the second tows" {
  tab = open_on_a_touch_screen()
  tab.finger_down(css("#scene"), 200.0, 200.0)
  wait(3s)
  tab.finger_move(css("#scene"), 300.0, 200.0)
  expect text_of(tab, ".invitation") == "Tap to begin"
  tab.finger_up()
  expect text_of(tab, "#clacks, #time, #pace") == "0 | 0.0 s | 6.5 km/h"
  expect tab.is_visible(invitation)
  take_out_top_bag(tab)
  expect tab.count(css(".bag")) == 3

  tab.finger_down(css("#scene"), 200.0, 200.0)
  wait(1s)
  expect text_of(tab, "#time, .take") == "1.0 s | Let go"
}

type Parting = lifted | canceled | hidden

test "whatever the waking touch does, and however it ends, the trip is left as it was" {
  set_time_limit(120s)
  tab = open_on_a_touch_screen()
  figures = ".readings, .controls, .packing"
  before = text_of(tab, figures)
  tab.finger_down(css("#scene"), 200.0, 200.0)

  // The second finger's tap lets the sound start while the first is still down.
  for (x, y) in [(300.0, 200.0), (300.0, 300.0), (100.0, 300.0), (100.0, 100.0)] {
    tab.finger_move(css("#scene"), x, y)
    wait(1s)
    tab.finger_down(css("#scene"), 400.0, 200.0, finger: 2)
    wait(200ms)
    tab.finger_up(finger: 2)
    expect text_of(tab, figures) == before and text_of(tab, ".invitation") == "Tap to begin"
  }

  match each(Parting.all) {
    :lifted => tab.finger_up()
    :canceled => tab.cancel_touch()
    :hidden => {
      tab.hide()
      tab.show()
      tab.finger_up()
    }
  }

  wait(1s)
  expect text_of(tab, figures) == before and tab.is_visible(invitation)
  tab.finger_down(css("#scene"), 200.0, 200.0)
  expect tab.is_visible("Let go")
}

test "on a touch screen the first press tows if the sound is off, or it's a mouse or a key" {
  tab = open_on_a_touch_screen()
  match each("sound off", "mouse", "key") {
    "sound off" => {
      tab.tap("Sound")
      expect tab.is_visible(invitation)
      tab.finger_down(css("#scene"), 200.0, 200.0)
    }
    "mouse" => {
      tab.point_at(css("#scene"), 200.0, 200.0)
      tab.pointer_down()
    }
    else => tab.press("space")
  }

  wait(1s)
  expect text_of(tab, "#time, .take") == "1.0 s | Let go"
}

test "without a touch screen, no tap is asked for" { expect open_page().is_visible(invitation) }
