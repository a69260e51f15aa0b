import test_tabs { css, wait }
import ./helpers { open_page, text_of }

with test_tabs

test "a press tows, a drag right and down speeds up and lowers the handle, and a release lets go" {
  tab = open_page()
  tab.point_at(css("#scene"), 200.0, 200.0)
  tab.pointer_down()
  expect tab.is_visible("Let go") and text_of(tab, "#pace, #height") == "6.5 km/h | 105 cm"
  tab.point_at(css("#scene"), 260.0, 300.0)
  expect text_of(tab, "#pace, #height") == "8.0 km/h | 80 cm"
  tab.pointer_up()
  tab.point_at(css("#scene"), 100.0, 100.0)
  expect tab.is_visible("Take the handle") and text_of(tab, "#pace, #height") == "8.0 km/h | 80 cm"
}

test "a drag that goes past a limit takes effect as soon as it turns back" {
  tab = open_page()
  tab.point_at(css("#scene"), 200.0, 300.0)
  tab.pointer_down()
  tab.point_at(css("#scene"), 200.0, 100.0)
  tab.point_at(css("#scene"), 200.0, 120.0)
  expect text_of(tab, "#height") == "100 cm"
}

test "a drag doesn't let go of a handle that the button took" {
  tab = open_page()
  tab.click("Take the handle")
  tab.click(css("#scene"))
  expect tab.is_visible("Let go")
}

test "a second finger changes nothing, and a touch that's canceled lets go" {
  tab = open_page()
  tab.finger_down(css("#scene"), 200.0, 200.0)
  tab.finger_down(css("#scene"), 300.0, 200.0, finger: 2)
  tab.finger_move(css("#scene"), 400.0, 300.0, finger: 2)
  tab.finger_up(finger: 2)
  expect tab.is_visible("Let go") and text_of(tab, "#pace, #height") == "6.5 km/h | 105 cm"
  tab.cancel_touch()
  expect tab.is_visible("Take the handle")
}

test "a fall ends the trip even if the pointer stays down" {
  tab = open_page()
  tab.point_at(css("#scene"), 200.0, 200.0)
  tab.pointer_down()
  wait(16s)
  tab.point_at(css("#scene"), 220.0, 200.0)
  tab.pointer_up()
  expect tab.is_visible("Over it goes") and tab.is_visible("Tow again")

  // Only the main button starts the next trip.
  tab.point_at(css("#scene"), 300.0, 330.0)
  tab.right_click(css("#scene"))
  expect tab.is_visible("Tow again")
  tab.click(css("#scene"))
  expect tab.is_visible("Take the handle")
}

// Hiding a tab takes the focus from its window.
test "a drag ends when the window loses the focus, each time that it does" {
  tab = open_page()
  for _ in 0..2 {
    tab.point_at(css("#scene"), 200.0, 200.0)
    tab.pointer_down()
    expect tab.is_visible("Let go") and tab.count(css(".gripped")) == 1
    tab.hide()
    tab.show()
    tab.point_at(css("#scene"), 260.0, 300.0)
    expect tab.is_visible("Take the handle") and tab.count(css(".gripped")) == 0
    expect text_of(tab, "#pace, #height") == "6.5 km/h | 105 cm"
    tab.pointer_up()
  }
}
