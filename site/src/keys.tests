import test_tabs { css }
import ./helpers { open_page, text_of }

with test_tabs

test "Space takes the handle and lets go, and the arrows change the pull" {
  tab = open_page()
  tab.key_down("space")
  tab.key_repeat("space")
  tab.key_up("space")
  expect tab.is_visible("Let go")
  for key in ["right", "right", "left", "down", "down", "down", "up"] { tab.press(key) }
  expect text_of(tab, "#pace, #height") == "7.0 km/h | 95 cm"
  tab.press("space")
  expect tab.is_visible("Take the handle")
}

test "a control that has the focus keeps its own keys, and each acts once" {
  tab = open_page()
  tab.press_in("Handle height", "left")
  expect text_of(tab, "#pace, #height") == "6.5 km/h | 104 cm"
  tab.press_in("Slow motion", "space")
  expect tab.attribute("Slow motion", "aria-pressed") == "true"
  tab.press_in("Take the handle", "space")
  expect tab.is_visible("Let go")
  tab.press("down")
  expect text_of(tab, "#height") == "99 cm"
}

test "Space and the arrows still tow after a bag is taken out" {
  tab = open_page()
  tab.click(css(".bin li:first-child .bag button"))
  tab.press("down")
  tab.press("space")
  expect text_of(tab, ".take, #height") == "Let go | 100 cm"
}
