// A finger that scrolls the page, and one that sets a slider.
import test_tabs { BrowserTab, css, wait }
import ./helpers { park_at_10_meters, text_of, wait_for_the_end }

with test_tabs

fn scrolled(tab: BrowserTab) -> F64 { -tab.bounding_box(css("html")).y }

fn park_on_a_phone() -> BrowserTab {
  tab = park_at_10_meters(has_touch_screen: true)
  tab.resize(390, 800)
  tab.scroll_by(css("html"), 0.0, -2000.0)
  tab
}

// Swipes from the middle of the target, and expects the page to follow.
fn swipe(tab: BrowserTab, target: Str, down: F64) {
  box = tab.bounding_box(target)
  tab.finger_down(target, box.width / 2.0, box.height / 2.0)
  before = scrolled(tab)
  tab.finger_move(target, box.width / 2.0, box.height / 2.0 + down)
  tab.finger_up()
  expect (before - scrolled(tab)) * down.sign() > 50.0
}

test "a swipe up from a slider only scrolls, and the trip goes on to win its dare" {
  set_time_limit(240s)
  tab = park_on_a_phone()
  for slider in ["Moment", "Pace", "Handle height"] {
    tab.scroll_by(css("html"), 0.0, -2000.0)
    swipe(tab, slider, -300.0)
    expect text_of(tab, "#clacks, #time, #pace, #height") == "21 | 8.7 s | 6.5 km/h | 105 cm"
    expect tab.count(css(".mark, .bin[inert]")) == 0
  }

  tab.resize(320, 260)
  tab.type("Handle height", "60")
  tab.click("Take the handle")
  wait_for_the_end(tab)
  expect text_of(tab, ".tally dd, .summary .won") == "86 | 1 of 10 | 36.6 s | Won: Bins out"
  expect tab.count(css(".summary table")) == 0
}

test "a swipe from Moment loses no repack and stops no tow, but a tap there freezes the trip" {
  set_time_limit(120s)
  tab = park_on_a_phone()
  tab.tap(css(".bin li:first-child .bag button"))
  swipe(tab, "Moment", 300.0)
  repacked = "Heavy bag | Light bag | Heavy bag | 29 kg"
  expect text_of(tab, ".bag span, #weight").starts_with(repacked)

  tab.tap("Take the handle")
  wait(1s)
  swipe(tab, "Moment", -300.0)
  wait(300ms)
  expect text_of(tab, ".bag span, #weight").starts_with(repacked)
  expect text_of(tab, "#time, .take") == "10.0 s | Let go" and tab.count(css(".mark")) == 0

  tab.tap("Moment")
  wait(1s)
  expect text_of(tab, ".mark b, .take") == "Frozen at 5.0 s | Take the handle"
}
