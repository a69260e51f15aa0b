import test_tabs { BrowserTab, css, wait }
import ./helpers {
  first_trip, make_the_first_trip, open_for_a_long_trip, open_page, park_at_16_meters, pick,
  pick_latest, set_handle, set_pull, shrink_for_speed, take_out_top_bag, tally, text_of,
  tow_to_the_end, wait_for_the_end,
}
import ./sound { Silence, Speaker }

with test_tabs, Speaker = Silence {}

test "Moment is dead until the bin has moved, and then keeps up with it" {
  tab = open_page()
  expect tab.is_disabled("Moment")
    and tab.is_disabled("Replay")
    and text_of(tab, "#moment") == "0.0 s"
  tab.click("Take the handle")
  wait(1s)
  expect tab.is_enabled("Moment") and text_of(tab, "#moment") == "1.0 s"
  expect tab.value("Moment") == "10" and tab.attribute("Moment", "max") == "10"
  tab.click("Start over")
  expect tab.is_disabled("Moment")
}

test "each moment of the first trip shows what it did then, in silence" {
  set_time_limit(120s)
  tab = make_the_first_trip()
  heard = Speaker.play.calls.size
  pick(tab, 60)
  expect tab.count(css(".summary")) == 0 and tally(tab) == "8 | 1 of 10 | 6.0 s"
  expect text_of(tab, ".verdict > *, .ahead") == "Growing | 9.1°, then 9.9° | Drain in 2 m"
  pick(tab, 100)
  expect tally(tab) == "15 | 2 of 10 | 10.0 s"
  expect text_of(tab, ".verdict > *") == "Uneven | 18.2°, 19.8°, then 19.2°"
  pick(tab, 126)
  expect text_of(tab, ".verdict strong, #time, #moment") == "Over it goes | 12.4 s | 12.6 s"
  expect tab.count(css(".summary")) == 0 and tab.is_visible("Take the handle")
  pick_latest(tab)
  wait(1s)
  expect text_of(tab, "#clacks, .summary h2, .take") == "18 | Spilled at 22 m | Tow again"
  expect text_of(tab, ".mark b") == "Frozen at {text_of(tab, "#moment")}"
  expect Speaker.play.calls.size == heard and tab.count(css(".summary table")) == 0
}

test "picking a moment lets go and freezes, and a pull set there leaves the recording alone" {
  set_time_limit(120s)
  tab = open_page()
  tab.click("Take the handle")
  wait(10s)
  pick(tab, 60)
  wait(5s)
  expect text_of(tab, ".mark b, #clacks, .take") == "Frozen at 6.0 s | 8 | Take the handle"
  set_pull(tab, 120, 60)
  expect text_of(tab, "#clacks, #pace, #height") == "8 | 12.0 km/h | 60 cm"
  pick(tab, 90)
  expect text_of(tab, "#clacks, #pace, #height") == "13 | 6.5 km/h | 105 cm"
  expect tab.count(css(".bin[inert]")) == 1

  // It stays frozen at its latest moment, though the bin was rolling then.
  pick_latest(tab)
  wait(1s)
  expect text_of(tab, ".mark b, #time") == "Frozen at 10.0 s | 10.0 s"
  tow_to_the_end(tab)
  expect tally(tab) == "18 | 3 of 10 | 12.4 s" and tab.count(css(".mark")) == 0
  expect text_of(tab, ".summary h2, .summary dd") == "Spilled at 22 m | 20.8° | 18 rocks"
}

test "parked time is left out, and a parked trip carries on from its latest moment" {
  set_time_limit(120s)
  tab = park_at_16_meters()
  expect text_of(tab, "#clacks, #time, #moment") == "22 | 11.5 s | 11.5 s"
  pick(tab, 100)
  expect text_of(tab, ".verdict > *, #clacks") == "Uneven | 22.7°, 9.1°, then 9.4° | 13"
  pick_latest(tab)
  set_handle(tab, 60)
  tow_to_the_end(tab)
  expect tally(tab) == "84 | 3 of 10 | 33.1 s" and text_of(tab, ".dares .won b") == "Bins out"
}

test "the button, Space and the picture each tow on from the moment shown, and discard the rest" {
  set_time_limit(120s)
  tab = make_the_first_trip()
  pick(tab, 60)
  match each("button", "key", "picture") {
    "button" => tab.click("Take the handle")
    "key" => tab.press_in("Moment", "space")
    else => tab.finger_down(css("#scene"), 150.0, 100.0)
  }

  expect tab.attribute("Moment", "max") == "60"
  wait(3s)
  expect text_of(tab, "#clacks, #time, .take, #moment") == "13 | 9.0 s | Let go | 9.0 s"
}

test "the start shows the pull that the trip set off with, and is open for packing" {
  tab = open_page()
  tab.click("Take the handle")
  set_handle(tab, 90)
  wait(1s)
  set_handle(tab, 70)
  wait(1s)
  pick(tab, 1)
  expect tab.count(css(".bin[inert]")) == 1
  pick(tab, 0)
  expect text_of(tab, ".mark b, #height") == "Frozen at 0.0 s | 90 cm"
  take_out_top_bag(tab)
  expect tab.count(css(".bag")) == 3 and tab.is_disabled("Moment") and tab.count(css(".mark")) == 0
}

test "Moment keeps the arrow keys, and Space still works after it has gone dead with the focus" {
  set_time_limit(120s)
  tab = make_the_first_trip()
  pick(tab, 60)
  for key in ["left", "down", "right", "left"] { tab.press_in("Moment", key) }
  expect text_of(tab, "#time, #pace, #height, #moment") == "5.8 s | 6.5 km/h | 105 cm | 5.8 s"
  for key in ["home", "space"] { tab.press(key) }
  wait(1s)
  tab.press("space")
  expect text_of(tab, "#time, .take") == "1.0 s | Take the handle"
}

fn clacks_heard() -> Int {
  Speaker.play.calls.count(call => call.args.noise is :clack(_))
}

test "a replay plays each noise that it passes once, and freezes at the same card" {
  set_time_limit(120s)
  tab = make_the_first_trip()
  (first, card) = (Speaker.play.calls.map(call => call.args.noise), text_of(tab, ".summary"))
  pick(tab, 60)
  tab.click("Replay")
  expect text_of(tab, ".mark b") == "Replaying"
  wait_for_the_end(tab)
  wait(1s)
  expect clacks_heard() == 18 + 10 and text_of(tab, "#clacks, .summary") == "18 | {card}"
  expect text_of(tab, ".mark b") == "Frozen at {text_of(tab, "#moment")}"

  heard = Speaker.play.calls.size
  tab.click("Replay")
  expect tally(tab) == "0 | 0 of 10 | 0.0 s" and tab.count(css(".bin[inert]")) == 1
  wait_for_the_end(tab)
  expect Speaker.play.calls[heard..].map(call => call.args.noise) == first
}

test "a replay takes four times as long in slow motion, and is silent with the sound off" {
  set_time_limit(120s)
  tab = open_for_a_long_trip()
  tab.click("Take the handle")
  wait(7s)
  pick(tab, 50)
  heard = clacks_heard()
  for button in ["Slow motion", "Replay"] { tab.click(button) }
  wait(4s)
  expect text_of(tab, "#clacks, #moment") == "8 | 6.0 s" and clacks_heard() == heard + 2
  for button in ["Slow motion", "Sound"] { tab.click(button) }
  wait(1s)
  expect text_of(tab, "#clacks, #moment") == "11 | 7.0 s" and clacks_heard() == heard + 2
}

test "a replay shows the pull that was recorded, and freezes at a second press or any slider" {
  set_time_limit(120s)
  tab = open_page()
  tab.click("Take the handle")
  wait(1s)
  set_pull(tab, 40, 70)
  wait(2s)

  // This lets go, and plays from the start.
  tab.click("Replay")
  wait(500ms)
  expect text_of(tab, ".take, #pace, #height") == "Take the handle | 6.5 km/h | 105 cm"
  wait(1s)
  way = each("Replay", "Pace", "Handle height", "Moment", "key")
  match way {
    "Replay" => tab.click(way)
    "key" => tab.press("up")
    else => tab.press_in(way, "right")
  }

  wait(1s)
  expect text_of(tab, ".mark b, #pace, #height") == match way {
    "Replay" => "Frozen at 1.5 s | 4.0 km/h | 70 cm"
    "Pace" => "Frozen at 1.5 s | 4.1 km/h | 70 cm"
    "Handle height" => "Frozen at 1.5 s | 4.0 km/h | 71 cm"
    "Moment" => "Frozen at 1.6 s | 4.0 km/h | 70 cm"
    else => "Frozen at 1.5 s | 4.0 km/h | 75 cm"
  }

  // The bin was rolling at the latest moment, but goes no further.
  tab.click("Replay")
  wait(3s)
  expect text_of(tab, ".mark b, #time, #pace, #height")
    == "Frozen at 3.0 s | 3.0 s | 4.0 km/h | 70 cm"
}

test "Space during a replay tows on from there, and the same pull spills the same way" {
  set_time_limit(120s)
  tab = make_the_first_trip()
  tab.click("Replay")
  wait(6s)
  tab.press("space")
  expect text_of(tab, "#time, .take") == "6.0 s | Let go" and tab.attribute("Moment", "max") == "60"
  wait_for_the_end(tab)
  expect text_of(tab, ".tally dd, .summary h2") == "18 | 3 of 10 | 12.4 s | Spilled at 22 m"
  expect clacks_heard() == 2 * 18 and text_of(tab, ".mark b") == "Practice"
  expect text_of(tab, ".summary p").starts_with("Practice wins no dare")
}

test "Start over during a slow replay leaves only Slow motion on, and keeps the whole try" {
  set_time_limit(240s)
  tab = make_the_first_trip()
  tab.resize(1280, 800)
  for button in ["Slow motion", "Replay"] { tab.click(button) }
  wait(1s)
  expect text_of(tab, ".mark b") == "Replaying"
  tab.click("Start over")
  wait(1s)
  expect text_of(tab, "#clacks, #time") == "0 | 0.0 s" and tab.count(css(".mark")) == 0
  expect tab.count(css(".invitation")) == 1
  expect tab.is_disabled("Moment") and tab.is_disabled("Replay")
  expect tab.attribute("Slow motion", "aria-pressed") == "true"

  tab.click("Slow motion")
  shrink_for_speed(tab)
  tow_to_the_end(tab)
  expect text_of(tab, ".now") == first_trip and text_of(tab, ".before") == first_trip
}
